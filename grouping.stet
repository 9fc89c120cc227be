// Groups triples by subject, in an order that depends only on what they say.

import ./terms { Term, rdf_type }

// A triple without its subject. Both numbers are positions in the list of nodes.
pub data Fact { predicate: Size, object: Size }

// A term, and the facts whose subject it is.
pub data Node { term: Term, facts: List<Fact> = [] }

// Returns a node for each term. The nodes are sorted, and so are the facts of each.
pub fn by_subject(numbers: Map<Term, Size>, triples: Set<(Size, Size, Size)>) -> List<Node> {
  var entries = numbers.entry_list()
  entries.sort_by(entry => sort_key(entry.key))

  var nodes = List<Node>(), positions = List<Size>.filled(entries.size, 0)
  for entry in take entries {
    positions[entry.value] = nodes.size
    nodes.push(Node { term: entry.key })
  }

  for (subject, predicate, object) in triples {
    fact = Fact { predicate: positions[predicate], object: positions[object] }
    nodes[positions[subject]].facts.push(fact)
  }

  for edit node in nodes { node.facts.sort_by(fact => (fact.predicate, fact.object)) }
  nodes
}

// No two terms have the same key. rdf:type comes first, so a subject begins by saying what it is.
fn sort_key(term: Term) -> (Int, Str, Str) {
  match term {
    :iri(iri) => (if iri == rdf_type { 0 } else { 1 }, iri, "")
    :blank(label) => (2, label, "")
    :string(text) => (3, text, "")
    :tagged(text, language) => (4, language, text)
    :typed(text, datatype) => (5, datatype, text)
  }
}
