// Groups triples by subject, in an order that depends only on what they say.

import ./terms { Term, rdf_first, rdf_rest, rdf_type }

// A triple as a graph stores it, with a number in place of each term.
pub data NumberedTriple { subject: Size, predicate: Size, object: Size }

pub fn NumberedTriple.new(subject: Size, predicate: Size, object: Size) -> NumberedTriple {
  NumberedTriple { subject, predicate, object }
}

// A triple without its subject. Both numbers are positions in the list of nodes.
pub data Fact { predicate: Size, object: Size }

// A term, and the facts whose subject it is.
pub data Node { term: Term, facts: List<Fact> = [] }

// Returns a node for each term. The nodes are sorted, and so are the facts of each.
pub fn by_subject(numbers: Map<Term, Size>, triples: Set<NumberedTriple>) -> List<Node> {
  proved require is_numbering(numbers), are_numbered(triples, numbers.size)
  claim has_each_term_once(result, numbers)
  claim is_well_formed(result), terms_are_in_order(result)
  claim has_just_these_facts(result, numbers, triples)

  var nodes = List<Node>()
  positions = add_nodes(edit nodes, numbers)
  add_facts(edit nodes, triples, positions)
  sort_facts(edit nodes)
  nodes
}

// Returns the position that each term's number now has.
fn add_nodes(edit nodes: List<Node>, numbers: Map<Term, Size>) -> List<Size> {
  proved require nodes.is_empty(), is_numbering(numbers)
  claim nodes.size == numbers.size, result.size == numbers.size
  claim every term, number in numbers {
    nodes.get(result[number]) is some(node) and node.term == term
  }

  claim every position, node in nodes {
    node.facts.is_empty() and numbers.get(node.term) is some(number) and result[number] == position
  }

  claim is_shuffle(result)
  claim first_is_before_rest(nodes), terms_are_in_order(nodes)

  var entries = numbers.entry_list()
  entries.sort_by(entry => sort_key(entry.key))
  spec sorted = entries
  prove every j in 0..sorted.size {
    every i in 0..j {
      not (sorted[i].key.is_iri(rdf_rest) and sorted[j].key.is_iri(rdf_first))
    }
  } by {
    prove rdf_first < rdf_rest
  }

  prove every entry in sorted {
    numbers.get(entry.key) == entry.value and entry.value < sorted.size
  }

  var positions = List<Size>.filled(entries.size, 0)
  for at, entry in take entries {
    invariant nodes.size == at and positions.size == sorted.size
    invariant every i in 0..at {
      nodes[i].term == sorted[i].key
        and nodes[i].facts.is_empty()
        and positions[sorted[i].value] == i
    }

    positions[entry.value] = nodes.size
    nodes.push(Node { term: entry.key })
  }

  prove every number in 0..sorted.size {
    sorted.get(positions[number]) is some(entry) and entry.value == number
  }

  positions
}

fn add_facts(edit nodes: List<Node>, triples: Set<NumberedTriple>, positions: [Size]) {
  proved require nodes.size == positions.size,
    is_shuffle(positions),
    are_numbered(triples, nodes.size)
  proved require every node in nodes { node.facts.is_empty() }
  claim has_same_terms(nodes, old nodes), facts_are_in_range(nodes)
  claim every node in nodes { node.facts.all_distinct(fact => fact) }
  claim every s in 0..nodes.size {
    every p in 0..nodes.size {
      every o in 0..nodes.size {
        is_fact(nodes, positions[s], positions[p], positions[o])
          == triples.has(NumberedTriple(s, p, o))
      }
    }
  }

  for triple in triples {
    invariant has_same_terms(nodes, old nodes), facts_are_in_range(nodes)
    invariant every node in nodes { node.facts.all_distinct(fact => fact) }
    invariant every s in 0..nodes.size {
      every p in 0..nodes.size {
        every o in 0..nodes.size {
          is_fact(nodes, positions[s], positions[p], positions[o])
            == (triples.has(NumberedTriple(s, p, o)) and not _rest.has(NumberedTriple(s, p, o)))
        }
      }
    }

    fact = Fact { predicate: positions[triple.predicate], object: positions[triple.object] }
    nodes[positions[triple.subject]].facts.push(fact)
  }
}

fn sort_facts(edit nodes: List<Node>) {
  proved require every node in nodes { node.facts.all_distinct(fact => fact) }
  claim has_same_terms(nodes, old nodes), facts_are_in_order(nodes)
  claim every position, node in nodes { is_permutation(node.facts, (old nodes)[position].facts) }

  for edit node in nodes { node.facts.sort_by(fact => (fact.predicate, fact.object)) }
}

// No two terms have the same key. rdf:type comes first, so a subject begins by saying what it is.
fn sort_key(term: Term) -> (Int, Str, Str) {
  match term {
    :iri(iri) => (if iri == rdf_type { 0 } else { 1 }, iri, "")
    :blank(label) => (2, label, "")
    :string(text) => (3, text, "")
    :tagged(text, language) => (4, language, text)
    :typed(text, datatype) => (5, datatype, text)
  }
}

pub spec fn is_numbering(numbers: Map<Term, Size>) -> Bool {
  every term, number in numbers { numbers.position(term) == number }
}

pub spec fn are_numbered(triples: Set<NumberedTriple>, term_count: Int) -> Bool {
  every triple in triples {
    triple.subject < term_count and triple.predicate < term_count and triple.object < term_count
  }
}

spec fn is_shuffle(positions: [Size]) -> Bool {
  every j, position in positions {
    position < positions.size and every i in 0..j { positions[i] != position }
  }
}

spec fn has_same_terms(nodes: [Node], others: [Node]) -> Bool {
  nodes.size == others.size and every position, node in nodes { node.term == others[position].term }
}

pub spec fn is_fact(nodes: [Node], subject: Int, predicate: Int, object: Int) -> Bool {
  0 <= subject < nodes.size
    and any fact in nodes[subject].facts { fact.predicate == predicate and fact.object == object }
}

pub spec fn has_each_term_once(nodes: [Node], numbers: Map<Term, Size>) -> Bool {
  terms_are_distinct(nodes)
    and (every node in nodes { numbers.has(node.term) })
    and every term, _ in numbers {
      any node in nodes { node.term == term }
    }
}

pub spec fn terms_are_distinct(nodes: [Node]) -> Bool {
  every j in 0..nodes.size {
    every i in 0..j { nodes[i].term != nodes[j].term }
  }
}

pub spec fn has_just_these_facts(
  nodes: [Node],
  numbers: Map<Term, Size>,
  triples: Set<NumberedTriple>,
) -> Bool {
  every s in 0..nodes.size {
    every p in 0..nodes.size {
      every o in 0..nodes.size {
        numbers.get(nodes[s].term) is some(subject)
          and numbers.get(nodes[p].term) is some(predicate)
          and numbers.get(nodes[o].term) is some(object)
          and is_fact(nodes, s, p, o) == triples.has(NumberedTriple { subject, predicate, object })
      }
    }
  }
}

// What the later stages rely on.
pub spec fn is_well_formed(nodes: [Node]) -> Bool {
  terms_are_distinct(nodes)
    and facts_are_in_range(nodes)
    and facts_are_in_order(nodes)
    and first_is_before_rest(nodes)
}

// No subject is a literal, and every predicate is an IRI.
pub spec fn terms_fit_their_places(nodes: [Node]) -> Bool {
  every node in nodes {
    every fact in node.facts {
      node.term is :iri(_) | :blank(_)
        and fact.predicate < nodes.size
        and nodes[fact.predicate].term is :iri(_)
    }
  }
}

pub spec fn facts_are_in_range(nodes: [Node]) -> Bool {
  every node in nodes {
    every fact in node.facts { fact.predicate < nodes.size and fact.object < nodes.size }
  }
}

pub spec fn terms_are_in_order(nodes: [Node]) -> Bool {
  every j in 0..nodes.size {
    every i in 0..j { sorts_before(nodes[i].term, nodes[j].term) }
  }
}

pub spec fn sorts_before(one: Term, other: Term) -> Bool { sort_key(one) < sort_key(other) }

// The order is strict, so no fact is there twice.
pub spec fn facts_are_in_order(nodes: [Node]) -> Bool {
  every node in nodes {
    every j in 0..node.facts.size {
      every i in 0..j { comes_before(node.facts[i], node.facts[j]) }
    }
  }
}

pub spec fn comes_before(one: Fact, other: Fact) -> Bool {
  one.predicate < other.predicate
    or (one.predicate == other.predicate and one.object < other.object)
}

// Cells are only recognized with their two facts in this order.
pub spec fn first_is_before_rest(nodes: [Node]) -> Bool {
  every j in 0..nodes.size {
    every i in 0..j {
      not (has_iri(nodes, i, rdf_rest) and has_iri(nodes, j, rdf_first))
    }
  }
}

pub spec fn has_iri(nodes: [Node], position: Int, iri: [u8]) -> Bool {
  nodes.get(position) is some(node) and node.term is :iri(own) and own.bytes == iri
}
