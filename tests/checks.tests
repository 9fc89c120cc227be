// What the tests expect of every document, using only the package's public calls and the reader.

import turtle { Depth, Graph, Term }
import ./reader { Triple, xsd }

pub fn graph_of(triples: [Triple]) -> Graph {
  var graph = Graph.new()
  for triple in triples { graph.add(triple.subject, triple.predicate, triple.object) }
  graph
}

pub fn expect_round_trip(triples: [Triple], depth_limit: Depth = 32) {
  text = graph_of(triples).to_turtle(depth_limit)
  expect states_exactly(text, triples)
  expect graph_of(triples.reversed()).to_turtle(depth_limit) == text
  expect every_prefix_saves_space(text)
}

fn every_prefix_saves_space(text: Str) -> Bool {
  document = reader.read(text)
  document.namespaces.all(
    (name, namespace) => document.savings.get(name) is some(saved)
      and saved > "@prefix {name}: <{namespace}> .\n\n".size
  )
}

// Whether the document states each distinct triple once and nothing else, under some one-to-one
// renaming of its anonymous nodes.
pub fn states_exactly(text: Str, triples: [Triple]) -> Bool {
  stated = reader.read(text).triples
  wanted = Set.of(triples.map(triple => Triple { ..triple, object: plain(triple.object) }))
  var renaming = Map<Term, Term>()
  stated.size == wanted.size
    and Set.of(stated).size == stated.size
    and fits(stated, wanted, renaming)
}

fn plain(term: Term) -> Term {
  if term is :typed(text, datatype) and datatype == "{xsd}string" { :string(text) } else { term }
}

// Tries every wanted triple for the last stated one. The reader gives a nested node's triples
// before the one that refers to it, so going backward meets few dead ends.
fn fits(stated: [Triple], wanted: Set<Triple>, renaming: Map<Term, Term>) -> Bool {
  last = stated.last() else return true
  wanted.any(candidate => {
    if candidate.predicate != last.predicate { return false }
    var extended = copy renaming
    pair_up(edit extended, last.subject, candidate.subject)
      and pair_up(edit extended, last.object, candidate.object)
      and fits(stated[..stated.size - 1], wanted, extended)
  })
}

fn pair_up(edit renaming: Map<Term, Term>, stated: Term, wanted: Term) -> Bool {
  if stated is not :blank(_) or wanted is not :blank(_) { return stated == wanted }
  if renaming.get(stated) is some(known) { return known == wanted }
  if renaming.any((_, taken) => taken == wanted) { return false }
  renaming[stated] = wanted
  true
}

test "the comparison notices a lost, repeated, merged or split node's triple" {
  triples = [
    Triple { subject: :iri("e:s"), predicate: "e:p", object: :blank("a") },
    Triple { subject: :blank("a"), predicate: "e:p", object: :blank("b") },
  ]

  expect states_exactly("<e:s> <e:p> [ <e:p> _:z ] .", triples)
  wrong = each(
    "<e:s> <e:p> _:a .",
    "<e:s> <e:p> _:a, _:a .",
    "<e:s> <e:p> _:a . _:a <e:p> _:a .",
    "<e:s> <e:p> [] . _:a <e:p> _:b .",
  )

  expect not states_exactly(wrong, triples)
}
