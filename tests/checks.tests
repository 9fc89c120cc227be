// What the tests expect of every document, using only the package's public calls and the reader.

import turtle { Depth, Graph, Term }
import ./reader { Triple, xsd }

pub fn graph_of(triples: [Triple]) -> Graph {
  var graph = Graph.new()
  for triple in triples { graph.add(triple.subject, triple.predicate, triple.object) }
  graph
}

pub fn expect_round_trip(triples: [Triple], depth_limit: Depth = 32) {
  text = graph_of(triples).to_turtle(depth_limit)
  expect states_exactly(text, triples)
  expect graph_of(triples.reversed()).to_turtle(depth_limit) == text
  expect every_prefix_saves_space(text)
}

fn every_prefix_saves_space(text: Str) -> Bool {
  document = reader.read(text)
  document.namespaces.all(
    (name, namespace) => document.savings.get(name) is some(saved)
      and saved > "@prefix {name}: <{namespace}> .\n\n".size
  )
}

// Whether the document states each distinct triple once and nothing else, under some one-to-one
// renaming of its anonymous nodes.
pub fn states_exactly(text: Str, triples: [Triple]) -> Bool {
  stated = reader.read(text).triples
  wanted = Set.of(triples.map(triple => Triple { ..triple, object: plain(triple.object) }))
  var renaming = Renaming {}
  stated.size == wanted.size
    and Set.of(stated).size == stated.size
    and fits(stated, wanted.keys().group_by(triple => triple.subject), edit renaming)
}

fn plain(term: Term) -> Term {
  if term is :typed(text, datatype) and datatype == "{xsd}string" { :string(text) } else { term }
}

// Tries every wanted triple for the last stated one. The reader gives a nested node's triples
// before the one that refers to it, so going backward meets few dead ends.
fn fits(stated: [Triple], wanted: Map<Term, List<Triple>>, edit renaming: Renaming) -> Bool {
  last = stated.last() else return true
  known = if last.subject is :blank(_) { renaming.forward.get(last.subject) } else { last.subject }
  subjects: List<Term> = if known is some(subject) { [subject] } else { wanted.keys() }
  for subject in subjects {
    candidates = wanted.get(subject) else continue
    for candidate in candidates {
      size = renaming.forward.size
      if candidate.predicate == last.predicate
          and renaming.pair_up(last.subject, subject)
          and renaming.pair_up(last.object, candidate.object)
          and fits(stated[..stated.size - 1], wanted, edit renaming) {
        return true
      }

      renaming.undo_to(size)
    }
  }

  false
}

type Renaming { forward: Map<Term, Term> = Map(), taken: Set<Term> = Set() }

fn Renaming.pair_up(edit self, stated: Term, wanted: Term) -> Bool {
  if stated is not :blank(_) or wanted is not :blank(_) { return stated == wanted }
  if @forward.get(stated) is some(known) { return known == wanted }
  if not @taken.add(wanted) { return false }
  @forward[stated] = wanted
  true
}

fn Renaming.undo_to(edit self, size: Size) {
  for at in reverse size..@forward.size {
    @taken.swap_remove(@forward.value_at(at))
    @forward.swap_remove(@forward.key_at(at))
  }
}

test "the comparison notices a lost, repeated, merged or split node's triple" {
  triples = [
    Triple { subject: :iri("e:s"), predicate: "e:p", object: :blank("a") },
    Triple { subject: :blank("a"), predicate: "e:p", object: :blank("b") },
  ]

  expect states_exactly("<e:s> <e:p> [ <e:p> _:z ] .", triples)
  wrong = each(
    "<e:s> <e:p> _:a .",
    "<e:s> <e:p> _:a, _:a .",
    "<e:s> <e:p> _:a . _:a <e:p> _:a .",
    "<e:s> <e:p> [] . _:a <e:p> _:b .",
  )

  expect not states_exactly(wrong, triples)
}
