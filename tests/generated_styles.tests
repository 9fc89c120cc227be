// Generates styles whose namespaces and bases are cut from a graph's own IRIs, at any place, and
// whose names are often ones that the writer would like to invent.

import random { Rng }
import turtle { Style, Term }
import ./checks { expect_round_trip }
import ./graphs { graph_of }
import ./reader { Triple }
import ./style_rules { Model }

const names: List<Text> = [
  "", "a", "A", "a.b", "é", "true.x", "book", "book2", "book4", "book10", "rdf", "xsd", "schema",
  "schema2", "ns", "example",
]

// IRIs are joined from these.
const pieces: List<Text> = [
  "a", "book/", "1", "/", "/", ".", "..", "./", ":", "-", "%", "%2e", "é", "ê", "·", "?", "#", "(",
]

pub fn style_for(triples: [Triple], seed: u64) -> Model {
  var rng = random.new(seed), model = Model { invents_prefixes: rng.chance(0.8) }
  iris = triples
    .flat_map(triple => [triple.subject, :iri(triple.predicate), triple.object])
    .filter_map(iri_in)
  if iris.is_empty() { return model }

  share = rng.float()
  for name in names {
    namespace = if rng.chance(0.2) { "unused:{name}" } else { start_of(iris, edit rng) }
    is_new = model.prefixes.all(((_, given)) => given != namespace)
    if rng.chance(share) and is_new and namespace.has(':') {
      model.prefixes.push((name, namespace))
    }
  }

  for _ in 0..5 {
    base = start_of(iris, edit rng)
    if is_base(base) { model.base = base }
  }

  model
}

fn iri_in(term: Term) -> Text? {
  if term is :iri(iri) | :typed(_, iri) { iri } else { none }
}

fn start_of(iris: [Text], edit rng: Rng) -> Text {
  iri = iris[rng.below(iris.size)]
  size = iri.char_count()
  iri.first_chars(size - rng.below(if rng.chance(0.7) { min(size, 5) } else { size }))
}

// The IRI has no character that Turtle forbids.
fn is_base(iri: Str) -> Bool {
  parts = iri.split('/').list()
  [scheme, "", _, _, ..] = parts else return false
  scheme.cut(':').1 == ""
    and not iri.has('?')
    and not iri.has('#')
    and parts[3..].all(segment => segment != "." and segment != "..")
}

// Each IRI adds a piece to an earlier one, so that many begin each other.
fn tangled(seed: u64, count: Size = 60) -> List<Triple> {
  var rng = random.new(seed), iris: List<Text> = ["http://example.org", "http://example.org/"]
  for _ in 0..count {
    iris.push(iris[rng.below(iris.size)] + pieces[rng.below(pieces.size)])
  }

  iris.map(iri => Triple { subject: :iri(iri), predicate: "e:p", object: :typed("x", iri) })
}

test "IRIs that begin each other take the right forms, in any style" (seed: u64, style_seed: u64) {
  triples = tangled(seed)
  expect_round_trip(triples, model: style_for(triples, style_seed))
}

// A style keeps about 127 prefixes in a block, so here a search may have to go back to another.
test "IRIs take the right forms among hundreds of namespaces that begin each other" {
  triples = tangled(u64(each(0..4)), 900)
  namespaces = Set.of(triples[..600].filter_map(triple => iri_in(triple.subject))).keys()
  prefixes = List.filled_by(namespaces.size, n => ("example{n}", copy namespaces[n]))
  expect_round_trip(triples, model: Model { prefixes })
}

test "a base is refused just when the model refuses it" (seed: u64) {
  var style = Style.new()
  for iri in tangled(seed).filter_map(triple => iri_in(triple.subject)) {
    if is_base(iri) {
      expect style.set_base(iri) succeeds
    } else {
      expect style.set_base(iri) fails :bad_base(_)
    }
  }
}

test "the generated styles bring out each form" {
  texts = List.filled_by(100, seed => {
    triples = tangled(u64(seed))
    graph_of(triples).to_turtle(style: style_for(triples, u64(seed)).style())
  })

  for part in ["\n<> ", "\n<#", "\n<book/", "\n: ", "\na:", "::", "\nexample2:", "\nbook3:"] {
    expect texts.any(text => text.contains(part))
  }
}
