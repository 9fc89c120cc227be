// Writes labels, local names and prefixes' names, and reads them back.

import turtle { Term }
import ./checks { expect_round_trip }
import ./reader { Triple }
import ./style_rules { Model }
import ./vocabulary { fact }

test "different labels stay different nodes" (labels: [Text; 3]) {
  expect_round_trip(labels.flat_map(label => [
    fact(:web, :other, :blank(label)),
    fact(:web, :kind, :blank(label)),
    Triple { subject: :blank(label), predicate: "e:label", object: :string(label) },
  ]))
}

// Uses the IRI in every position, and often enough that a prefix would pay.
fn heavy_use(iri: Str) -> List<Triple> {
  objects: List<Term> = [:iri(iri), :typed("a", iri), :typed("b", iri), :typed("c", iri)]
  objects.map(object => Triple { subject: :iri(iri), predicate: iri, object })
}

// Returns printable ASCII and the characters at which the grammar changes, if an IRI can have them.
fn telling_characters() -> List<Char> {
  // These are the first and last characters of each range in the grammar, and their neighbors.
  edges = [
    0xb7, 0xc0, 0xd7, 0xf7, 0x300, 0x370, 0x37e, 0x2000, 0x200c, 0x200e, 0x203f, 0x2041, 0x2070,
    0x2190, 0x2c00, 0x2ff0, 0x3001, 0xd7fe, 0xf900, 0xfdd0, 0xfdf0, 0xfffe, 0x10000, 0xf0000,
  ]
  codes = List.filled_by(0x5f, i => 0x21 + i) + edges.flat_map(edge => [edge - 1, edge, edge + 1])
  codes
    .map(code => Char.of(u32(code)) else panic("no surrogate is listed"))
    .filter(c => not "<>\"\{}|^`\\".char_list().has(c))
}

test "an IRI reads back the same, whatever character is in its local name" {
  things = "http://example.org/things/"
  model = each(Model {}, Model { prefixes: [("t", things)], base: things })
  for c in telling_characters() {
    for local in ["{c}", "{c}a", "a{c}", "a{c}b", "a{c}41"] {
      expect_round_trip(heavy_use(things + local), model: model)
    }
  }
}

test "a prefix's name is accepted just when a reader would take it, whatever character is in it" {
  for c in telling_characters() {
    for name in ["{c}", "{c}a", "a{c}", "a{c}b"] {
      document = reader.read("@prefix {name}: <e:> .") catch _ { reader.Document {} }
      model = Model { prefixes: [(name, "e:")] }
      if document.namespaces.has(name) {
        expect_round_trip(heavy_use("e:a"), model: model)
      } else {
        expect model.style() fails :bad_name(_)
      }
    }
  }
}

type Word = book | books | rdf | myrdf | schema | base | ns | x

test "namespaces that want the same name stay apart" (paths: [(Bool, Word, u8); 6]) {
  iris = paths.map(
    ((
      is_first_host,
      word,
      number,
    )) => "http://{if is_first_host { "schema.org" } else { "b.example" }}/{word.name}{number % 3}/item"
  )

  expect_round_trip((iris + ["http://schema.org/a", "https://schema.org/a"]).flat_map(heavy_use))
}
