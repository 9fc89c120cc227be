// Writes generated graphs, and reads them back.

import turtle { Style, Term }
import ./checks { expect_round_trip }
import ./graphs { graph_of }
import ./reader { Triple, rdf, xsd }
import ./style_rules { Model }

// There are few of each, so that the triples often share nodes and form cycles and chains.
type Name = a | b | c | d | e | web | nil
type Property = first | rest | kind | other
type Step = link(Name, Property, Name) | value(Name, Property, Bool) | cell(Name, Name, Name)
type Steps = List<Step> where it.size <= 12

fn node(name: Name) -> Term {
  match name {
    :web => :iri("http://example.org/things/web")
    :nil => :iri("{rdf}nil")
    else => :blank(name.name)
  }
}

fn fact(subject: Name, property: Property, take object: Term) -> Triple {
  predicate: Text = match property {
    :first | :rest => "{rdf}{property.name}"
    :kind => "{rdf}type"
    :other => "http://example.org/things/other"
  }

  Triple { subject: node(subject), predicate, object }
}

fn triples_of(step: Step) -> List<Triple> {
  match step {
    :link(subject, property, object) => [fact(subject, property, node(object))]
    :value(subject, property, flag) => [fact(subject, property, :typed("{flag}", "{xsd}boolean"))]
    :cell(cell, item, rest) => [fact(cell, :first, node(item)), fact(cell, :rest, node(rest))]
  }
}

test "a graph of any shape reads back the same" (steps: Steps) {
  for depth_limit in [0, 1, 2, 32] { expect_round_trip(steps.flat_map(triples_of), depth_limit) }
}

fn referrers(triples: Set<Triple>, node: Term) -> List<Term> {
  triples.filter_map(triple => if triple.object == node { triple.subject } else { none })
}

// Returns the nodes of the cycle that `start` is on, if each is anonymous and referenced only once.
fn closed_cycle(triples: Set<Triple>, start: Term) -> List<Term>? {
  var path: List<Term> = [start]
  for at in 0..triples.size {
    [referrer] = referrers(triples, path[at]) else return none
    if referrer is not :blank(_) { return none }
    if referrer == start { return path }
    path.push(referrer)
  }

  none
}

// A writer that never nested anything would meet the proved claims, but would fail this.
test "only a shared node, or one node of a cycle, has a label" (steps: Steps) {
  triples = Set.of(steps.flat_map(triples_of))
  text = graph_of(triples.keys()).to_turtle()
  blanks = Name.all.filter(name => node(name) is :blank(_))
  labeled = blanks.filter(name => text.contains("_:{name.name}")).map(node)
  for blank in blanks.map(node) {
    if closed_cycle(triples, blank) is some(cycle) {
      expect cycle.count(member => labeled.has(member)) == 1
    } else {
      expect labeled.has(blank) == (referrers(triples, blank).size > 1)
    }
  }
}

test "a chain, a cycle and a list that pass the depth limit read back the same" {
  (size, property) = (300, each(Property.other, :first, :rest))
  last_link: Term = each(node(:nil), :blank("0"))
  var triples: List<Triple> = [fact(:web, :other, each(:blank("0"), node(:nil)))]
  for n in 0..size {
    link = fact(:a, property, if n < size - 1 { :blank("{n + 1}") } else { last_link })
    number = fact(:a, if property == :first { :kind } else { :first }, :string("{n}"))
    for triple in [link, number] { triples.push(Triple { ..triple, subject: :blank("{n}") }) }
  }

  expect_round_trip(triples, each(32, 256))
}

// The ways in which one node of a cycle can lead to the next.
type Link = by_property | as_last_item | as_item_of_broken_list | as_rest

test "a cycle of any mix of cells and other nodes folds as many cells as it can" {
  names = Name.all[..each(1..=5)]
  var steps = List<Step>()
  for index, name in names {
    next = names[(index + 1) % names.size]
    steps.push(match each(Link.all) {
      :by_property => :link(name, :other, next)
      :as_last_item => :cell(name, next, :nil)
      :as_item_of_broken_list => :cell(name, next, :web)
      :as_rest => :cell(name, :web, next)
    })
  }

  expect_round_trip(steps.flat_map(triples_of))
}

// Random triples seldom form a whole list, so this starts with one and damages it.
test "a list reads back the same, whichever triple is added to it or swapped in" {
  chain = [
    Step.link(:web, :other, :a),
    :cell(:a, :d, :b),
    :cell(:b, :nil, :c),
    :cell(:c, :web, :nil),
  ]
  whole = chain.flat_map(triples_of)
  for subject in Name.all {
    for property in Property.all {
      for object in Name.all {
        extra = fact(subject, property, node(object))
        expect_round_trip(whole + [extra])
        for lost in 0..whole.size {
          expect_round_trip(whole[..lost] + whole[lost + 1..] + [extra])
        }
      }
    }
  }
}

test "any text reads back the same" (text: Text) {
  objects: List<Term> = [
    :string(text),
    :tagged(text, "en-GB"),
    :typed(text, "{xsd}string"),
    :typed(text, "{xsd}date"),
  ]

  expect_round_trip(objects.map(object => fact(:web, :other, object)))
}

test "every ASCII character reads back the same, in a string and in a label" {
  c = Char(u8(each(0..128)))
  label: Term = :blank("{c}{c}")
  expect_round_trip([
    fact(:web, :other, :string("{c}")),
    fact(:web, :first, label),
    fact(:web, :rest, label),
  ])
}

fn expect_long_round_trip(text: Str) {
  objects: List<Term> = [:string(text), :tagged(text, "en-GB"), :typed(text, "{xsd}integer")]
  triples = objects.map(object => fact(:web, :other, object))
  expect_round_trip(triples, model: Model { writes_long_strings: true })
}

test "any lines read back the same from a long string" (lines: List<Text>) {
  expect_long_round_trip(lines.join("\n"))
}

test "every ASCII character reads back the same, at either end of a long string" {
  c = Char(u8(each(0..128)))
  expect_long_round_trip("{c}\n{c}")
}

test "every character is written as the model says and reads back, in both kinds of string" {
  for first in 0..0x11_0000 by 0x1000 {
    var text = "\n"
    for code in first..first + 0x1000 {
      if Char.of(u32(code)) is some(c) { text.push_char(c) }
    }

    for writes_long_strings in [false, true] {
      expect_round_trip([fact(:web, :other, :string(text))], model: Model { writes_long_strings })
    }
  }
}

test "different labels stay different nodes" (labels: [Text; 3]) {
  expect_round_trip(labels.flat_map(label => [
    fact(:web, :other, :blank(label)),
    fact(:web, :kind, :blank(label)),
    Triple { subject: :blank(label), predicate: "e:label", object: :string(label) },
  ]))
}

test "whatever looks like a number reads back with the same text and datatype" {
  text = each("", "+", "-", "+-")
    + each("", "0", "12")
    + each("", ".", ".5", "..", ".5.")
    + each("", "e", "e1", "E-1", "e1.5", "e1e1")

  datatypes = ["integer", "decimal", "double", "boolean"]
  expect_round_trip(datatypes.map(name => fact(:web, :other, :typed(text, xsd + name))))
}

// Uses the IRI in every position, and often enough that a prefix would pay.
fn heavy_use(iri: Str) -> List<Triple> {
  objects: List<Term> = [:iri(iri), :typed("a", iri), :typed("b", iri), :typed("c", iri)]
  objects.map(object => Triple { subject: :iri(iri), predicate: iri, object })
}

// Returns printable ASCII and the characters at which the grammar changes, if an IRI can have them.
fn telling_characters() -> List<Char> {
  // These are the first and last characters of each range in the grammar, and their neighbors.
  edges = [
    0xb7, 0xc0, 0xd7, 0xf7, 0x300, 0x370, 0x37e, 0x2000, 0x200c, 0x200e, 0x203f, 0x2041, 0x2070,
    0x2190, 0x2c00, 0x2ff0, 0x3001, 0xd7fe, 0xf900, 0xfdd0, 0xfdf0, 0xfffe, 0x10000, 0xf0000,
  ]
  codes = List.filled_by(0x5f, i => 0x21 + i) + edges.flat_map(edge => [edge - 1, edge, edge + 1])
  codes
    .map(code => Char.of(u32(code)) else panic("no surrogate is listed"))
    .filter(c => not "<>\"\{}|^`\\".char_list().has(c))
}

test "an IRI reads back the same, whatever character is in its local name" {
  things = "http://example.org/things/"
  model = each(Model {}, Model { prefixes: [("t", things)], base: things })
  for c in telling_characters() {
    for local in ["{c}", "{c}a", "a{c}", "a{c}b", "a{c}41"] {
      expect_round_trip(heavy_use(things + local), model: model)
    }
  }
}

test "a prefix's name is accepted just when a reader would take it, whatever character is in it" {
  for c in telling_characters() {
    for name in ["{c}", "{c}a", "a{c}", "a{c}b"] {
      document = reader.read("@prefix {name}: <e:> .") catch _ { reader.Document {} }
      model = Model { prefixes: [(name, "e:")] }
      if document.namespaces.has(name) {
        expect_round_trip(heavy_use("e:a"), model: model)
      } else {
        expect model.style() fails :bad_name(_)
      }
    }
  }
}

test "no term is taken for a keyword, whichever of its parts looks like one" {
  stem = each(reader.keywords).trim_prefix("@")
  word = each(stem.lower_ascii(), stem.upper_ascii()) + each("", "s", "-x")
  term: Term = each(
    :iri("http://example.org/things/{word}"),
    :iri("http://example.org/things/{word}/item"),
    :blank(word),
    :string(word),
    :tagged("x", word),
    :typed(word, "{xsd}boolean"),
    :typed("x", "http://example.org/things/{word}/{word}"),
  )

  triples = Property.all.map(property => fact(:web, property, term))
  _ = graph_of(triples) catch _ {
    // A tag has just one spelling, so it's the only part that the writer can't put another way.
    expect term is :tagged(_, _) and reader.keywords.has("@{word}")
    return
  }

  expect_round_trip(triples)
}

type Word = book | books | rdf | myrdf | schema | base | ns | x

test "namespaces that want the same name stay apart" (paths: [(Bool, Word, u8); 6]) {
  iris = paths.map(
    ((
      is_first_host,
      word,
      number,
    )) => "http://{if is_first_host { "schema.org" } else { "b.example" }}/{word.name}{number % 3}/item"
  )

  expect_round_trip((iris + ["http://schema.org/a", "https://schema.org/a"]).flat_map(heavy_use))
}

// If the sort took two terms for equal, they would come out in the order that they were added.
test "terms that only look alike are written in one order" {
  texts = ["a:a", "a:A", "a:ab"]
  terms = texts.flat_map(text => [
    Term.iri(text),
    :blank(text),
    :string(text),
    :tagged(text, "en"),
    :tagged(text, "EN"),
    :typed(text, "a:a"),
    :typed(text, "a:A"),
  ])

  for one in terms {
    for other in terms {
      expect_round_trip([one, other].flat_map(term => [
        fact(:web, :other, term),
        fact(:web, :kind, term),
      ]))
    }
  }
}
