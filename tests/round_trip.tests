// Writes generated graphs, and reads them back.

import turtle { Term }
import ./checks { expect_round_trip }
import ./reader { Triple, rdf, xsd }

// There are few of each, so that the triples often share nodes and form cycles and chains.
type Name = a | b | c | d | e | web | nil
type Property = first | rest | kind | other
type Step = link(Name, Property, Name) | value(Name, Property, Bool) | cell(Name, Name, Name)
type Steps = List<Step> where it.size <= 12

fn node(name: Name) -> Term {
  match name {
    :web => :iri("http://example.org/things/web")
    :nil => :iri("{rdf}nil")
    else => :blank(name.name)
  }
}

fn fact(subject: Name, property: Property, take object: Term) -> Triple {
  predicate: Text = match property {
    :first | :rest => "{rdf}{property.name}"
    :kind => "{rdf}type"
    :other => "http://example.org/things/other"
  }

  Triple { subject: node(subject), predicate, object }
}

fn triples_of(step: Step) -> List<Triple> {
  match step {
    :link(subject, property, object) => [fact(subject, property, node(object))]
    :value(subject, property, flag) => [fact(subject, property, :typed("{flag}", "{xsd}boolean"))]
    :cell(cell, item, rest) => [fact(cell, :first, node(item)), fact(cell, :rest, node(rest))]
  }
}

test "a graph of any shape reads back the same" (steps: Steps) {
  expect_round_trip(steps.flat_map(triples_of))
}

test "any text reads back the same" (text: Text) {
  objects: List<Term> = [
    :string(text),
    :tagged(text, "en-GB"),
    :typed(text, "{xsd}string"),
    :typed(text, "{xsd}date"),
  ]

  expect_round_trip(objects.map(object => fact(:web, :other, object)))
}

test "every ASCII character reads back the same, in a string and in a label" {
  c = Char(u8(each(0..128)))
  label: Term = :blank("{c}{c}")
  expect_round_trip([
    fact(:web, :other, :string("{c}")),
    fact(:web, :first, label),
    fact(:web, :rest, label),
  ])
}

test "different labels stay different nodes" (labels: [Text; 3]) {
  expect_round_trip(labels.flat_map(label => [
    fact(:web, :other, :blank(label)),
    fact(:web, :kind, :blank(label)),
    Triple { subject: :blank(label), predicate: "e:label", object: :string(label) },
  ]))
}

test "whatever looks like a number reads back with the same text and datatype" {
  text = each("", "+", "-", "+-")
    + each("", "0", "12")
    + each("", ".", ".5", "..", ".5.")
    + each("", "e", "e1", "E-1", "e1.5", "e1e1")

  datatypes = ["integer", "decimal", "double", "boolean"]
  expect_round_trip(datatypes.map(name => fact(:web, :other, :typed(text, xsd + name))))
}
