// Fixed examples of odd terms, and of rules that only meet in an odd document.

import turtle { Term }
import ./checks { graph_of }
import ./reader { Triple, rdf, xsd }
import ./style_rules { Model }

const e = "http://e.org/"
const a: Term = :iri("http://e.org/a")

fn facts(objects: [Term]) -> List<Triple> {
  objects.map(object => Triple { subject: a, predicate: "{e}p", object })
}

fn under(namespace: Str, subject: Str, predicate: Str, object: Str) -> Triple {
  Triple {
    subject: :iri(namespace + subject),
    predicate: namespace + predicate,
    object: :iri(namespace + object),
  }
}

test "objects are sorted by kind, then by tag or datatype, and then by their bytes" {
  graph = graph_of(facts([
    :typed("2", "{xsd}integer"),
    :typed("10", "{xsd}integer"),
    :typed("z", "{e}t"),
    :tagged("a", "en"),
    :tagged("b", "de"),
    :string("z"),
    :blank("node"),
    :iri("{e}z"),
    :iri("{rdf}type"),
  ]))

  expect graph.to_turtle(style: Model { prefixes: [("", e), ("rdf", rdf)] }.style()) == """
    @prefix : <http://e.org/> .
    @prefix rdf: <http://www.w3.org/1999/02/22-rdf-syntax-ns#> .

    :a :p rdf:type, :z, [], "z", "b"@de, "a"@en, "z"^^:t, 10, 2 .

    """
}

test "an IRI that looks like a prefixed name isn't expanded" {
  style = Model { prefixes: [("", e), ("rdf", rdf), ("xsd", xsd)] }.style()
  graph =
    graph_of([Triple { subject: a, predicate: "rdf:type", object: :typed("1", "xsd:integer") }])
  expect graph.to_turtle(style: style) == """
    @prefix : <http://e.org/> .

    :a <rdf:type> "1"^^<xsd:integer> .

    """
}

test "an empty fragment, query or segment is kept under a base" {
  graph = graph_of([under(e, "onto#", "x?", "a//b")])
  expect graph.to_turtle(style: Model { base: e }.style()) == """
    @base <http://e.org/> .

    <onto#> <x?> <a//b> .

    """
}

test "a namespace that ends in a dot segment is used like any other" {
  style = Model { prefixes: [("", e), ("dot", "{e}.")] }.style()
  expect graph_of(facts([:iri("{e}.well-known")])).to_turtle(style: style) == """
    @prefix : <http://e.org/> .
    @prefix dot: <http://e.org/.> .

    :a :p dot:well-known .

    """
}

test "a user name counts as part of the host when a prefix is named" {
  expect graph_of([under("http://ann@example.org/", "a", "b", "c")]).to_turtle() == """
    @prefix ann: <http://ann@example.org/> .

    ann:a ann:b ann:c .

    """
}

test "IRIs, tags and typed texts only have to fit Turtle's grammar" {
  graph = graph_of(facts([
    :iri("{e}100%"),
    :iri("{e}a#b#c"),
    :tagged("x", "abcdefghijkl"),
    :typed("ten", "{xsd}integer"),
  ]))

  expect graph.to_turtle(style: Model { prefixes: [("", e)] }.style()) == """
    @prefix : <http://e.org/> .

    :a :p <http://e.org/100%>, <http://e.org/a#b#c>, "x"@abcdefghijkl,
        "ten"^^<http://www.w3.org/2001/XMLSchema#integer> .

    """
}

test "a cell that's too deep is written out in the style, and an unused base isn't declared" {
  var graph = graph_of(facts([:blank("c1")]))
  graph.add(:blank("c1"), "{rdf}first", :string("x\ny"))
  graph.add(:blank("c1"), "{rdf}rest", :iri("{rdf}nil"))
  model = Model {
    prefixes: [("", e), ("r", rdf)],
    base: "http://www.w3.org/",
    writes_long_strings: true,
  }

  expect graph.to_turtle(0, model.style()).split('\n').list() == [
    "@prefix : <http://e.org/> .",
    "@prefix r: <http://www.w3.org/1999/02/22-rdf-syntax-ns#> .",
    "",
    ":a :p _:c1 .",
    "",
    `_:c1 r:first """x`,
    `y""" ;`,
    "  r:rest () .",
    "",
  ]
}
