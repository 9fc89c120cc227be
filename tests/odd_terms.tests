// Fixed examples of odd terms, and of rules that only meet in an odd document.

import turtle { Graph }
import ./graphs { a, add_list, e, one_triple, p, with_objects }
import ./reader { rdf, xsd }
import ./style_rules { Model }

test "objects are sorted by kind, then by tag or datatype, and then by their bytes" {
  graph = with_objects([
    :typed("2", "{xsd}integer"),
    :typed("10", "{xsd}integer"),
    :typed("z", "{e}t"),
    :tagged("a", "en"),
    :tagged("b", "de"),
    :string("z"),
    :blank("node"),
    :iri("{e}z"),
    :iri("{rdf}type"),
  ])

  expect graph.to_turtle(style: Model { prefixes: [("", e), ("rdf", rdf)] }.style()) == """
    @prefix : <http://e.org/> .
    @prefix rdf: <http://www.w3.org/1999/02/22-rdf-syntax-ns#> .

    :a :p rdf:type, :z, [], "z", "b"@de, "a"@en, "z"^^:t, 10, 2 .

    """
}

test "an IRI that looks like a prefixed name isn't expanded" {
  style = Model { prefixes: [("", e), ("rdf", rdf), ("xsd", xsd)] }.style()
  graph = with_objects([:typed("1", "xsd:integer")], predicate: "rdf:type")
  expect graph.to_turtle(style: style) == """
    @prefix : <http://e.org/> .

    :a <rdf:type> "1"^^<xsd:integer> .

    """
}

test "an empty fragment, query or segment is kept under a base" {
  graph = one_triple(e, "onto#", "x?", "a//b")
  expect graph.to_turtle(style: Model { base: e }.style()) == """
    @base <http://e.org/> .

    <onto#> <x?> <a//b> .

    """
}

test "a namespace that ends in a dot segment is used like any other" {
  style = Model { prefixes: [("", e), ("dot", "{e}.")] }.style()
  expect with_objects([:iri("{e}.well-known")]).to_turtle(style: style) == """
    @prefix : <http://e.org/> .
    @prefix dot: <http://e.org/.> .

    :a :p dot:well-known .

    """
}

test "a user name counts as part of the host when a prefix is named" {
  expect one_triple("http://ann@example.org/", "a", "b", "c").to_turtle() == """
    @prefix ann: <http://ann@example.org/> .

    ann:a ann:b ann:c .

    """
}

test "IRIs, tags and typed texts only have to fit Turtle's grammar" {
  graph = with_objects([
    :iri("{e}100%"),
    :iri("{e}a#b#c"),
    :tagged("x", "abcdefghijkl"),
    :typed("ten", "{xsd}integer"),
  ])

  expect graph.to_turtle(style: Model { prefixes: [("", e)] }.style()) == """
    @prefix : <http://e.org/> .

    :a :p <http://e.org/100%>, <http://e.org/a#b#c>, "x"@abcdefghijkl,
        "ten"^^<http://www.w3.org/2001/XMLSchema#integer> .

    """
}

test "a cell that's too deep is written out in the style, and an unused base isn't declared" {
  var graph = Graph.new()
  add_list(edit graph, a, p, [:string("x\ny")])
  model = Model {
    prefixes: [("", e), ("r", rdf)],
    base: "http://www.w3.org/",
    writes_long_strings: true,
  }

  expect graph.to_turtle(0, model.style()).split('\n').list() == [
    "@prefix : <http://e.org/> .",
    "@prefix r: <http://www.w3.org/1999/02/22-rdf-syntax-ns#> .",
    "",
    ":a :p _:c1 .",
    "",
    `_:c1 r:first """x`,
    `y""" ;`,
    "  r:rest () .",
    "",
  ]
}
