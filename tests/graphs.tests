// Builds the graphs of the fixed examples. Nothing here chooses a style.

import turtle { Graph, Style, Term }
import ./reader { Triple, rdf }

// Under the empty name, these are written :a and :p.
pub const e = "http://e.org/"
pub const a: Term = :iri("http://e.org/a")
pub const p = "http://e.org/p"

pub fn graph_of(triples: [Triple]) -> Graph {
  var graph = Graph.new()
  for triple in triples { graph.add(triple.subject, triple.predicate, triple.object) }
  graph
}

pub fn with_objects(objects: [Term], subject: Term = a, predicate: Str = p) -> Graph {
  graph_of(objects.map(object => Triple { subject, predicate, object }))
}

pub fn one_triple(namespace: Str, subject: Str, predicate: Str, object: Str) -> Graph {
  with_objects([:iri(namespace + object)], :iri(namespace + subject), namespace + predicate)
}

// The cells are labeled c1, c2 and so on, so a graph has room for one such list.
pub fn add_list(edit graph: Graph, subject: Term, predicate: Str, items: [Term]) {
  var rest: Term = :iri("{rdf}nil")
  for index, item in reverse items {
    cell: Term = :blank("c{index + 1}")
    graph.add(cell, "{rdf}first", item)
    graph.add(cell, "{rdf}rest", rest)
    rest = cell
  }

  graph.add(subject, predicate, rest)
}

// Gives `e` the empty name in the style, and returns the lines after that declaration.
pub fn lines_of(graph: Graph, take style: Style) -> List<Text> {
  style.add_prefix("", e)
  text = graph.to_turtle(style: style)
  statements = text.strip_prefix("@prefix : <{e}> .\n\n")?.strip_suffix("\n")
  (statements else panic("the document declares one prefix")).split('\n').map(line => "{line}")
}
