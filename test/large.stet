// Writes graphs of a million triples, in the shapes that would overflow a stack or take quadratic
// time in a careless writer.

import turtle { Graph, Term }

const size = 1_000_000
const rdf = "http://www.w3.org/1999/02/22-rdf-syntax-ns#"
const next = "http://example.org/next"
const root: Term = :iri("http://example.org/root")

type Shape = catalog | chain | cycle | list | list_in_list | wide | namespaces

data WrongCount { shape: Shape, part: Text, wanted: Int, found: Int }

fn node(number: Int) -> Term { :blank("n{number}") }

fn graph_of(shape: Shape) -> Graph {
  var graph = Graph.new()
  if shape is :chain | :list | :list_in_list { graph.add(root, next, node(0)) }
  for n in 0..size {
    // A cell takes two triples.
    (cell, is_first) = (n / 2, n % 2 == 0)
    following: Term = if n < size - 2 { node(cell + 1) } else { :iri(rdf + "nil") }

    match shape {
      :catalog =>
        graph.add(:iri("http://example.org/book/{n / 10}"), "{next}{n % 10}", :string("{n}"))
      :chain => graph.add(node(n), next, node(n + 1))
      :cycle => graph.add(node(n), next, node((n + 1) % size))
      :list if is_first => graph.add(node(cell), rdf + "first", :string("{cell}"))
      :list => graph.add(node(cell), rdf + "rest", following)
      :list_in_list if is_first => graph.add(node(cell), rdf + "first", following)
      :list_in_list => graph.add(node(cell), rdf + "rest", :iri(rdf + "nil"))
      :wide => graph.add(root, next, :string("{n}"))
      :namespaces =>
        graph.add(root, next, :iri("http://example.org/a/long/path/to/{n / 4}/item{n}"))
    }
  }

  graph
}

// Returns a piece of text, and how often the document should have it. Every 33rd level is labeled.
table expected(shape: Shape) -> (Str, Int) {
  :catalog      => ("\"", 2 * size)
  :chain        => ("[", size + 1 - (size + 1) / 33)
  :cycle        => ("[", size - size.ceil_div(33))
  :list         => (" \"", size / 2)
  :list_in_list => ("rdf:first", size / 2 / 33)
  :wide         => (",", size - 1)
  :namespaces   => ("@prefix to", size / 4)
}

fn main() {
  for shape in Shape.all {
    start = Clock.monotonic()
    text = graph_of(shape).to_turtle()
    Console.print("{shape}: {text.size} bytes in {Clock.monotonic() - start}")

    (part, wanted) = expected(shape)
    found = text.count(part)
    if found != wanted { fail WrongCount { shape, part, wanted, found } }
  }
}
