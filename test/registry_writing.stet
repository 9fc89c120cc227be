// Checks that a style with 3,000 prefixes doesn't make a large graph several times slower to write.

import turtle { Graph, Style }

const size = 200_000
const prefix_count = 3000
const obo = "http://purl.obolibrary.org/obo/"

type Shape =
  // Each IRI has a prefix, whose namespace ends in the middle of a segment.
  | hits
  // Each IRI sorts among the namespaces, and has none of them.
  | misses
  // The namespaces begin each other and the IRIs, but none leaves a legal local name.
  | nested
  // The caller has taken the first 3,000 names that each IRI's namespace would try.
  | taken_names

data TooSlow { shape: Shape }
data WrongCount { shape: Shape, declarations: Int }

fn namespace(shape: Shape, n: Int) -> Text {
  if shape == :nested { "{obo}{n % 30}" + "x".repeat(n / 30) } else { "{obo}V{n}_" }
}

fn iri(shape: Shape, n: Int) -> Text {
  match shape {
    :hits => "{obo}V{n % prefix_count}_{n}"
    :misses => "{obo}V{n % prefix_count}x{n}"
    :nested => "{obo}{n % 30}{"x".repeat(100)}{["(", "×", "%x"][n % 3]}{n}"
    :taken_names => "{obo}{n}/item"
  }
}

table declarations(shape: Shape) -> Int {
  :hits                   => prefix_count
  :misses                 => 1
  :nested or :taken_names => 0
}

fn time_to_write(graph: Graph, style: Style) -> Duration {
  start = Clock.monotonic()
  if graph.to_turtle(style: style).is_empty() { panic("the graph has triples") }
  Clock.monotonic() - start
}

fn main() {
  for shape in Shape.all {
    var style = Style.new(), graph = Graph.new()
    for n in 0..prefix_count {
      style.add_prefix(if n == 0 { "obo" } else { "obo{n + 1}" }, namespace(shape, n))
    }

    for n in 0..size { graph.add(:iri("e:s"), "e:p", :iri(iri(shape, n))) }
    found = graph.to_turtle(style: style).count("@prefix")
    if found != declarations(shape) { fail WrongCount { shape, declarations: found } }

    // A busy machine can slow any one run, so the style is judged by its best.
    runs = List.filled_by(5, _ => (time_to_write(graph, style), time_to_write(graph, Style.new())))
    (styled, plain) = runs.sorted()[0]
    Console.print("{shape}: {plain} without prefixes, and {styled} with them")
    if styled > plain * 3 { fail TooSlow { shape } }
  }
}
