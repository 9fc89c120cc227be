// Documents in a style that writes long strings.

import turtle { Graph, Style, Term }
import ./reader { rdf, xsd }

const e = "http://e.org/"
const a: Term = :iri("http://e.org/a")

// Returns the lines after the declaration.
fn lines_of(graph: Graph, take style: Style = Style.new(writes_long_strings: true)) -> List<Text> {
  style.add_prefix("", e)
  text = graph.to_turtle(style: style)
  statements = text.strip_prefix("@prefix : <{e}> .\n\n")?.strip_suffix("\n")
  (statements else panic("the document declares one prefix")).split('\n').map(line => "{line}")
}

fn with_objects(objects: [Term]) -> Graph {
  var graph = Graph.new()
  for object in objects { graph.add(a, "{e}p", object) }
  graph
}

fn add_list(edit graph: Graph, predicate: Str, items: [Term]) {
  var rest: Term = :iri("{rdf}nil")
  for index, item in reverse items {
    cell: Term = :blank("cell{index}")
    graph.add(cell, "{rdf}first", item)
    graph.add(cell, "{rdf}rest", rest)
    rest = cell
  }

  graph.add(a, predicate, rest)
}

test "paragraphs are written on several lines, only if the caller turns that on" {
  graph = with_objects([:tagged("Hourly readings.\n\nSee \"Methods\" below.", "en")])
  expect lines_of(graph) == [`:a :p """Hourly readings.`, "", `See "Methods" below."""@en .`]

  off = each(Style.new(), Style.new(true), Style.new(false), Style.new(writes_long_strings: false))
  expect lines_of(graph, off) == [`:a :p "Hourly readings.\n\nSee \"Methods\" below."@en .`]
}

test "a query in brackets isn't indented, and a string of one line stays as it is" {
  var graph = with_objects([:blank("shape")])
  query = "\nSELECT ?x\n  WHERE \{ }\n"
  graph.add(:blank("shape"), "{e}message", :string(`Say "no" here`))
  graph.add(:blank("shape"), "{e}select", each(:string(query), :typed(query, "{xsd}string")))
  expect lines_of(graph) == [
    `:a :p [`,
    `    :message "Say \"no\" here" ;`,
    `    :select """`,
    `SELECT ?x`,
    `  WHERE { }`,
    `"""`,
    `  ] .`,
  ]
}

test "tabs, carriage returns and backslashes stay escaped, and make no string long" {
  var graph = with_objects([:typed("a\tb\r\nC:\\dir", "{e}t")])
  graph.add(a, "{e}q", :string("a\rb"))
  expect lines_of(graph) == [`:a :p """a\tb\r`, `C:\\dir"""^^:t ;`, `  :q "a\rb" .`]
}

test "brackets and lists stay flat around a long string" {
  var graph = with_objects([:blank("node")])
  graph.add(:blank("node"), "{e}r", :string("a\nb"))
  add_list(edit graph, "{e}q", [:string("c\nd"), :string("e")])
  expect lines_of(graph) == [`:a :p [ :r """a`, `b""" ] ;`, `  :q ( """c`, `d""" "e" ) .`]
}
