// Fixed examples of documents in a caller's style.

import turtle { Graph, Style, Term }
import ./graphs { add_list, one_triple, with_objects }
import ./reader { rdf, xsd }
import ./style_rules { Model }

const book = "http://example.org/book/"

fn spelling(iri: Str, style: Style) -> Text {
  var graph = Graph.new()
  graph.add(:iri(iri), "x:p", :string(""))
  statement = graph.to_turtle(style: style).lines().last() else panic("there's a triple")
  statement.cut(' ').0
}

test "Wikidata's prefixes are used, and those that only shorthands stand for aren't declared" {
  (wd, wdt) = ("http://www.wikidata.org/entity/", "http://www.wikidata.org/prop/direct/")
  var style = Model { prefixes: [("wd", wd), ("wdt", wdt), ("rdf", rdf), ("xsd", xsd)] }.style()
  if each(false, true) { style.set_base("https://e.org/") }
  var graph = Graph.new()
  expect graph.to_turtle(style: style) == ""

  graph.add(:iri("{wd}Q42"), "{rdf}type", :iri("{wd}Q5"))
  graph.add(:iri("{wd}Q42"), "{wdt}P1971", :typed("1", "{xsd}integer"))
  expect graph.to_turtle(style: style) == """
    @prefix wd: <http://www.wikidata.org/entity/> .
    @prefix wdt: <http://www.wikidata.org/prop/direct/> .

    wd:Q42 a wd:Q5 ;
      wdt:P1971 1 .

    """
}

test "shorthands stay, and their IRIs take a prefix only where they're spelled out" {
  style = Model { prefixes: [("r", rdf), ("x", xsd)] }.style()
  objects: List<Term> = [
    :iri("{rdf}nil"),
    :typed("s", "{xsd}string"),
    :typed("true", "{xsd}boolean"),
  ]
  var graph = with_objects(objects, :iri("e:s"), "{rdf}type")
  add_list(edit graph, :iri("e:s"), "{rdf}type", [:typed("1.5", "{xsd}decimal")])
  expect graph.to_turtle(style: style) == "<e:s> a (), ( 1.5 ), \"s\", true .\n"
  expect spelling("{rdf}nil", style) == "r:nil" and spelling("{rdf}type", style) == "r:type"
}

test "the longest namespace that leaves a legal local name, or nothing, is used" {
  obo = "http://purl.obolibrary.org/obo/"
  style = Model { prefixes: [("obo", obo), ("GO", "{obo}GO_"), ("", "http://e.org/v#")] }.style()
  var graph = Graph.new()
  for local in ["GO_0008150", "GO_-1", "GO_(x)"] {
    graph.add(:iri("http://e.org/v#"), "{obo}RO_1", :iri(obo + local))
  }

  expect graph.to_turtle(style: style) == """
    @prefix : <http://e.org/v#> .
    @prefix GO: <http://purl.obolibrary.org/obo/GO_> .
    @prefix obo: <http://purl.obolibrary.org/obo/> .

    : obo:RO_1 <http://purl.obolibrary.org/obo/GO_(x)>, obo:GO_-1, GO:0008150 .

    """
}

fn with_odd_namespaces(iri: Str) -> Text {
  model = Model { prefixes: [("u", "urn:"), ("h", "http://e."), ("p", "urn:%"), ("é", "urn:é")] }
  spelling(iri, model.style())
}

test with_odd_namespaces {
  "urn:isbn:1"      => "u:isbn:1"
  "urn:::"          => "u:::"
  "urn:%41"         => "p:41"
  "urn:%%4"         => "<urn:%%4>"
  "urn:é"           => "é:"
  "urn:ê"           => "u:ê"
  "urn:é·"          => "u:é·"
  "urn:é.a"         => "u:é.a"
  "urn:é."          => "<urn:é.>"
  "http://e."       => "h:"
  "http://e.org:80" => "h:org:80"
  "http://e.org/a"  => "<http://e.org/a>"
}

test "an invented prefix passes over the caller's names, and can be turned off" {
  prefixes: List<(Text, Text)> = [("book", "http://one.example/"), ("book2", "http://two.example/")]
  graph = one_triple(book, "a", "b", "c")
  expect graph.to_turtle(style: Model { prefixes }.style()) == """
    @prefix book3: <http://example.org/book/> .

    book3:a book3:b book3:c .

    """

  expect graph.to_turtle(style: Model { prefixes, invents_prefixes: false }.style())
    == "<{book}a> <{book}b> <{book}c> .\n"
}

test "an invented prefix takes the lowest free number, even if its name is customary" {
  var graph = one_triple("http://xmlns.com/foaf/0.1/", "a", "b", "c")
  for host in ["a", "b"] {
    for n in 0..5 {
      graph.add(:iri("c:s"), "c:p", :iri("http://{host}.example/book/{n}"))
    }
  }

  style = Model { prefixes: [("Book", "a:"), ("foaf", "b:"), ("book2", "c:")] }.style()
  expect graph.to_turtle(style: style).cut_text("\n\n").0 == """
    @prefix book: <http://a.example/book/> .
    @prefix book2: <c:> .
    @prefix book3: <http://b.example/book/> .
    @prefix foaf2: <http://xmlns.com/foaf/0.1/> .
    """
}

test "only the uses that the caller's prefixes leave count toward an invented one" {
  style = Model { prefixes: [("n", "{book}n")] }.style()
  expect one_triple(book, "n1", "p", "n2").to_turtle(style: style) == """
    @prefix n: <http://example.org/book/n> .

    n:1 <http://example.org/book/p> n:2 .

    """
}

fn under_base(iri: Str) -> Text {
  var style = Style.new(invents_prefixes: false)
  style.set_base("https://e.org/data/")
  spelling(iri, style)
}

test under_base {
  "https://e.org/data/"          => "<>"
  "https://e.org/data/set/1"     => "<set/1>"
  "https://e.org/data/#top"      => "<#top>"
  "https://e.org/data/?q=a:b"    => "<?q=a:b>"
  "https://e.org/data/set/a:b"   => "<set/a:b>"
  "https://e.org/data/a//.b/%2e" => "<a//.b/%2e>"
  "https://e.org/data/a#/../b"   => "<a#/../b>"
  "https://e.org/data/a:b"       => "<https://e.org/data/a:b>"
  "https://e.org/data/:b"        => "<https://e.org/data/:b>"
  "https://e.org/data//x"        => "<https://e.org/data//x>"
  "https://e.org/data/a/../b"    => "<https://e.org/data/a/../b>"
  "https://e.org/data/."         => "<https://e.org/data/.>"
  "https://e.org/data/..?q"      => "<https://e.org/data/..?q>"
  "https://e.org/other"          => "<https://e.org/other>"
}

test "a prefix comes before the base, and a base that ends in a name takes no more of a path" {
  pizza = "https://e.org/pizza"
  var style = Model { prefixes: [("p", "{pizza}#")] }.style(), graph = Graph.new()
  style.set_base(pizza)
  for rest in ["#a(b)", "/1", "s"] { graph.add(:iri(pizza), "{pizza}#has", :iri(pizza + rest)) }
  graph.add(:iri(pizza), "{pizza}#has", :typed("x", "{pizza}#t"))
  expect graph.to_turtle(style: style) == """
    @base <https://e.org/pizza> .
    @prefix p: <https://e.org/pizza#> .

    <> p:has <#a(b)>, <https://e.org/pizza/1>, <https://e.org/pizzas>, "x"^^p:t .

    """
}

test "the base comes before an invented prefix" {
  var style =
    Model { prefixes: [("book", "http://one.example/"), ("book2", "http://two.example/")] }.style()
  style.set_base("http://example.org/")
  expect one_triple(book, "a", "b", "c").to_turtle(style: style) == """
    @base <http://example.org/> .

    <book/a> <book/b> <book/c> .

    """
}
