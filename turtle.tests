const name = "http://example.org/name"
const ann: Term = :iri("http://example.org/ann")

test "a triple that's added twice counts once" {
  var graph = Graph.new()
  graph.add(ann, name, :string("Ann"))
  graph.add(ann, name, :string("Ann"))
  graph.add(ann, name, :typed("Ann", terms.xsd_string))
  expect graph.size() == 1
  expect graph.has(ann, name, :string("Ann")) and not graph.has(ann, name, ann)
}

test "terms that only look alike stay distinct" {
  var graph = Graph.new()
  objects: List<Term> = [
    :iri("a:b"),
    :blank("a:b"),
    :string("a:b"),
    :tagged("a:b", "en-GB"),
    :tagged("a:b", "en-gb"),
    :typed("a:b", "a:b"),
  ]

  for object in objects { graph.add(ann, name, object) }
  expect graph.size() == objects.size
}

test "a literal can't be a subject" {
  var graph = Graph.new()
  subject: Term = each(:string("a"), :tagged("a", "en"), :typed("a", name))
  expect graph.add(subject, name, ann) fails :literal_subject
  expect graph.size() == 0
}

fn expect_iri_refused(iri: Str, problem: Problem) {
  var graph = Graph.new(), refusals = List<Problem>()
  triples: List<(Term, Str, Term)> = [
    (:iri(iri), name, ann),
    (ann, iri, ann),
    (ann, name, :iri(iri)),
    (ann, name, :typed("a", iri)),
  ]

  for (subject, predicate, object) in triples {
    graph.add(subject, predicate, object) catch refusal { refusals.push(refusal) }
  }

  expect refusals == List.filled(triples.size, problem)
  expect graph == Graph.new()
}

test "a relative IRI is refused wherever it stands" {
  iri = each("", "ann", "#ann", "/a:b", "//example.org/", ":a", "1a:b", "é:b")
  expect_iri_refused(iri, :relative_iri(iri))
}

test "an IRI that Turtle can't write is refused wherever it stands" {
  iri = "http://example.org/a"
    + each(" ", "\n", "\0", "<", ">", "\"", "\{", "}", "|", "^", "`", "\\")
  expect_iri_refused(iri, :forbidden_character(iri))
}

test "any absolute IRI is accepted" {
  var graph = Graph.new()
  iri = each("a:", "urn:isbn:1", "git+ssh://a.b/c", "http://[::1]/?a=b#c", "http://例.jp/é%20")
  expect graph.add(:iri(iri), iri, :typed("", iri)) succeeds
}

test "a language tag has to follow Turtle's grammar" {
  var graph = Graph.new()
  for tag in ["en", "EN-gb", "de-CH-1996", "x-1"] { graph.add(ann, name, :tagged("a", tag)) }

  tag = each("", "-", "en-", "-en", "en--GB", "e1", "en_GB", "en .", "é")
  expect graph.add(ann, name, :tagged("a", tag)) fails :bad_language(_)
  expect graph.add(ann, name, :typed("a", terms.rdf_lang_string)) fails :missing_language
  expect graph.size() == 4
}

test "a language tag that a reader may take for a directive is refused" {
  var graph = Graph.new()
  expect graph.add(ann, name, :tagged("a", each("base", "prefix"))) fails :bad_language(_)
  expect graph.to_turtle() == ""
}

test "a problem names what was refused" {
  expect "{Problem.relative_iri("ann")}".contains("<ann>")
  expect "{Problem.forbidden_character("a:b c")}".contains("<a:b c>")
  expect "{Problem.bad_language("en_GB")}".contains("en_GB")
  expect "{Problem.literal_subject}".contains("subject")
  expect "{Problem.missing_language}".contains("rdf:langString")
}

test "an empty graph is an empty document" { expect Graph.new().to_turtle() == "" }

test "triples are grouped by subject and predicate, with the type first" {
  var graph = Graph.new()
  graph.add(:iri("a:t"), "a:p", :typed("1", "a:d"))
  graph.add(:iri("a:s"), "a:q", :tagged("x", "en"))
  graph.add(:iri("a:s"), "a:p", :string("y"))
  graph.add(:iri("a:s"), terms.rdf_type, :iri("a:T"))
  graph.add(:iri("a:s"), "a:p", :string("x"))
  expect graph.to_turtle() == """
    <a:s> a <a:T> ;
      <a:p> "x", "y" ;
      <a:q> "x"@en .

    <a:t> <a:p> "1"^^<a:d> .

    """
}

test "a simple label is kept, and any other is made safe" {
  var graph = Graph.new()
  for label in ["", "-", "a b", "b-1_", "x.0"] {
    for predicate in ["a:p", "a:q"] { graph.add(:iri("a:s"), predicate, :blank(label)) }
  }

  expect graph.to_turtle().contains(" _:x.0, _:x.02d, _:x.0612062, _:b-1_, _:x.0782e30 ")
}

test "a prefix is declared from the use at which it starts to save space" {
  var graph = Graph.new()
  graph.add(:iri("http://example.org/a"), "a:p", :iri("http://example.org/b"))
  expect graph.to_turtle() == "<http://example.org/a> <a:p> <http://example.org/b> .\n"

  graph.add(:iri("http://example.org/a"), "a:p", :iri("http://example.org/c"))
  expect not graph.to_turtle().contains("@prefix")

  graph.add(:iri("http://example.org/a"), "a:p", :typed("1", "http://example.org/d"))
  expect graph.to_turtle() == """
    @prefix example: <http://example.org/> .

    example:a <a:p> example:b, example:c, "1"^^example:d .

    """
}

test "an IRI that isn't spelled out earns no prefix" {
  var graph = Graph.new()
  for n in 0..9 {
    graph.add(:iri("a:{n}"), terms.rdf_type, :iri("a:T"))
    graph.add(:iri("a:s"), name, :typed("{n}", terms.xsd + "integer"))
  }

  expect not graph.to_turtle().contains("@prefix")
}
