test "any name that Turtle allows is accepted, and case matters" {
  var style = Style.new()
  for n, name in ["", "a", "A", "a.b", "a..b", "dc-1", "é", "a_·", "based", "true.x"] {
    expect style.add_prefix(name, "http://e.org/{n}") succeeds
  }
}

test "a name that Turtle doesn't allow is refused, and so is a keyword in any case" {
  var style = Style.new()
  refused = [
    "1a", "_a", "a.", "ex:", "a b", "-a", ".a", "·a", "a%20", "a×", ":", "Base", "PREFIX", "graph",
    "tRue", "false",
  ]

  expect style.add_prefix(each(refused), "http://e.org/") fails :bad_name(_)
  expect style == Style.new()
}

test "a namespace has to be an IRI that a triple could have" {
  var style = Style.new()
  expect style.add_prefix("ex", each("book/", "http://e.org/a>", "")) fails :bad_namespace(_)
  expect style == Style.new()
}

test "a pair may be repeated, but a name has one namespace and a namespace has one name" {
  var style = Style.new()
  style.add_prefix("ex", "http://e.org/")
  before = style
  style.add_prefix("ex", "http://e.org/")
  expect style.add_prefix("ex", "http://f.org/") fails :name_taken("ex")
  expect style.add_prefix("ey", "http://e.org/") fails :namespace_taken("http://e.org/")
  expect style == before
}

test "each name and namespace of a large registry stays taken" {
  var style = Style.new()
  for n in reverse 0..1000 { style.add_prefix("p{n}", "e:{n}") }
  before = style
  for n in 0..1000 {
    style.add_prefix("p{n}", "e:{n}")
    expect style.add_prefix("p{n}", "e:new") fails :name_taken(_)
    expect style.add_prefix("new", "e:{n}") fails :namespace_taken(_)
  }

  expect style == before
}

test "a prefix with several faults is refused for the first" {
  var style = Style.new()
  style.add_prefix("ex", "http://e.org/")
  style.add_prefix("ey", "http://f.org/")
  expect style.add_prefix("1a", "book/") fails :bad_name("1a")
  expect style.add_prefix("ex", "book/") fails :bad_namespace("book/")
  expect style.add_prefix("ex", "http://f.org/") fails :name_taken("ex")
}

test "a base needs :// after its scheme and then a plain path, and replaces the one before" {
  var style = Style.new()
  for base in ["https://e.org/", "file:///data/a.ttl", "http://../.a/.../%2e//", "a:///"] {
    style.set_base(base)
    expect style.base == base
  }

  before = style
  refused = [
    "data/", "urn:isbn:", "https://e.org", "https://e.org/a#", "https://e.org/?q",
    "https://e.org/a/../", "https://e.org/.", "https://e.org?/", "https://e.org/a b", "file:/a/b/",
    "jar:file:///a/", "//e.org/", "",
  ]

  for base in refused { expect style.set_base(base) fails :bad_base(_) }
  expect style == before
}

test "a style's problem names what was refused" {
  problem: StyleProblem = each(
    :bad_name("x:y"),
    :bad_namespace("x:y"),
    :name_taken("x:y"),
    :namespace_taken("x:y"),
    :bad_base("x:y"),
  )
  expect "{problem}".contains("x:y")
}
