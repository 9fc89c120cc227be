// The characters outside ASCII that can end a line, or change the order in which it's shown.

import turtle { Style }
import ./graphs { e, lines_of, with_objects }

test "hidden controls are escaped, and make no string long" {
  graph = with_objects([:string("a\u{85}b\u{2028}c\u{202e}d")])
  style = Style.new(writes_long_strings: each(false, true))
  expect lines_of(graph, style) == [`:a :p "a\u0085b\u2028c\u202Ed" .`]
}

test "the ends of each range are escaped, in plain, tagged and typed literals" {
  graph = with_objects([
    :string("\u{80}\u{9f}"),
    :tagged("\u{2029}\u{202a}", "en"),
    :typed("\u{2066}\u{2069}", "{e}t"),
  ])

  expect lines_of(graph, Style.new())
    == [`:a :p "\u0080\u009F", "\u2029\u202A"@en, "\u2066\u2069"^^:t .`]
}

test "their neighbors, joiners, direction marks and characters with like bytes stay bare" {
  text = "\u{a0}\u{c5}\u{105}\u{200d}\u{200f}\u{2027}\u{202f}\u{2065}\u{206a}\u{3028}"
  expect lines_of(with_objects([:string(text)]), Style.new()) == [":a :p \"{text}\" ."]
}

test "in a long string, an escaped control ends a run of quotation marks" {
  graph = with_objects([:string("a\n\"\"\u{2028}\"b")])
  expect lines_of(graph, Style.new(writes_long_strings: true)) == [`:a :p """a`, `""\u2028"b""" .`]
}

test "strings sort by their texts, and not by their escapes" {
  graph = with_objects([:string("a\u{85}"), :string("az"), :string(`a\u0085`)])
  expect lines_of(graph, Style.new()) == [`:a :p "a\\u0085", "az", "a\u0085" .`]
}

test "an escape takes six characters of its line" {
  (fits, spills) = ("b".repeat(79), "b".repeat(80))
  expect lines_of(with_objects([:string("a"), :string("{fits}\u{85}")]), Style.new())
    == [`:a :p "a", "` + fits + `\u0085" .`]
  expect lines_of(with_objects([:string("a"), :string("{spills}\u{85}")]), Style.new())
    == [`:a :p "a",`, `    "` + spills + `\u0085" .`]
}

test "an IRI and a namespace keep a hidden control bare" {
  graph = with_objects([:iri("{e}x\u{202e}y")])
  var style = Style.new()
  expect lines_of(graph, style) == [":a :p <{e}x\u{202e}y> ."]

  style.add_prefix("x", "{e}x\u{202e}")
  expect graph.to_turtle(style: style).starts_with("@prefix x: <{e}x\u{202e}> .\n")
}
