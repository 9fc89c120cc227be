// Documents in a style that writes long strings.

import random { Rng }
import turtle { Graph, Style, Term }
import ./graphs { a, add_list, e, lines_of, with_objects }
import ./reader { xsd }

fn long_lines_of(graph: Graph) -> List<Text> {
  lines_of(graph, Style.new(writes_long_strings: true))
}

test "paragraphs are written on several lines, only if the caller turns that on" {
  graph = with_objects([:tagged("Hourly readings.\n\nSee \"Methods\" below.", "en")])
  expect long_lines_of(graph) == [`:a :p """Hourly readings.`, "", `See "Methods" below."""@en .`]

  off = each(Style.new(), Style.new(true), Style.new(false), Style.new(writes_long_strings: false))
  expect lines_of(graph, off) == [`:a :p "Hourly readings.\n\nSee \"Methods\" below."@en .`]
}

test "a query in brackets isn't indented, and a string of one line stays as it is" {
  var graph = with_objects([:blank("shape")])
  query = "\nSELECT ?x\n  WHERE \{ }\n"
  graph.add(:blank("shape"), "{e}message", :string(`Say "no" here`))
  graph.add(:blank("shape"), "{e}select", each(:string(query), :typed(query, "{xsd}string")))
  expect long_lines_of(graph) == [
    `:a :p [`,
    `    :message "Say \"no\" here" ;`,
    `    :select """`,
    `SELECT ?x`,
    `  WHERE { }`,
    `"""`,
    `  ] .`,
  ]
}

test "tabs, carriage returns and backslashes stay escaped, and make no string long" {
  var graph = with_objects([:typed("a\tb\r\nC:\\dir", "{e}t")])
  graph.add(a, "{e}q", :string("a\rb"))
  expect long_lines_of(graph) == [`:a :p """a\tb\r`, `C:\\dir"""^^:t ;`, `  :q "a\rb" .`]
}

test "brackets and lists stay flat around a long string" {
  var graph = with_objects([:blank("node")])
  graph.add(:blank("node"), "{e}r", :string("a\nb"))
  add_list(edit graph, a, "{e}q", [:string("c\nd"), :string("e")])
  expect long_lines_of(graph) == [`:a :p [ :r """a`, `b""" ] ;`, `  :q ( """c`, `d""" "e" ) .`]
}

// Returns each way to write the text with some of its quotation marks escaped.
fn ways_to_write(text: Str) -> List<Text> {
  var ways: List<Text> = [""]
  for c in text.replace(`\`, `\\`).chars {
    escaped = if c == '"' { ways.map(way => way + `\"`) } else { List<Text>() }
    ways = ways.map(way => "{way}{c}") + escaped
  }

  ways
}

fn reads_as(spelled: Str, text: Str) -> Bool {
  document = reader.read("<e:s> <e:p> {spelled} .") catch _ { return false }
  document.triples.map(triple => triple.object) == [:string(text)]
}

test "no way to write a text's quotation marks reads back with fewer backslashes" {
  text = `"`.repeat(each(0..=4)) + each("\n", "\n\\") + `"`.repeat(each(0..=7)) + each("", "a")
  graph = with_objects([:string(text)])
  spelled = long_lines_of(graph).join("\n").trim_prefix(":a :p ").trim_suffix(" .")
  legal = ways_to_write(text).map(way => `"""` + way + `"""`).filter(way => reads_as(way, text))
  expect legal.has(spelled) and legal.all(way => way.size >= spelled.size)
}

test "what follows a long string is measured on its last line" {
  (fits, spills) = ("b".repeat(90), "b".repeat(91))
  expect long_lines_of(with_objects([:string("a\n{fits}"), :string("c")]))
    == [`:a :p """a`, fits + `""", "c" .`]
  expect long_lines_of(with_objects([:string("a\n{spills}"), :string("c")]))
    == [`:a :p """a`, spills + `""",`, `    "c" .`]
}

test "whether a long string fits goes by its first line" {
  (fits, spills, last) = ("b".repeat(86), "b".repeat(87), "c".repeat(120))
  expect long_lines_of(with_objects([:string("a"), :string("{fits}\n{last}")]))
    == [`:a :p "a", """` + fits, last + `""" .`]
  expect long_lines_of(with_objects([:string("a"), :string("{spills}\n{last}")]))
    == [`:a :p "a",`, `    """` + spills, last + `""" .`]
}

// Returns a text of one to three lines that begins with the number, and how it should be quoted.
fn numbered_text(number: Int, edit rng: Rng) -> (Text, Text) {
  lines =
    List.filled_by(rng.between(1, 3), _ => ["b", "🐢", "\t"][rng.below(3)].repeat(rng.below(60)))
  text = number.zero_pad(2) + lines.join("\n")
  quotes = if lines.size > 1 { `"""` } else { `"` }
  (text, quotes + text.replace("\t", `\t`) + quotes)
}

// A slow model of wrapping. It tries each piece on the current line, and measures that line.
fn wrapped(start: Str, pieces: [Text]) -> List<Text> {
  var text: Text = start
  for piece in pieces {
    width = "{text} {piece}".lines()[text.count("\n")].char_count()
    text.add(if width <= 100 { " {piece}" } else { "\n    {piece}" })
  }

  text.lines().map(line => "{line}")
}

test "a list of plain, tagged and typed texts wraps as the model does" (seed: u64) {
  var rng = random.new(seed), items = List<Term>(), pieces = List<Text>(), graph = Graph.new()
  for number in 0..40 {
    (text, quoted) = numbered_text(number, edit rng)
    forms: List<(Term, Str)> = [
      (:string(text), ""),
      (:tagged(text, "en-GB"), "@en-GB"),
      (:typed(text, "{e}t"), "^^:t"),
    ]
    (item, suffix) = forms[rng.below(forms.size)]
    items.push(item)
    pieces.push(quoted + suffix + if number == 39 { " ) ." } else { "" })
  }

  add_list(edit graph, a, "{e}p", items)
  expect long_lines_of(graph) == wrapped(":a :p (", pieces)
}

test "a run of texts, some of them in brackets, wraps as the model does" (seed: u64) {
  var rng = random.new(seed), pieces = List<Text>(), graph = Graph.new()
  for number in 0..40 {
    (text, quoted) = numbered_text(number, edit rng)
    if number < 20 {
      node: Term = :blank(number.zero_pad(2))
      graph.add(a, "{e}p", node)
      graph.add(node, "{e}r", :string(text))
      pieces.push("[ :r {quoted} ],")
    } else {
      graph.add(a, "{e}p", :string(text))
      pieces.push(quoted + if number == 39 { " ." } else { "," })
    }
  }

  // The first object stays beside its predicate, however wide it is.
  expect long_lines_of(graph) == wrapped(":a :p {pieces[0]}", pieces[1..])
}
