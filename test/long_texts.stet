// Writes a million long strings, and single texts of 50 MB, with long strings on and off.

import turtle { Graph, Style }

const size = 1_000_000

type Shape = many_texts | many_lines | many_quotes | many_controls

data WrongCount { shape: Shape, part: Text, wanted: Int, found: Int }

fn texts_of(shape: Shape) -> List<Text> {
  match shape {
    :many_texts => List.filled_by(size, n => "Item {n}.\nSee \"Methods\".")
    :many_lines => ["line\n".repeat(10 * size)]
    :many_quotes => ["\n" + `"`.repeat(50 * size)]
    :many_controls => ["\n" + "\u{85}\u{202e}".repeat(10 * size)]
  }
}

// Returns a piece of text, and how often the document should have it.
table expected(shape: Shape, writes_long_strings: Bool) -> (Str, Int) {
  :many_texts    | false => (`\nSee \"Methods\"`, size)
  :many_texts    | true  => ("\nSee \"Methods\"", size)
  :many_lines    | false => (`line\n`, 10 * size)
  :many_lines    | true  => ("line\n", 10 * size)
  :many_quotes   | false => (`\"`, 50 * size)
  :many_quotes   | true  => (`\"`, (50 * size).ceil_div(3))
  :many_controls | _     => (`\u0085\u202E`, 10 * size)
}

fn main() {
  for shape in Shape.all {
    var graph = Graph.new()
    for text in texts_of(shape) { graph.add(:iri("e:s"), "e:p", :string(text)) }
    for writes_long_strings in [false, true] {
      start = Clock.monotonic()
      text = graph.to_turtle(style: Style.new(writes_long_strings: writes_long_strings))
      switch = if writes_long_strings { "on" } else { "off" }
      Console.print("{shape}, {switch}: {text.size} bytes in {Clock.monotonic() - start}")

      (part, wanted) = expected(shape, writes_long_strings)
      found = text.count(part)
      if found != wanted { fail WrongCount { shape, part, wanted, found } }
    }
  }
}
