// Writes strings and numbers, and reads them back.

import turtle { Term }
import ./checks { expect_round_trip }
import ./reader { xsd }
import ./style_rules { Model }
import ./vocabulary { fact }

test "any text reads back the same" (text: Text) {
  objects: List<Term> = [
    :string(text),
    :tagged(text, "en-GB"),
    :typed(text, "{xsd}string"),
    :typed(text, "{xsd}date"),
  ]

  expect_round_trip(objects.map(object => fact(:web, :other, object)))
}

test "every ASCII character reads back the same, in a string and in a label" {
  c = Char(u8(each(0..128)))
  label: Term = :blank("{c}{c}")
  expect_round_trip([
    fact(:web, :other, :string("{c}")),
    fact(:web, :first, label),
    fact(:web, :rest, label),
  ])
}

fn expect_long_round_trip(text: Str) {
  objects: List<Term> = [:string(text), :tagged(text, "en-GB"), :typed(text, "{xsd}integer")]
  triples = objects.map(object => fact(:web, :other, object))
  expect_round_trip(triples, model: Model { writes_long_strings: true })
}

test "any lines read back the same from a long string" (lines: List<Text>) {
  expect_long_round_trip(lines.join("\n"))
}

test "every ASCII character reads back the same, at either end of a long string" {
  c = Char(u8(each(0..128)))
  expect_long_round_trip("{c}\n{c}")
}

test "every character is written as the model says and reads back, in both kinds of string" {
  for first in 0..0x11_0000 by 0x1000 {
    var text = "\n"
    for code in first..first + 0x1000 {
      if Char.of(u32(code)) is some(c) { text.push_char(c) }
    }

    for writes_long_strings in [false, true] {
      expect_round_trip([fact(:web, :other, :string(text))], model: Model { writes_long_strings })
    }
  }
}

test "whatever looks like a number reads back with the same text and datatype" {
  text = each("", "+", "-", "+-")
    + each("", "0", "12")
    + each("", ".", ".5", "..", ".5.")
    + each("", "e", "e1", "E-1", "e1.5", "e1e1")

  datatypes = ["integer", "decimal", "double", "boolean"]
  expect_round_trip(datatypes.map(name => fact(:web, :other, :typed(text, xsd + name))))
}
