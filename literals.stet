// Writes the text of a literal.

part string_proofs

import ./grammar
import ./terms { xsd }

const exponent_marks = ascii_set("eE")

// Whether Turtle reads this text, without quotes, as a literal of this datatype. The text is never
// tidied to make it so, since "1" and "1.0" are different literals even if their values are equal.
pub fn can_be_bare(text: Str, datatype: Str) -> Bool {
  claim result == grammar.is_bare_literal(text, datatype)

  name = datatype.strip_prefix(xsd) else return false
  match name {
    "boolean" => text == "true" or text == "false"
    "integer" => is_integer(text)
    "decimal" => is_decimal(text)
    "double" => is_double(text)
    else => false
  }
}

fn is_integer(text: Str) -> Bool {
  claim result == grammar.is_integer(text)

  is_digits(unsigned(text))
}

fn is_decimal(text: Str) -> Bool {
  claim result == grammar.is_decimal(text)

  (whole, fraction) = unsigned(text).cut('.')
  (whole.is_empty() or is_digits(whole)) and fraction is some(part) and is_digits(part)
}

fn is_double(text: Str) -> Bool {
  claim result == grammar.is_double(text)

  (mantissa, exponent) = text.cut_in(exponent_marks)
  is_mantissa(mantissa) and exponent is some(part) and is_integer(part)
}

fn is_mantissa(text: Str) -> Bool {
  claim result == grammar.is_mantissa(text)

  is_integer(text.trim_suffix(".")) or is_decimal(text)
}

fn unsigned(text: Str) -> Str { text.strip_prefix("+") else text.trim_prefix("-") }

fn is_digits(text: Str) -> Bool { not text.is_empty() and text.bytes.all(c => c.is_digit()) }

// Returns the text in double quotes, on one line.
pub fn quoted(text: Str) -> Text {
  claim result.bytes == in_quotes(text)

  quoted_bytes(text).into_text() else panic("escapes only put ASCII in place of ASCII")
}

fn quoted_bytes(text: [u8]) -> List<u8> {
  claim result == in_quotes(text)

  var out: List<u8> = ['"']
  for byte in text {
    if escape_letter(byte) is some(letter) {
      out.extend(['\\', letter])
    } else if byte < 0x20 or byte == 0x7f {
      // Turtle allows the other control characters as they are, but a person couldn't see them.
      out.extend(['\\', 'u', '0', '0', hex_digit(byte / 16), hex_digit(byte % 16)])
    } else {
      out.push(byte)
    }
  }

  out.push('"')
  out
}

table escape_letter(byte: u8) -> u8? {
  '"'  => '"'
  '\\' => '\\'
  '\n' => 'n'
  '\r' => 'r'
  '\t' => 't'
  else => none
}

fn hex_digit(value: u8) -> u8 {
  require value < 16

  if value < 10 { '0' + value } else { 'A' + (value - 10) }
}

// `string_reads_back` proves that Turtle reads this as the text.
pub spec fn in_quotes(text: [u8]) -> [u8] { ['"'] + text.flat_map(escaped) + ['"'] }

pub spec fn escaped(byte: u8) -> [u8] {
  match byte {
    '"' | '\\' => ['\\', byte]
    '\n' => ['\\', 'n']
    '\r' => ['\\', 'r']
    '\t' => ['\\', 't']
    0..=0x1f | 0x7f => ['\\', 'u', '0', '0', hex_digit(byte / 16), hex_digit(byte % 16)]
    else => [byte]
  }
}
