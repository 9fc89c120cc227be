// Writes the text of a literal.

part string_proofs

import ./grammar
import ./terms { xsd }

const exponent_marks = ascii_set("eE")

// Whether Turtle reads this text, without quotes, as a literal of this datatype. The text is never
// tidied to make it so, since "1" and "1.0" are different literals even if their values are equal.
pub fn can_be_bare(text: Str, datatype: Str) -> Bool {
  claim result == grammar.is_bare_literal(text, datatype)

  name = datatype.strip_prefix(xsd) else return false
  match name {
    "boolean" => text == "true" or text == "false"
    "integer" => is_integer(text)
    "decimal" => is_decimal(text)
    "double" => is_double(text)
    else => false
  }
}

fn is_integer(text: Str) -> Bool {
  claim result == grammar.is_integer(text)

  is_digits(unsigned(text))
}

fn is_decimal(text: Str) -> Bool {
  claim result == grammar.is_decimal(text)

  (whole, fraction) = unsigned(text).cut('.')
  (whole.is_empty() or is_digits(whole)) and fraction is some(part) and is_digits(part)
}

fn is_double(text: Str) -> Bool {
  claim result == grammar.is_double(text)

  (mantissa, exponent) = text.cut_in(exponent_marks)
  is_mantissa(mantissa) and exponent is some(part) and is_integer(part)
}

fn is_mantissa(text: Str) -> Bool {
  claim result == grammar.is_mantissa(text)

  is_integer(text.trim_suffix(".")) or is_decimal(text)
}

fn unsigned(text: Str) -> Str { text.strip_prefix("+") else text.trim_prefix("-") }

fn is_digits(text: Str) -> Bool { not text.is_empty() and text.bytes.all(c => c.is_digit()) }

// Returns the text in double quotes, on one line.
pub fn quoted(text: Str) -> Text {
  claim result.bytes == in_quotes(text)

  quoted_bytes(text).into_text() else panic("escapes only put ASCII in place of ASCII")
}

fn quoted_bytes(text: [u8]) -> List<u8> {
  claim result == in_quotes(text)

  var out: List<u8> = ['"']
  for byte in text { add_escaped(edit out, byte) }
  out.push('"')
  out
}

// Returns the text in triple quotes, with its line feeds and most quotation marks as they are.
pub fn long_quoted(text: Str) -> Text {
  claim result.bytes == in_long_quotes(text)

  long_quoted_bytes(text).into_text() else panic("escapes only put ASCII in place of ASCII")
}

fn long_quoted_bytes(text: [u8]) -> List<u8> {
  claim result == in_long_quotes(text)

  var out: List<u8> = ['"', '"', '"'], bare_quotes = 0
  for at, byte in text {
    invariant out + long_body(text[at..], bare_quotes) == `"""` + long_body(text, 0)

    // A third quotation mark in a row would end the string, and a last one would end it early.
    is_bare_quote = byte == '"' and bare_quotes < 2 and at < text.size - 1
    if is_bare_quote or byte == '\n' { out.push(byte) } else { add_escaped(edit out, byte) }
    bare_quotes = if is_bare_quote { bare_quotes + 1 } else { 0 }
  }

  out.extend(['"', '"', '"'])
  out
}

fn add_escaped(edit out: List<u8>, byte: u8) {
  if escape_letter(byte) is some(letter) {
    out.extend(['\\', letter])
  } else if byte < 0x20 or byte == 0x7f {
    // Turtle allows the other control characters as they are, but a person couldn't see them.
    out.extend(['\\', 'u', '0', '0', hex_digit(byte / 16), hex_digit(byte % 16)])
  } else {
    out.push(byte)
  }
}

table escape_letter(byte: u8) -> u8? {
  '"'  => '"'
  '\\' => '\\'
  '\n' => 'n'
  '\r' => 'r'
  '\t' => 't'
  else => none
}

fn hex_digit(value: u8) -> u8 {
  require value < 16

  if value < 10 { '0' + value } else { 'A' + (value - 10) }
}

// Apart from a line feed, no character is a control, ends a line, or embeds, overrides or isolates
// a direction of writing. This lists them for itself, so that it can judge the escapes.
pub spec fn hides_nothing(written: [u8]) -> Bool {
  every code in utf8_chars(written) {
    code == 0x0a or code is not 0..=0x1f | 0x7f..=0x9f | 0x2028..=0x202e | 0x2066..=0x2069
  }
}

// `string_reads_back` proves that Turtle reads this as the text.
pub spec fn in_quotes(text: [u8]) -> [u8] { ['"'] + text.flat_map(escaped) + ['"'] }

// `long_string_reads_back` proves that Turtle reads this as the text.
pub spec fn in_long_quotes(text: [u8]) -> [u8] { `"""` + long_body(text, 0) + `"""` }

// How the rest of a text is written, after this many bare quotation marks in a row.
spec fn long_body(text: [u8], bare_quotes: Int) -> [u8] {
  decreases text.size

  match text {
    [] => []
    ['"', _, ..] if bare_quotes < 2 => ['"'] + long_body(text[1..], bare_quotes + 1)
    ['\n', ..] => ['\n'] + long_body(text[1..], 0)
    [byte, ..] => escaped(byte) + long_body(text[1..], 0)
  }
}

pub spec fn escaped(byte: u8) -> [u8] {
  match byte {
    '"' | '\\' => ['\\', byte]
    '\n' => ['\\', 'n']
    '\r' => ['\\', 'r']
    '\t' => ['\\', 't']
    0..=0x1f | 0x7f => ['\\', 'u', '0', '0', hex_digit(byte / 16), hex_digit(byte % 16)]
    else => [byte]
  }
}
