// Writes the text of a literal.

part string_proofs

import ./grammar
import ./terms { xsd }

const exponent_marks = ascii_set("eE")

// Whether Turtle reads this text, without quotes, as a literal of this datatype. The text is never
// tidied to make it so, since "1" and "1.0" are different literals even if their values are equal.
pub fn can_be_bare(text: Str, datatype: Str) -> Bool {
  claim result == grammar.is_bare_literal(text, datatype)

  name = datatype.strip_prefix(xsd) else return false
  match name {
    "boolean" => text == "true" or text == "false"
    "integer" => is_integer(text)
    "decimal" => is_decimal(text)
    "double" => is_double(text)
    else => false
  }
}

fn is_integer(text: Str) -> Bool {
  claim result == grammar.is_integer(text)

  is_digits(unsigned(text))
}

fn is_decimal(text: Str) -> Bool {
  claim result == grammar.is_decimal(text)

  (whole, fraction) = unsigned(text).cut('.')
  (whole.is_empty() or is_digits(whole)) and fraction is some(part) and is_digits(part)
}

fn is_double(text: Str) -> Bool {
  claim result == grammar.is_double(text)

  (mantissa, exponent) = text.cut_in(exponent_marks)
  is_mantissa(mantissa) and exponent is some(part) and is_integer(part)
}

fn is_mantissa(text: Str) -> Bool {
  claim result == grammar.is_mantissa(text)

  is_integer(text.trim_suffix(".")) or is_decimal(text)
}

fn unsigned(text: Str) -> Str { text.strip_prefix("+") else text.trim_prefix("-") }

fn is_digits(text: Str) -> Bool { not text.is_empty() and text.bytes.all(c => c.is_digit()) }

// Returns the text as a string. Only one that has a line feed gains from being a long string.
pub fn quoted(text: Str, allows_long: Bool) -> Text {
  claim result.bytes == as_string(text, allows_long), hides_nothing(result)

  if allows_long and text.has('\n') { long_quoted(text) } else { short_quoted(text) }
}

// Returns the text in double quotes, on one line.
fn short_quoted(text: Str) -> Text {
  claim result.bytes == in_quotes(text), hides_nothing(result)

  var out = "", rest = text
  out.reserve(text.size + 2)
  out.push('"')
  loop {
    invariant out.bytes + utf8_chars(rest).flat_map(escaped)
      == `"` + utf8_chars(text).flat_map(escaped)
    invariant hides_nothing(out)

    if cut_plain_start(edit rest) is some(plain) { out.add(plain) }
    c = rest.next_char() else break
    add_escaped(edit out, c)
  }

  out.push('"')
  out
}

// Returns the text in triple quotes, with its line feeds and most quotation marks as they are.
fn long_quoted(text: Str) -> Text {
  claim result.bytes == in_long_quotes(text), hides_nothing(result)

  var out = "", rest = text, bare_quotes = 0
  out.reserve(text.size + 6)
  out.add(`"""`)
  spec whole = `"""` + long_body(utf8_chars(text), 0)
  loop {
    invariant out.bytes + long_body(utf8_chars(rest), bare_quotes) == whole
    invariant hides_nothing(out)

    if cut_plain_start(edit rest) is some(plain) {
      out.add(plain)
      bare_quotes = 0
    }

    prove out.bytes + long_body(utf8_chars(rest), bare_quotes) == whole
    c = rest.next_char() else break
    prove (utf8_chars(rest).size == 0) == rest.is_empty()

    // A third quotation mark in a row would end the string, and a last one would end it early.
    is_bare_quote = c == '"' and bare_quotes < 2 and not rest.is_empty()
    if is_bare_quote or c == '\n' { out.push_char(c) } else { add_escaped(edit out, c) }
    bare_quotes = if is_bare_quote { bare_quotes + 1 } else { 0 }
  }

  out.add(`"""`)
  out
}

// Cuts off a run of characters that plainly need no escape, since it's quicker to copy them than to
// decode them.
inline fn cut_plain_start(edit rest: Str) -> Str? {
  claim if result is some(plain) {
    hides_nothing(plain) and is_written_bare(plain, old rest, rest)
  } else {
    rest == old rest
  }

  text = rest
  size = text.bytes.find_where(may_need_escape) else text.size
  if size == 0 { return none }

  proof plain_start_stays_bare(text, size)
  rest = text[size..]
  text[..size]
}

// In UTF-8, each hidden control outside ASCII begins with C2 or E2.
fn may_need_escape(byte: u8) -> Bool { byte is 0..=0x1f | '"' | '\\' | 0x7f | 0xc2 | 0xe2 }

inline fn add_escaped(edit out: Text, c: Char) {
  claim out.bytes == (old out).bytes + escaped(Int(c))
  claim if hides_nothing(old out) { hides_nothing(out) }

  if c is not '"' | '\\' and not is_hidden_control(c) { return out.push_char(c) }

  out.push('\\')
  if escape_letter(c) is some(letter) { return out.push(letter) }

  out.push('u')
  for digit in hex_digits(Int(c)) { out.push(digit) }
}

table escape_letter(c: Char) -> Ascii? {
  '"'  => '"'
  '\\' => '\\'
  '\n' => 'n'
  '\r' => 'r'
  '\t' => 't'
  else => none
}

// Turtle allows these as they are, but a person couldn't see them, and some end a line or change
// the order in which it's shown. Joiners and direction marks stay bare, for ordinary writing.
table is_hidden_control(c: Char) -> Bool {
  '\0'..='\u{1f}' or '\u{7f}'..='\u{9f}' => true
  '\u{2028}'..='\u{202e}' or '\u{2066}'..='\u{2069}' => true
  else                                   => false
}

fn hex_digits(code: Int) -> [Ascii; 4] {
  require 0 <= code <= 0xffff

  (high, low) = (code / 0x100, code % 0x100)
  [hex_digit(high / 16), hex_digit(high % 16), hex_digit(low / 16), hex_digit(low % 16)]
}

fn hex_digit(value: Int) -> Ascii {
  require 0 <= value < 16

  if value < 10 { '0' + u8(value) } else { 'A' + u8(value - 10) }
}

// Apart from a line feed, no character is a control, ends a line, or embeds, overrides or isolates
// a direction of writing. This lists them for itself, so that it can judge the escapes.
pub spec fn hides_nothing(written: [u8]) -> Bool {
  every code in utf8_chars(written) {
    code == 0x0a or code is not 0..=0x1f | 0x7f..=0x9f | 0x2028..=0x202e | 0x2066..=0x2069
  }
}

// A string is long just when that's allowed and its text has a line feed.
pub spec fn as_string(text: [u8], allows_long: Bool) -> [u8] {
  if allows_long and text.has('\n') { in_long_quotes(text) } else { in_quotes(text) }
}

// `string_reads_back` proves that Turtle reads this as the text.
spec fn in_quotes(text: [u8]) -> [u8] { ['"'] + utf8_chars(text).flat_map(escaped) + ['"'] }

// `long_string_reads_back` proves that Turtle reads this as the text.
spec fn in_long_quotes(text: [u8]) -> [u8] { `"""` + long_body(utf8_chars(text), 0) + `"""` }

// How the rest of a text's characters are written, after this many bare quotation marks in a row.
spec fn long_body(codes: [Int], bare_quotes: Int) -> [u8] {
  decreases codes.size

  match codes {
    [] => []
    ['"', _, ..] if bare_quotes < 2 => ['"'] + long_body(codes[1..], bare_quotes + 1)
    ['\n', ..] => ['\n'] + long_body(codes[1..], 0)
    [code, ..] => escaped(code) + long_body(codes[1..], 0)
  }
}

pub spec fn escaped(code: Int) -> [u8] {
  match code {
    '"' | '\\' => ['\\', u8(code)]
    '\n' => ['\\', 'n']
    '\r' => ['\\', 'r']
    '\t' => ['\\', 't']
    0..=0x1f | 0x7f..=0x9f | 0x2028..=0x202e | 0x2066..=0x2069 =>
      `\u` + in_hex(code / 0x100) + in_hex(code % 0x100)
    0x20..=0x10_ffff => utf8_of(code)
    else => []
  }
}

spec fn in_hex(byte: Int) -> [u8] {
  require 0 <= byte < 0x100

  digits = "0123456789ABCDEF"
  [digits[byte / 16], digits[byte % 16]]
}
