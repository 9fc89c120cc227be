// Proves that a quoted string reads back as the text that it was made from.

part of literals

// A text is the codes of its characters here, since that's what an escape states.
spec data Reading { text: List<Int>, after: List<u8> }

// Reads Turtle's STRING_LITERAL_QUOTE from just after its opening quote. It's written from the
// grammar, and rejects the escapes that it doesn't need to know.
spec fn read_string(input: [u8]) -> Reading? {
  decreases input.size

  if input.first() == '"' { return Reading { text: [], after: input[1..] } }
  (code, size) = try read_character(input)
  rest = try read_string(input[size..])
  Reading { text: [code] + rest.text, after: rest.after }
}

// Returns the character that the input begins by stating, and how many bytes it takes to state it.
spec fn read_character(input: [u8]) -> (Int, Int)? {
  claim if result is some((_, size)) { 1 <= size <= input.size }

  match input {
    ['\\', 't', ..] => ('\t', 2)
    ['\\', 'n', ..] => ('\n', 2)
    ['\\', 'r', ..] => ('\r', 2)
    ['\\', '"', ..] => ('"', 2)
    ['\\', '\\', ..] => ('\\', 2)
    ['\\', 'u', a, b, c, d, ..] => (0x100 * (try hex_pair(a, b)) + (try hex_pair(c, d)), 6)
    [] | ['\\' | '"' | '\n' | '\r', ..] => none
    else => if utf8_whole(input, 0) { (utf8_point(input, 0), utf8_width(input[0])) } else { none }
  }
}

spec fn hex_pair(high: u8, low: u8) -> Int? {
  16 * (try high.to_digit(16)) + (try low.to_digit(16))
}

spec fn is_character(code: Int) -> Bool { code is 0..=0xd7ff | 0xe000..=0x10_ffff }

proof fn decodes_to_characters(text: [u8]) {
  claim every code in utf8_chars(text) { is_character(code) }
}

proof fn character_reads_back(code: Int, after: [u8]) {
  require is_character(code)
  claim read_character(escaped(code) + after) is some((found, size))
    and found == code
    and size == escaped(code).size
  claim (escaped(code) + after).first() != '"'
}

proof fn body_reads_back(text: [Int], after: [u8]) {
  require every code in text { is_character(code) }
  claim read_string(text.flat_map(escaped) + ['"'] + after) is some(reading)
    and reading.text == text
    and reading.after == after

  if text.size > 0 {
    rest = text[1..].flat_map(escaped) + ['"'] + after
    prove text.flat_map(escaped) + ['"'] + after == escaped(text[0]) + rest
    character_reads_back(text[0], rest)
    body_reads_back(text[1..], after)
  }
}

// Whatever the text holds and whatever follows it, a reader gets that text and stops at its end.
pub proof fn string_reads_back(text: Str, after: [u8]) {
  claim if short_quoted(text) returns written {
    written.bytes.first() == '"'
      and read_string(written.bytes[1..] + after) is some(reading)
      and reading.text == utf8_chars(text)
      and reading.after == after
  }

  decodes_to_characters(text)
  body_reads_back(utf8_chars(text), after)
}

// Reads STRING_LITERAL_LONG_QUOTE from just after its opening quotes. It may hold line breaks and
// quotation marks as they are, and ends at the first three of those marks in a row.
spec fn read_long_string(input: [u8]) -> Reading? {
  decreases input.size

  if input is ['"', '"', '"', ..] { return Reading { text: [], after: input[3..] } }
  (code, size) = if input is ['"' | '\n' | '\r', ..] {
    (Int(input[0]), 1)
  } else {
    try read_character(input)
  }

  rest = try read_long_string(input[size..])
  Reading { text: [code] + rest.text, after: rest.after }
}

proof fn long_body_reads_back(text: [Int], bare_quotes: Int, after: [u8]) {
  decreases text.size
  require bare_quotes >= 0, every code in text { is_character(code) }
  claim read_long_string(long_body(text, bare_quotes) + `"""` + after) is some(reading)
    and reading.text == text
    and reading.after == after

  if text.size > 0 {
    is_bare_quote = text is ['"', _, ..] and bare_quotes < 2
    next = if is_bare_quote { bare_quotes + 1 } else { 0 }
    start = if is_bare_quote or text[0] == '\n' { [u8(text[0])] } else { escaped(text[0]) }
    rest = long_body(text[1..], next) + `"""` + after
    prove long_body(text, bare_quotes) + `"""` + after == start + rest
    if is_bare_quote { quotes_stop_at_two(text[1..], next, `"""` + after) }
    character_reads_back(text[0], rest)
    long_body_reads_back(text[1..], next, after)
  }
}

// A bare quotation mark is never followed by two more, which would end the string.
proof fn quotes_stop_at_two(text: [Int], bare_quotes: Int, after: [u8]) {
  require text.size > 0, bare_quotes > 0, every code in text { is_character(code) }
  claim long_body(text, bare_quotes) + after is not ['"', '"', ..]
}

// No text can end its long string early, and so smuggle in a statement.
pub proof fn long_string_reads_back(text: Str, after: [u8]) {
  claim if long_quoted(text) returns written {
    written.bytes is ['"', '"', '"', ..]
      and read_long_string(written.bytes[3..] + after) is some(reading)
      and reading.text == utf8_chars(text)
      and reading.after == after
  }

  decodes_to_characters(text)
  long_body_reads_back(utf8_chars(text), 0, after)
}

// In either kind of string, the text is written as its start, unchanged, and then as its rest is.
spec fn is_written_bare(start: [u8], text: [u8], rest: [u8]) -> Bool {
  utf8_chars(text).flat_map(escaped) == start + utf8_chars(rest).flat_map(escaped)
    and every bare_quotes: Int {
      long_body(utf8_chars(text), bare_quotes) == start + long_body(utf8_chars(rest), 0)
    }
}

proof fn plain_start_stays_bare(text: [u8], size: Int) {
  decreases size
  require is_utf8(text), 0 < size <= text.size, text.is_boundary(size)
  require every byte in text[..size] { not may_need_escape(byte) }
  claim hides_nothing(text[..size]), is_written_bare(text[..size], text, text[size..])

  width = utf8_width(text[0])
  utf8_rest(text)
  prove width <= size, escaped(utf8_point(text, 0)) == text[..width]
  if width < size { plain_start_stays_bare(text[width..], size - width) }
}
