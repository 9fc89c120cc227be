// Turtle's terminals, from section 6.5 of the W3C recommendation. Only claims use this, and it
// shares nothing with the code that it judges. It leaves out forms that the writer has no use for.

// Whether a reader gives this datatype to this text, when it has no quotes.
pub spec fn is_bare_literal(text: [u8], datatype: [u8]) -> Bool {
  (datatype == "http://www.w3.org/2001/XMLSchema#boolean" and (text == "true" or text == "false"))
    or (datatype == "http://www.w3.org/2001/XMLSchema#integer" and is_integer(text))
    or (datatype == "http://www.w3.org/2001/XMLSchema#decimal" and is_decimal(text))
    or (datatype == "http://www.w3.org/2001/XMLSchema#double" and is_double(text))
}

// INTEGER: [+-]? [0-9]+
pub spec fn is_integer(text: [u8]) -> Bool {
  after_sign(text).size > 0 and are_digits(after_sign(text))
}

// DECIMAL: [+-]? [0-9]* '.' [0-9]+
pub spec fn is_decimal(text: [u8]) -> Bool {
  body = after_sign(text)
  any point in 0..body.size - 1 { has_digits_around(body, point) }
}

// DOUBLE: [+-]? ([0-9]+ '.' [0-9]* | '.' [0-9]+ | [0-9]+) [eE] [+-]? [0-9]+
pub spec fn is_double(text: [u8]) -> Bool {
  any at, c in text {
    c is 'e' | 'E' and is_mantissa(text[..at]) and is_integer(text[at + 1..])
  }
}

pub spec fn is_mantissa(text: [u8]) -> Bool {
  body = after_sign(text)
  is_integer(text)
    or (body.size > 1 and any point in 0..body.size { has_digits_around(body, point) })
}

spec fn has_digits_around(text: [u8], point: Int) -> Bool {
  text.get(point) == '.' and are_digits(text[..point]) and are_digits(text[point + 1..])
}

spec fn after_sign(text: [u8]) -> [u8] {
  if text is ['+' | '-', ..] { text[1..] } else { text }
}

pub spec fn are_digits(text: [u8]) -> Bool {
  every c in text { c is '0'..='9' }
}

// Whether every reader takes "@" and this text for a tag. One that cuts its tokens before it parses
// finds a keyword wherever it stands.
pub spec fn is_language_tag(text: [u8]) -> Bool {
  fits_tag_pattern(text) and not begins_directive("@" + text)
}

spec fn begins_directive(token: [u8]) -> Bool { token == "@base" or token == "@prefix" }

// LANGTAG after its "@": [a-zA-Z]+ ('-' [a-zA-Z0-9]+)*
spec fn fits_tag_pattern(text: [u8]) -> Bool {
  text.size > 0 and every at, c in text {
    match c {
      '-' => 0 < at < text.size - 1 and text[at + 1] != '-'
      '0'..='9' => text[..at].has('-')
      else => is_letter(c)
    }
  }
}

// RFC 3986's scheme and its colon. A reader would resolve any other IRI against a base of its own.
pub spec fn is_absolute(iri: [u8]) -> Bool {
  any colon in 1..iri.size {
    iri[colon] == ':'
      and is_letter(iri[0])
      and every c in iri[..colon] { is_letter(c) or c is '0'..='9' | '+' | '-' | '.' }
  }
}

// BLANK_NODE_LABEL after its "_:", in ASCII: (PN_CHARS_U | [0-9]) ((PN_CHARS | '.')* PN_CHARS)?
pub spec fn is_label(text: [u8]) -> Bool {
  text.size > 0
    and text[0] is not '-' | '.'
    and text[text.size - 1] != '.'
    and every c in text { is_letter(c) or c is '0'..='9' | '_' | '-' | '.' }
}

// PNAME_NS before its colon: (PN_CHARS_BASE ((PN_CHARS | '.')* PN_CHARS)?)?
pub spec fn is_prefix_name(text: [u8]) -> Bool {
  text.last() != '.' and has_prefix_characters(text, true)
}

pub spec fn has_prefix_characters(text: [u8], is_at_start: Bool) -> Bool {
  decreases text.size

  if text.size == 0 { return true }
  if not utf8_whole(text, 0) { return false }
  code = utf8_point(text, 0)
  is_allowed = is_base_character(code)
    or (not is_at_start and (text[0] is '_' | '0'..='9' | '-' | '.' or is_extra_character(code)))
  is_allowed and has_prefix_characters(text[utf8_width(text[0])..], false)
}

// PN_LOCAL: (PN_CHARS_U | ':' | [0-9] | PERCENT)
//   ((PN_CHARS | '.' | ':' | PERCENT)* (PN_CHARS | ':' | PERCENT))?
pub spec fn is_local_name(text: [u8]) -> Bool {
  text.size > 0 and text[text.size - 1] != '.' and has_local_characters(text, true)
}

pub spec fn has_local_characters(text: [u8], is_at_start: Bool) -> Bool {
  decreases text.size

  if text.size == 0 { return true }
  if not utf8_whole(text, 0) { return false }
  code = utf8_point(text, 0)
  is_allowed = is_base_character(code)
    or text[0] is '_' | ':' | '0'..='9'
    or (text is ['%', high, low, ..] and is_hex_digit(high) and is_hex_digit(low))
    or (not is_at_start and (text[0] is '-' | '.' or is_extra_character(code)))
  is_allowed and has_local_characters(text[utf8_width(text[0])..], false)
}

// PN_CHARS_BASE
spec fn is_base_character(code: Int) -> Bool {
  code is 0x41..=0x5a | 0x61..=0x7a | 0xc0..=0xd6 | 0xd8..=0xf6 | 0xf8..=0x2ff | 0x370..=0x37d
    or code is 0x37f..=0x1fff | 0x200c..=0x200d | 0x2070..=0x218f | 0x2c00..=0x2fef
    or code is 0x3001..=0xd7ff | 0xf900..=0xfdcf | 0xfdf0..=0xfffd | 0x10000..=0xeffff
}

// What PN_CHARS adds outside ASCII.
spec fn is_extra_character(code: Int) -> Bool { code is 0xb7 | 0x300..=0x36f | 0x203f..=0x2040 }

spec fn is_hex_digit(c: u8) -> Bool { c is '0'..='9' | 'a'..='f' | 'A'..='F' }

spec fn is_letter(c: u8) -> Bool { c is 'a'..='z' | 'A'..='Z' }
