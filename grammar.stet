// Turtle's terminals, from section 6.5 of the W3C recommendation. Only claims use this, and it
// shares nothing with the code that it judges. It leaves out forms that the writer has no use for.

// Whether a reader gives this datatype to this text, when it has no quotes.
pub spec fn is_bare_literal(text: [u8], datatype: [u8]) -> Bool {
  (datatype == "http://www.w3.org/2001/XMLSchema#boolean" and (text == "true" or text == "false"))
    or (datatype == "http://www.w3.org/2001/XMLSchema#integer" and is_integer(text))
    or (datatype == "http://www.w3.org/2001/XMLSchema#decimal" and is_decimal(text))
    or (datatype == "http://www.w3.org/2001/XMLSchema#double" and is_double(text))
}

// INTEGER: [+-]? [0-9]+
pub spec fn is_integer(text: [u8]) -> Bool {
  after_sign(text).size > 0 and are_digits(after_sign(text))
}

// DECIMAL: [+-]? [0-9]* '.' [0-9]+
pub spec fn is_decimal(text: [u8]) -> Bool {
  body = after_sign(text)
  any point in 0..body.size - 1 { has_digits_around(body, point) }
}

// DOUBLE: [+-]? ([0-9]+ '.' [0-9]* | '.' [0-9]+ | [0-9]+) [eE] [+-]? [0-9]+
pub spec fn is_double(text: [u8]) -> Bool {
  any at, c in text {
    c is 'e' | 'E' and is_mantissa(text[..at]) and is_integer(text[at + 1..])
  }
}

pub spec fn is_mantissa(text: [u8]) -> Bool {
  body = after_sign(text)
  is_integer(text)
    or (body.size > 1 and any point in 0..body.size { has_digits_around(body, point) })
}

spec fn has_digits_around(text: [u8], point: Int) -> Bool {
  text.get(point) == '.' and are_digits(text[..point]) and are_digits(text[point + 1..])
}

spec fn after_sign(text: [u8]) -> [u8] {
  if text is ['+' | '-', ..] { text[1..] } else { text }
}

pub spec fn are_digits(text: [u8]) -> Bool {
  every c in text { c is '0'..='9' }
}
