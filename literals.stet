// Writes the text of a literal.

// Returns the text in double quotes, on one line.
pub fn quoted(text: Str) -> Text {
  quoted_bytes(text).into_text() else panic("escapes only put ASCII in place of ASCII")
}

fn quoted_bytes(text: [u8]) -> List<u8> {
  var out: List<u8> = ['"']
  for byte in text {
    if escape_letter(byte) is some(letter) {
      out.extend(['\\', letter])
    } else if byte < 0x20 or byte == 0x7f {
      // Turtle allows the other control characters as they are, but a person couldn't see them.
      out.extend(['\\', 'u', '0', '0', hex_digit(byte / 16), hex_digit(byte % 16)])
    } else {
      out.push(byte)
    }
  }

  out.push('"')
  out
}

table escape_letter(byte: u8) -> u8? {
  '"'  => '"'
  '\\' => '\\'
  '\n' => 'n'
  '\r' => 'r'
  '\t' => 't'
  else => none
}

fn hex_digit(value: u8) -> u8 {
  require value < 16

  if value < 10 { '0' + value } else { 'A' + (value - 10) }
}
