// Writes the label of an anonymous node.

import codec
import ./grammar

const label_characters = ascii_set_where(c => c.is_letter() or c.is_digit() or c is '_' | '-')

// Keeps a simple label as it is. Any other is written in hex after "x.0", and since a simple label
// has no dot, two nodes never end up with the same one.
pub fn safe_label(label: Str) -> Text {
  claim grammar.is_label(result)
  claim label_behind(result) == label.bytes

  is_simple =
    label.get(0) is some(first) and first != '-' and label.bytes.all(c => label_characters.has(c))

  if is_simple { label } else { "x.0{codec.hex(label)}" }
}

// Undoes `safe_label`, which could not be done if two labels had one spelling.
pub spec fn label_behind(spelled: [u8]) -> List<u8>? {
  if spelled is ['x', '.', '0', ..] { codec.hex_decoded(spelled[3..]) } else { spelled }
}

pub proof fn labels_stay_apart(one: Str, other: Str) {
  claim (safe_label(one) == safe_label(other)) == (one == other)
}
