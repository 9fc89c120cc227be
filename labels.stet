// Writes the label of an anonymous node.

import codec
import ./grammar

const label_characters = ascii_set_where(c => c.is_letter() or c.is_digit() or c is '_' | '-')

// Returns "_:" and the label, if it's a simple one. Any other is written in hex after "x.0", and
// since a simple label has no dot, two nodes never end up with the same one.
pub fn labeled(label: Str) -> Text {
  claim result.bytes is ['_', ':', ..] and grammar.is_label(result.bytes[2..])
  claim label_behind(result.bytes[2..]) == label.bytes

  is_simple =
    label.get(0) is some(first) and first != '-' and label.bytes.all(c => label_characters.has(c))

  if is_simple { "_:{label}" } else { "_:x.0{codec.hex(label)}" }
}

// Gets the label back from what follows "_:", which could not be done if two had one spelling.
pub spec fn label_behind(spelled: [u8]) -> List<u8>? {
  if spelled is ['x', '.', '0', ..] { codec.hex_decoded(spelled[3..]) } else { spelled }
}

pub proof fn labels_stay_apart(one: Str, other: Str) {
  claim (labeled(one) == labeled(other)) == (one == other)
}
