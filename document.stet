// Turns an outline into text.

import codec
import ./grouping { Node }
import ./literals
import ./outline { Token }
import ./terms { Term }

const indentation = "  "
const label_characters = ascii_set_where(c => c.is_letter() or c.is_digit() or c is '_' | '-')

pub fn write(nodes: [Node], tokens: [Token]) -> Text {
  spellings = nodes.map(node => spelling(node.term))
  var text = ""
  for token in tokens {
    match token {
      :term(position) => text.add(spellings[position])
      :mark(mark) => text.add(mark)
      :line(indent) => text.add("\n{indentation.repeat(indent)}")
    }
  }

  text
}

fn spelling(term: Term) -> Text {
  match term {
    :iri(iri) => "<{iri}>"
    :blank(label) => "_:{safe_label(label)}"
    :string(text) => literals.quoted(text)
    :tagged(text, language) => "{literals.quoted(text)}@{language}"
    :typed(text, datatype) if literals.can_be_bare(text, datatype) => text
    :typed(text, datatype) => "{literals.quoted(text)}^^<{datatype}>"
  }
}

// Keeps a simple label as it is. Any other is written in hex after "x.0", and since a simple label
// has no dot, two nodes never end up with the same one.
fn safe_label(label: Str) -> Text {
  is_simple =
    label.get(0) is some(first) and first != '-' and label.bytes.all(c => label_characters.has(c))

  if is_simple { label } else { "x.0{codec.hex(label)}" }
}
