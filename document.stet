// Turns an outline into text.

import codec
import ./grammar
import ./grouping { Node }
import ./literals
import ./names
import ./outline { Token }
import ./prefixes { Prefixes }
import ./terms { Term }

const line_width = 100
const indentation = "  "
const label_characters = ascii_set_where(c => c.is_letter() or c.is_digit() or c is '_' | '-')

pub fn write(nodes: [Node], tokens: [Token]) -> Text {
  chosen = prefixes.choose(namespace_uses(nodes, tokens))
  spellings = nodes.map(node => spelling(node.term, chosen))
  var text = chosen.header(), column = 0
  for index, token in tokens {
    match token {
      :gap(_) if column + 1 + unbroken_width(tokens[index + 1..], spellings) <= line_width => {
        text.push(' ')
        column += 1
      }
      :line(indent) | :gap(indent) => {
        text.push('\n')
        for _ in 0..indent { text.add(indentation) }
        column = indent * indentation.size
      }
      :term(position) => {
        text.add(spellings[position])
        column += spellings[position].char_count()
      }
      :mark(mark) => {
        text.add(mark.text)
        column += mark.text.size
      }
      :open_bracket(_) => {
        text.push('[')
        column += 1
      }
      :cell(_) => {}
    }
  }

  text
}

// Returns the number of characters up to the next place where a line can end.
fn unbroken_width(tokens: [Token], spellings: [Text]) -> Int {
  var width = 0
  for token in tokens {
    match token {
      :term(position) => width += spellings[position].char_count()
      :mark(mark) => width += mark.text.size
      :open_bracket(_) => width += 1
      :cell(_) => {}
      :line(_) | :gap(_) => break
    }
  }

  width
}

// Counts from the outline and not from the triples, since an IRI that's never spelled out, or only
// once for many triples, doesn't make a prefix worth more.
fn namespace_uses(nodes: [Node], tokens: [Token]) -> Map<Text, Size> {
  var term_uses = List<Size>.filled(nodes.size, 0), uses = Map<Text, Size>()
  for token in tokens {
    if token is :term(position) { term_uses[position] += 1 }
  }

  for position, node in nodes {
    iri = spelled_iri(node.term) else continue
    (namespace, _) = names.split(iri) else continue
    uses.get_or_insert(namespace, 0) += term_uses[position]
  }

  uses
}

fn spelled_iri(term: Term) -> Str? {
  match term {
    :iri(iri) => iri
    :typed(text, datatype) => if literals.can_be_bare(text, datatype) { none } else { datatype }
    :blank(_) | :string(_) | :tagged(_, _) => none
  }
}

fn spelling(term: Term, chosen: Prefixes) -> Text {
  match term {
    :iri(iri) => chosen.spelling(iri)
    :blank(label) => "_:{safe_label(label)}"
    :string(text) => literals.quoted(text)
    :tagged(text, language) => "{literals.quoted(text)}@{language}"
    :typed(text, datatype) if literals.can_be_bare(text, datatype) => text
    :typed(text, datatype) => "{literals.quoted(text)}^^{chosen.spelling(datatype)}"
  }
}

// Keeps a simple label as it is. Any other is written in hex after "x.0", and since a simple label
// has no dot, two nodes never end up with the same one.
fn safe_label(label: Str) -> Text {
  claim grammar.is_label(result)
  claim label_behind(result) == label.bytes

  proof codec.hex_digits_match_bytes(label)
  is_simple =
    label.get(0) is some(first) and first != '-' and label.bytes.all(c => label_characters.has(c))

  if is_simple { label } else { "x.0{codec.hex(label)}" }
}

// Undoes `safe_label`, which could not be done if two labels had one spelling.
pub spec fn label_behind(spelled: [u8]) -> List<u8>? {
  if spelled is ['x', '.', '0', ..] { codec.hex_decoded(spelled[3..]) } else { spelled }
}

pub proof fn labels_stay_apart(one: Str, other: Str) {
  claim (safe_label(one) == safe_label(other)) == (one == other)
}
