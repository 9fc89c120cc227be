// Turns an outline into text.

import codec
import ./grammar
import ./grouping { Node }
import ./header
import ./literals { in_long_quotes, in_quotes }
import ./outline { Token }
import ./prefixes { Prefixes, Uses }
import ./styles { Style }
import ./terms { Term, can_be_written, is_writable_iri }

const line_width = 100
const indentation = "  "
const label_characters = ascii_set_where(c => c.is_letter() or c.is_digit() or c is '_' | '-')

pub fn write(nodes: [Node], tokens: [Token], style: Style) -> Text {
  proved require every node in nodes { can_be_written(node.term) }
  claim is_text_of(result, nodes, tokens, style)

  declared = prefixes.choose(count_uses(nodes, tokens, style), style)
  spellings = nodes.map(node => spelling(node.term, declared, style))
  var text = header.write(declared.base, declared.name_by_namespace), column = 0
  spec declarations = text.bytes
  spec var pieces: List<List<u8>> = []
  for index, token in tokens {
    invariant pieces.size == index, text.bytes == declarations + pieces.flat_map(piece => piece)

    // Each token so far has been written as it should be.
    invariant every i, piece in pieces { is_piece_for(piece, tokens[i], spellings) }

    spec before = text.bytes
    match token {
      :gap(_) if column + 1 + unbroken_width(tokens[index + 1..], spellings) <= line_width => {
        text.push(' ')
        column += 1
      }
      :line(indent) | :gap(indent) => {
        text.push('\n')
        for _ in 0..indent {
          invariant before.is_prefix_of(text.bytes), is_white_space(text.bytes[before.size..])

          text.add(indentation)
        }

        column = indent * indentation.size
      }
      :term(position) => {
        text.add(spellings[position])
        column = column_after(spellings[position], column)
      }
      :mark(mark) => {
        text.add(mark.text)
        column += mark.text.size
      }
      :open_bracket(_) => {
        text.push('[')
        column += 1
      }
      :cell(_) => {}
    }

    spec piece = text.bytes[before.size..]
    spec pieces = pieces + [piece]
  }

  prove is_made_of(text, Parts { declared, spellings, declarations, pieces }, nodes, tokens, style)
  text
}

fn column_after(spelled: Str, column: Int) -> Int {
  last_line = spelled.cut_last('\n').1 else return column + spelled.char_count()
  last_line.char_count()
}

// Returns the number of characters up to the next place where a line can end, or a long string
// ends one.
fn unbroken_width(tokens: [Token], spellings: [Text]) -> Int {
  var width = 0
  for token in tokens {
    match token {
      :term(position) => {
        (first_line, rest) = spellings[position].cut('\n')
        width += first_line.char_count()
        if rest is not none { break }
      }
      :mark(mark) => width += mark.text.size
      :open_bracket(_) => width += 1
      :cell(_) => {}
      :line(_) | :gap(_) => break
    }
  }

  width
}

// Counts from the outline and not from the triples, since an IRI that's never spelled out, or only
// once for many triples, doesn't make a prefix worth more.
fn count_uses(nodes: [Node], tokens: [Token], style: Style) -> Uses {
  proved require every node in nodes { can_be_written(node.term) }
  claim result.suit(style)

  var term_uses = List<Size>.filled(nodes.size, 0), uses = Uses {}
  for token in tokens {
    if token is :term(position) { term_uses[position] += 1 }
  }

  for position, node in nodes {
    iri = spelled_iri(node.term) else continue
    if term_uses[position] > 0 { uses.add(iri, term_uses[position], style) }
  }

  uses
}

fn spelled_iri(term: Term) -> Str? {
  match term {
    :iri(iri) => iri
    :typed(text, datatype) => if literals.can_be_bare(text, datatype) { none } else { datatype }
    :blank(_) | :string(_) | :tagged(_, _) => none
  }
}

fn spelling(term: Term, declared: Prefixes, style: Style) -> Text {
  claim if can_be_written(term) { spells(result, term, declared, style) }

  match term {
    :iri(iri) => declared.spelling(iri)
    :blank(label) => "_:{safe_label(label)}"
    :string(text) => quoted(text, style)
    :tagged(text, language) => "{quoted(text, style)}@{language}"
    :typed(text, datatype) if literals.can_be_bare(text, datatype) => text
    :typed(text, datatype) => "{quoted(text, style)}^^{declared.spelling(datatype)}"
  }
}

fn quoted(text: Str, style: Style) -> Text {
  claim result.bytes == as_string(text, style), literals.hides_nothing(result)

  is_long = style.writes_long_strings and text.has('\n')
  if is_long { literals.long_quoted(text) } else { literals.quoted(text) }
}

// Keeps a simple label as it is. Any other is written in hex after "x.0", and since a simple label
// has no dot, two nodes never end up with the same one.
fn safe_label(label: Str) -> Text {
  claim grammar.is_label(result)
  claim label_behind(result) == label.bytes

  is_simple =
    label.get(0) is some(first) and first != '-' and label.bytes.all(c => label_characters.has(c))

  if is_simple { label } else { "x.0{codec.hex(label)}" }
}

pub spec data Parts {
  declared: Prefixes,
  // A node is spelled the same way each time, since a reader takes two labels for two nodes.
  spellings: List<Text>,
  declarations: List<u8>,
  pieces: List<List<u8>>,
}

// The text is some declarations, and then a piece for each token, and nothing else.
pub spec fn is_text_of(text: [u8], nodes: [Node], tokens: [Token], style: Style) -> Bool {
  any parts: Parts { is_made_of(text, parts, nodes, tokens, style) }
}

spec fn is_made_of(text: [u8], parts: Parts, nodes: [Node], tokens: [Token], style: Style) -> Bool {
  text == parts.declarations + parts.pieces.flat_map(piece => piece)
    and header.declares(parts.declarations, parts.declared.base, parts.declared.name_by_namespace)
    and parts.declared.keep_to(style)
    and header.are_usable(parts.declared.name_by_namespace)
    and (every namespace, _ in parts.declared.name_by_namespace { is_writable_iri(namespace) })
    and parts.spellings.size == nodes.size
    and (every position, node in nodes {
      spells(parts.spellings[position], node.term, parts.declared, style)
    })
    and parts.pieces.size == tokens.size
    and every index, piece in parts.pieces { is_piece_for(piece, tokens[index], parts.spellings) }
}

spec fn is_piece_for(piece: [u8], token: Token, spellings: [Text]) -> Bool {
  match token {
    :term(position) => position < spellings.size and piece == spellings[position].bytes
    :open_bracket(_) => piece == "["
    :cell(_) => piece == ""
    :mark(:has_type) => piece == "a"
    :mark(:comma) => piece == ","
    :mark(:semicolon) => piece == " ;"
    :mark(:period) => piece == " ."
    :mark(:close_bracket) => piece == "]"
    :mark(:open_list) => piece == "("
    :mark(:close_list) => piece == ")"
    :mark(:space) | :line(_) | :gap(_) => is_white_space(piece)
  }
}

spec fn is_white_space(text: [u8]) -> Bool {
  text.size > 0 and every c in text { c is ' ' | '\n' }
}

// Whether Turtle's grammar takes the text for this term.
spec fn spells(text: [u8], term: Term, declared: Prefixes, style: Style) -> Bool {
  match term {
    :iri(iri) => declared.spells(text, iri)
    :blank(label) => text is ['_', ':', ..]
      and grammar.is_label(text[2..])
      and label_behind(text[2..]) == label.bytes
    :string(value) => text == as_string(value, style)
    :tagged(value, tag) =>
      text == as_string(value, style) + "@" + tag.bytes and grammar.is_language_tag(tag)
    :typed(value, datatype) => {
      start = as_string(value, style) + "^^"
      (text == value.bytes and grammar.is_bare_literal(value, datatype))
        or (start.is_prefix_of(text) and declared.spells(text[start.size..], datatype))
    }
  }
}

// A string is long just when the style asks for that and its text has a line feed.
spec fn as_string(value: [u8], style: Style) -> [u8] {
  if style.writes_long_strings and value.has('\n') {
    in_long_quotes(value)
  } else {
    in_quotes(value)
  }
}

// Undoes `safe_label`, which could not be done if two labels had one spelling.
pub spec fn label_behind(spelled: [u8]) -> List<u8>? {
  if spelled is ['x', '.', '0', ..] { codec.hex_decoded(spelled[3..]) } else { spelled }
}

pub proof fn labels_stay_apart(one: Str, other: Str) {
  claim (safe_label(one) == safe_label(other)) == (one == other)
}

// The nodes and the tokens are made without the style, so they're the same for both.
pub proof fn long_strings_change_no_declaration(
  nodes: [Node],
  tokens: [Token],
  one: Style,
  other: Style,
) {
  require every node in nodes { can_be_written(node.term) }
  require one.differs_only_in_strings(other)
  claim if prefixes.choose(count_uses(nodes, tokens, one), one) returns declared
      and prefixes.choose(count_uses(nodes, tokens, other), other) returns same {
    identical(declared, same)
  }
}
