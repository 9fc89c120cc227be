// Turns an outline into text, by filling lines with its tokens.

import ./grouping { Node }
import ./header
import ./outline { Token }
import ./prefixes { Prefixes }
import ./spelling
import ./styles { Style }
import ./terms { can_be_written }

const line_width = 100
const indentation = "  "

pub fn write(nodes: [Node], tokens: [Token], style: Style) -> Text {
  proved require every node in nodes { can_be_written(node.term) }
  claim is_text_of(result, nodes, tokens, style)

  (declared, spellings) = spelling.of_nodes(nodes, tokens, style)
  widths = spellings.map(spelled => measure(spelled))
  var text = header.write(declared.base, declared.name_by_namespace), column = 0
  spec declarations = text.bytes
  spec var pieces: List<List<u8>> = []
  for index, token in tokens {
    invariant pieces.size == index, text.bytes == declarations + pieces.flat_map(piece => piece)

    // Each token so far has been written as it should be.
    invariant every i, piece in pieces { is_piece_for(piece, tokens[i], spellings) }

    spec before = text.bytes
    match token {
      :gap(_)
          if column + 1 + unbroken_width(tokens[index + 1..], spellings, widths) <= line_width => {
        text.push(' ')
        column += 1
      }
      :line(indent) | :gap(indent) => {
        text.push('\n')
        for _ in 0..indent {
          invariant before.is_prefix_of(text.bytes), is_white_space(text.bytes[before.size..])

          text.add(indentation)
        }

        column = indent * indentation.size
      }
      else => {
        (written, width) = piece_for(token, spellings, widths)
        text.add(written)
        column = width.last_line else (column + width.first_line)
      }
    }

    spec pieces = pieces + [text.bytes[before.size..]]
  }

  prove is_made_of(text, Parts { declared, spellings, declarations, pieces }, nodes, tokens, style)
  text
}

// How many characters a token takes. Only a long string has a last line after its first.
data Width { first_line: Size, last_line: Size? = none }

fn measure(spelled: Str) -> Width {
  (first, rest) = spelled.cut('\n')
  if rest is none { return Width { first_line: spelled.char_count() } }
  Width { first_line: first.char_count(), last_line: spelled.cut_last('\n').1?.char_count() }
}

inline fn piece_for(token: Token, spellings: [Text], widths: [Width]) -> (Str, Width) {
  punctuation: Str = match token {
    :term(position) => return (spellings[position], widths[position])
    :mark(mark) => mark.text
    :open_bracket(_) => "["
    :cell(_) | :line(_) | :gap(_) => ""
  }

  (punctuation, Width { first_line: punctuation.size })
}

// Returns the number of characters up to the next place where a line can end, or a long string
// ends one.
fn unbroken_width(tokens: [Token], spellings: [Text], widths: [Width]) -> Int {
  var total = 0
  for token in tokens {
    if token is :line(_) | :gap(_) { break }
    width = piece_for(token, spellings, widths).1
    total += width.first_line
    if width.last_line is not none { break }
  }

  total
}

pub spec data Parts {
  declared: Prefixes,
  // A node is spelled the same way each time, since a reader takes two labels for two nodes.
  spellings: List<Text>,
  declarations: List<u8>,
  pieces: List<List<u8>>,
}

// The text is some declarations, and then a piece for each token, and nothing else.
pub spec fn is_text_of(text: [u8], nodes: [Node], tokens: [Token], style: Style) -> Bool {
  any parts: Parts { is_made_of(text, parts, nodes, tokens, style) }
}

spec fn is_made_of(text: [u8], parts: Parts, nodes: [Node], tokens: [Token], style: Style) -> Bool {
  text == parts.declarations + parts.pieces.flat_map(piece => piece)
    and header.declares(parts.declarations, parts.declared.base, parts.declared.name_by_namespace)
    and spelling.are_spelled(nodes, parts.spellings, parts.declared, style)
    and parts.pieces.size == tokens.size
    and every index, piece in parts.pieces { is_piece_for(piece, tokens[index], parts.spellings) }
}

spec fn is_piece_for(piece: [u8], token: Token, spellings: [Text]) -> Bool {
  match token {
    :term(position) => position < spellings.size and piece == spellings[position].bytes
    :open_bracket(_) => piece == "["
    :cell(_) => piece == ""
    :mark(:has_type) => piece == "a"
    :mark(:comma) => piece == ","
    :mark(:semicolon) => piece == " ;"
    :mark(:period) => piece == " ."
    :mark(:close_bracket) => piece == "]"
    :mark(:open_list) => piece == "("
    :mark(:close_list) => piece == ")"
    :mark(:space) | :line(_) | :gap(_) => is_white_space(piece)
  }
}

spec fn is_white_space(text: [u8]) -> Bool {
  text.size > 0 and every c in text { c is ' ' | '\n' }
}
