// Spells each kind of term.

import ./grammar
import ./labels { label_behind, safe_label }
import ./literals { as_string, quoted }
import ./prefixes { Prefixes }
import ./styles { Style }
import ./terms { Term, can_be_written }

pub fn of_term(term: Term, declared: Prefixes, style: Style) -> Text {
  claim if can_be_written(term) { spells(result, term, declared, style) }

  allows_long = style.writes_long_strings
  match term {
    :iri(iri) => declared.spelling(iri)
    :blank(label) => "_:{safe_label(label)}"
    :string(text) => quoted(text, allows_long)
    :tagged(text, language) => "{quoted(text, allows_long)}@{language}"
    :typed(text, datatype) if literals.can_be_bare(text, datatype) => text
    :typed(text, datatype) => "{quoted(text, allows_long)}^^{declared.spelling(datatype)}"
  }
}

// Whether Turtle's grammar takes the text for this term.
pub spec fn spells(text: [u8], term: Term, declared: Prefixes, style: Style) -> Bool {
  allows_long = style.writes_long_strings
  match term {
    :iri(iri) => declared.spells(text, iri)
    :blank(label) => text is ['_', ':', ..]
      and grammar.is_label(text[2..])
      and label_behind(text[2..]) == label.bytes
    :string(value) => text == as_string(value, allows_long)
    :tagged(value, tag) =>
      text == as_string(value, allows_long) + "@" + tag.bytes and grammar.is_language_tag(tag)
    :typed(value, datatype) => {
      start = as_string(value, allows_long) + "^^"
      (text == value.bytes and grammar.is_bare_literal(value, datatype))
        or (start.is_prefix_of(text) and declared.spells(text[start.size..], datatype))
    }
  }
}
