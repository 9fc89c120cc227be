// The values that triples are made of, and which of them Turtle can state.

import ./grammar

pub const rdf_type = "http://www.w3.org/1999/02/22-rdf-syntax-ns#type"
pub const rdf_first = "http://www.w3.org/1999/02/22-rdf-syntax-ns#first"
pub const rdf_rest = "http://www.w3.org/1999/02/22-rdf-syntax-ns#rest"
pub const rdf_nil = "http://www.w3.org/1999/02/22-rdf-syntax-ns#nil"
pub const rdf_lang_string = "http://www.w3.org/1999/02/22-rdf-syntax-ns#langString"
pub const xsd = "http://www.w3.org/2001/XMLSchema#"
pub const xsd_string = "http://www.w3.org/2001/XMLSchema#string"

pub type Term =
  // A web identifier, in full, such as "http://example.org/book".
  | iri(Text)
  // An anonymous node. Any text will do as its label, and equal labels mean the same node.
  | blank(Text)
  | string(Text)
  // A string and its language tag, such as "en-GB".
  | tagged(Text, Text)
  // A value's text and the IRI of its datatype.
  | typed(Text, Text)

pub type Problem =
  | literal_subject
  // A reader would resolve this IRI against a base of its own, and so get a different triple.
  | relative_iri(Text)
  // Turtle has no way to write one of this IRI's characters, even with an escape.
  | forbidden_character(Text)
  | bad_language(Text)
  // The datatype rdf:langString is only for tagged strings, and strict readers reject it elsewhere.
  | missing_language

Problem is Shown {
  fn text(self) -> Text {
    match self {
      :literal_subject => "a subject has to be an IRI or an anonymous node"
      :relative_iri(iri) => "the IRI <{iri}> doesn't begin with a scheme, such as https:"
      :forbidden_character(iri) => "the IRI <{iri}> has a character that must be percent-encoded"
      :bad_language(tag) => "\"{tag}\" isn't a language tag, such as en or en-GB"
      :missing_language => "a literal of type rdf:langString needs a language tag"
    }
  }
}

const scheme_characters =
  ascii_set_where(c => c.is_letter() or c.is_digit() or c is '+' | '-' | '.')

const forbidden_in_iri = ascii_set_where(c => c <= ' ' or "<>\"\{}|^`\\".has(c))

// RDF defines a plain string as a literal of type xsd:string, so the two have to count as one.
pub fn canonical(take term: Term) -> Term {
  claim match old term {
    :typed(text, "http://www.w3.org/2001/XMLSchema#string") =>
      result is :string(kept) and kept == text
    else => result == old term
  }

  if term is :typed(text, datatype) and datatype == xsd_string { :string(text) } else { term }
}

pub fn Term.is_literal(self) -> Bool { self is :string(_) | :tagged(_, _) | :typed(_, _) }

pub fn Term.is_iri(self, iri: Str) -> Bool { self is :iri(own) and own == iri }

// Says why Turtle can't state this triple, or returns none if it can.
pub fn triple_problem(subject: Term, predicate: Str, object: Term) -> Problem? {
  // No IRI or tag that's accepted can end its token early, and so begin a statement of its own.
  claim if result is none {
    is_contained(subject) and fits_in_brackets(predicate) and is_contained(object)
  }

  // Nothing is refused that Turtle can state.
  claim (result is none)
    == (subject is :iri(_) | :blank(_)
      and can_be_written(subject)
      and is_writable_iri(predicate)
      and can_be_written(object))

  if subject.is_literal() { return :literal_subject }
  term_problem(subject) else iri_problem(predicate) else term_problem(object)
}

fn term_problem(term: Term) -> Problem? {
  match term {
    :iri(iri) => iri_problem(iri)
    :blank(_) | :string(_) => none
    :tagged(_, tag) => if is_language_tag(tag) { none } else { :bad_language(tag) }
    :typed(_, datatype) if datatype == rdf_lang_string => :missing_language
    :typed(_, datatype) => iri_problem(datatype)
  }
}

pub fn iri_problem(iri: Str) -> Problem? {
  if iri.bytes.any(c => forbidden_in_iri.has(c)) { return :forbidden_character(iri) }
  if has_scheme(iri) { none } else { :relative_iri(iri) }
}

fn has_scheme(iri: [u8]) -> Bool {
  claim result == grammar.is_absolute(iri)

  iri.first() is some(first)
    and first.is_letter()
    and iri.get(iri.skip(0, scheme_characters)) == ':'
}

// Turtle's LANGTAG is letters, and then any number of parts such as "-GB" or "-1996". "@base" and
// "@prefix" fit that too, but a reader may take them for directives, and reject the whole document.
fn is_language_tag(tag: [u8]) -> Bool {
  claim result == grammar.is_language_tag(tag)

  proof parts_are_not_empty(tag)
  tag.all(c => c.is_letter() or c.is_digit() or c == '-')
    and tag.cut('-').0.all(c => c.is_letter())
    and tag.split('-').all(part => not part.is_empty())
    and tag != "base"
    and tag != "prefix"
}

pub spec fn is_canonical(term: Term) -> Bool {
  term is not :typed(_, "http://www.w3.org/2001/XMLSchema#string")
}

pub spec fn can_be_written(term: Term) -> Bool {
  match term {
    :iri(iri) => is_writable_iri(iri)
    :typed(_, datatype) => is_writable_iri(datatype)
      and datatype != "http://www.w3.org/1999/02/22-rdf-syntax-ns#langString"
    :tagged(_, tag) => grammar.is_language_tag(tag)
    :blank(_) | :string(_) => true
  }
}

pub spec fn is_writable_iri(iri: [u8]) -> Bool {
  fits_in_brackets(iri) and grammar.is_absolute(iri)
}

pub spec fn is_contained(term: Term) -> Bool {
  match term {
    :iri(iri) | :typed(_, iri) => fits_in_brackets(iri)
    :tagged(_, tag) => every c in tag.bytes { c is 'a'..='z' | 'A'..='Z' | '0'..='9' | '-' }
    :blank(_) | :string(_) => true
  }
}

// Turtle's IRIREF, without escapes.
pub spec fn fits_in_brackets(iri: [u8]) -> Bool {
  every c in iri {
    c is not 0..=0x20 | '<' | '>' | '"' | '{' | '}' | '|' | '^' | '`' | '\\'
  }
}

proof fn parts_are_not_empty(tag: [u8]) {
  decreases tag.size
  claim (every part in tag.parts('-') { part.size > 0 }) == has_hyphens_apart(tag)

  if tag.find('-') is some(at) { parts_are_not_empty(tag[at + 1..]) }
}

spec fn has_hyphens_apart(tag: [u8]) -> Bool {
  tag.size > 0 and every at, c in tag { c != '-' or (0 < at < tag.size - 1 and tag[at + 1] != '-') }
}
