// Turtle's grammar for the two parts of a prefixed name.

import ./grammar
import ./terms { is_writable_iri }

// These are legal as prefixes, but a simple reader would take them for the keyword.
const keywords: List<Text> = ["base", "false", "graph", "prefix", "true"]

pub fn is_keyword(name: Str) -> Bool { keywords.any(word => word.equals_no_case_ascii(name)) }

// PN_PREFIX, or nothing.
pub fn is_prefix_name(name: Str) -> Bool {
  claim result == grammar.is_prefix_name(name)

  if name.ends_with(".") { return false }

  var rest = name, is_first = true
  while rest.next_char() is some(c) {
    invariant grammar.has_prefix_characters(name, true)
      == grammar.has_prefix_characters(rest, is_first)

    if is_first and c is '0'..='9' | '_' { return false }
    if not may_start(c) and (is_first or not may_only_follow(c)) { return false }
    is_first = false
  }

  true
}

// Splits an IRI into a namespace and a local name, or returns none if it's best written in full.
// Turtle can escape more in a local name, but `ex:a\(b\)` is harder to read than the IRI.
pub fn split(iri: Str) -> (Str, Str)? {
  claim if result is some((namespace, local)) {
    namespace.bytes + local.bytes == iri.bytes and grammar.is_local_name(local)
  }

  claim if result is some((namespace, _)) and is_writable_iri(iri) { is_writable_iri(namespace) }

  last = try iri.bytes.find_last_where(c => c is '#' | '/' | ':')
  (namespace, local) = (iri[..last + 1], iri[last + 1..])

  // A host's name or port isn't a local name.
  ends_in_host =
    namespace.cut_text("://").1 is some(rest) and not rest.has('/') and not rest.has('#')
  if ends_in_host or not is_local_name(local) { none } else { (namespace, local) }
}

// No local name of this IRI can start before this offset.
pub fn earliest_local_start(iri: Str) -> Size {
  claim result <= iri.size, every at in 0..result { not grammar.is_local_name(iri.bytes[at..]) }

  if iri.ends_with(".") { return iri.size }

  var before = iri, start = iri.size
  while before.next_back() is some(c) and fits_in_local_name(c, iri[start..], false) {
    invariant start <= iri.size, before.bytes == iri.bytes[..start]

    start = before.size
  }

  prove every at in 0..before.size { not grammar.has_local_characters(iri.bytes[at..], true) } by {
    ends_are_legal(iri.bytes[at..], true, before.size - at)
  }

  start
}

// PN_LOCAL, apart from its backslashes.
pub fn is_local_name(local: Str) -> Bool {
  claim result == grammar.is_local_name(local)

  if local.is_empty() or local.ends_with(".") { return false }

  var rest = local, is_first = true
  while rest.next_char() is some(c) {
    invariant grammar.has_local_characters(local, true)
      == grammar.has_local_characters(rest, is_first)

    if not fits_in_local_name(c, rest, is_first) { return false }
    is_first = false
  }

  true
}

fn fits_in_local_name(c: Char, after: Str, is_first: Bool) -> Bool {
  if c == '%' {
    after.size >= 2 and after.bytes[..2].all(digit => digit.to_digit(16) is not none)
  } else {
    c == ':' or may_start(c) or (not is_first and may_only_follow(c))
  }
}

table may_start(c: Char) -> Bool {
  'a'..='z' or 'A'..='Z' or '0'..='9' or '_' => true
  '\u{c0}'..='\u{d6}' or '\u{d8}'..='\u{f6}' or '\u{f8}'..='\u{2ff}' => true
  '\u{370}'..='\u{37d}' or '\u{37f}'..='\u{1fff}' => true
  '\u{200c}'..='\u{200d}' or '\u{2070}'..='\u{218f}' => true
  '\u{2c00}'..='\u{2fef}' or '\u{3001}'..='\u{d7ff}' => true
  '\u{f900}'..='\u{fdcf}' or '\u{fdf0}'..='\u{fffd}' => true
  '\u{10000}'..='\u{effff}'                  => true
  else                                       => false
}

fn may_only_follow(c: Char) -> Bool {
  c is '-' | '.' | '\u{b7}' | '\u{300}'..='\u{36f}' | '\u{203f}'..='\u{2040}'
}

// Any end of a local name has only legal characters, so one bad character rules out earlier starts.
proof fn ends_are_legal(text: [u8], is_at_start: Bool, cut: Int) {
  decreases cut
  require 0 <= cut < text.size, text.is_boundary(cut)
  claim if grammar.has_local_characters(text, is_at_start) {
    grammar.has_local_characters(text[cut..], false)
  }

  if cut > 0 and utf8_whole(text, 0) {
    ends_are_legal(text[utf8_width(text[0])..], false, cut - utf8_width(text[0]))
  }
}
