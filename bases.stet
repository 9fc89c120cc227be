// Which IRIs can be a document's base, and which can be written relative to one.

import ./resolving
import ./terms

const path_ends = ascii_set("?#")

pub fn is_base(iri: Str) -> Bool {
  claim result == can_be_base(iri)

  if terms.iri_problem(iri) is not none or iri.has('?') or iri.has('#') { return false }
  after_scheme = iri.cut(':').1 else return false
  after_slashes = after_scheme.strip_prefix("//") else return false
  after_slashes.cut('/').1 is some(path) and not has_dot_segment(path)
}

// Returns what follows the base in the IRI, if a reader would resolve that to the IRI again.
pub fn reference(base: Str, iri: Str) -> Str? {
  proved require resolving.is_plain_base(base)
  claim if result is some(rest) { base.bytes + rest.bytes == iri.bytes }
  claim (result is not none)
    == (iri.strip_prefix(base) is some(rest) and resolving.resolves_to(base, rest, iri))

  rest = try iri.strip_prefix(base)
  proof resolving.when_resolving_appends(base, rest)
  path = rest.cut_in(path_ends).0
  if path.is_empty() { return rest }

  // A path takes the place of the base's last segment, or of all of them if it starts with a slash.
  if not base.ends_with("/") or path.starts_with("/") { return none }
  has_scheme = path.cut('/').0.has(':')
  if has_scheme or has_dot_segment(path) { none } else { rest }
}

fn has_dot_segment(path: [u8]) -> Bool {
  claim result == resolving.has_dot_segment(path)

  path.split('/').any(segment => segment == "." or segment == "..")
}

pub spec fn can_be_base(iri: [u8]) -> Bool {
  terms.is_writable_iri(iri) and resolving.is_plain_base(iri)
}
