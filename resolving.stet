// How a reader resolves a relative reference, from section 5.2 of RFC 3986. Only claims use this,
// and it shares nothing with the code that it judges.

// A scheme, "://", an authority and a path without dot segments, and no query or fragment.
pub spec fn is_plain_base(iri: [u8]) -> Bool {
  iri[scheme_end(iri)..] is [':', '/', '/', ..]
    and path_start(iri) < iri.size
    and path_end(iri) == iri.size
    and not has_dot_segment(iri[path_start(iri) + 1..])
}

// Whether a reader takes the reference for a relative one, and gets this IRI from a plain base.
pub spec fn resolves_to(base: [u8], reference: [u8], iri: [u8]) -> Bool {
  opaque

  not has_early_colon(reference) and resolved(base, reference) == iri
}

spec fn has_early_colon(reference: [u8]) -> Bool {
  any at, c in reference {
    c == ':' and every earlier in reference[..at] { earlier is not '/' | '?' | '#' }
  }
}

// Sections 5.2.2 and 5.2.3.
spec fn resolved(base: [u8], reference: [u8]) -> [u8] {
  path = reference[..path_end(reference)]
  origin = base[..path_start(base)]
  start = if path.size == 0 {
    base
  } else if path is ['/', '/', ..] {
    own_start = 2 + path[2..].find_or_end('/')
    base[..scheme_end(base)] + ":" + path[..own_start] + without_dots([], path[own_start..])
  } else if path[0] == '/' {
    origin + without_dots([], path)
  } else {
    origin + without_dots([], parent(base[origin.size..]) + "/" + path)
  }

  start + reference[path.size..]
}

// Section 5.2.4, for an input that's empty or begins with a slash.
spec fn without_dots(output: [u8], input: [u8]) -> [u8] {
  decreases input.size
  claim if input.size > 0 and has_dot_segment(input[1..]) {
    result.size < output.size + input.size
  } else {
    result == output + input
  }

  if input.size == 0 { return output }
  end = 1 + input[1..].find_or_end('/')
  segment = input[1..end]
  if not is_dots(segment) { return without_dots(output + input[..end], input[end..]) }

  kept = if segment == ".." { parent(output) } else { output }
  if end == input.size { kept + "/" } else { without_dots(kept, input[end..]) }
}

// The path without its last segment, or the slash before that.
spec fn parent(path: [u8]) -> [u8] { path[..path.find_last_where(c => c == '/') else 0] }

pub spec fn has_dot_segment(path: [u8]) -> Bool {
  decreases path.size
  claim result == any segment in path.parts('/') { is_dots(segment) }

  end = path.find_or_end('/')
  is_dots(path[..end]) or (end < path.size and has_dot_segment(path[end + 1..]))
}

spec fn is_dots(segment: [u8]) -> Bool { segment == "." or segment == ".." }

spec fn scheme_end(iri: [u8]) -> Int { iri.find_or_end(':') }

spec fn path_start(iri: [u8]) -> Int {
  authority = min(scheme_end(iri) + "://".size, iri.size)
  authority + iri[authority..].find_or_end('/')
}

spec fn path_end(iri: [u8]) -> Int { iri.find_where(c => c is '?' | '#') else iri.size }

// Says just when resolving a reference comes to the same as putting it after the base.
pub proof fn when_resolving_appends(base: [u8], reference: [u8]) {
  require is_plain_base(base)

  spec path = reference[..path_end(reference)]
  claim resolves_to(base, reference, base + reference)
    == (path.size == 0
      or (base.last() == '/'
        and path[0] != '/'
        and not has_early_colon(reference)
        and not has_dot_segment(path)))

  // Any other path replaces some of the base's, and so gives too short a result.
  if path.size > 0 and path[0] != '/' and base.last() == '/' {
    segments_are_joined(base[path_start(base) + 1..], path)
  }
}

proof fn segments_are_joined(folder: [u8], path: [u8]) {
  decreases folder.size
  require folder.size == 0 or folder.last() == '/', not has_dot_segment(folder)
  claim has_dot_segment(folder + path) == has_dot_segment(path)

  if folder.find('/') is some(end) { segments_are_joined(folder[end + 1..], path) }
}
