// How a reader resolves a relative reference, from section 5.2 of RFC 3986. Only claims use this,
// and it shares nothing with the code that it judges.

// A scheme, "://", an authority and a path without dot segments, and no query or fragment.
pub spec fn is_plain_base(iri: [u8]) -> Bool {
  iri[scheme_end(iri)..] is [':', '/', '/', ..]
    and path_start(iri) < iri.size
    and path_end(iri) == iri.size
    and not has_dot_segment(iri[path_start(iri) + 1..])
}

pub spec fn has_dot_segment(path: [u8]) -> Bool {
  decreases path.size
  claim result == any segment in path.parts('/') { is_dots(segment) }

  end = path.find_or_end('/')
  is_dots(path[..end]) or (end < path.size and has_dot_segment(path[end + 1..]))
}

spec fn is_dots(segment: [u8]) -> Bool { segment == "." or segment == ".." }

spec fn scheme_end(iri: [u8]) -> Int { iri.find_or_end(':') }

spec fn path_start(iri: [u8]) -> Int {
  authority = min(scheme_end(iri) + "://".size, iri.size)
  authority + iri[authority..].find_or_end('/')
}

spec fn path_end(iri: [u8]) -> Int { iri.find_where(c => c is '?' | '#') else iri.size }
