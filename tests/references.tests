// Resolves a relative reference for the tests' reader, by the steps of RFC 3986, section 5.2.

const scheme_ends = ascii_set(":/?#")
const path_ends = ascii_set("?#")

// Each part keeps its punctuation, and is empty if it's absent.
data Parts { scheme: Str, authority: Str, path: Str, query: Str, fragment: Str }

pub fn has_scheme(iri: Str) -> Bool { iri.find_in(scheme_ends) is some(at) and iri[at] == ':' }

fn parts_of(iri: Str) -> Parts {
  scheme_end = if has_scheme(iri) { iri.find_or_end(':') + 1 } else { 0 }
  path_end = iri.find_in(path_ends) else iri.size
  query_end = iri.find_or_end('#')
  middle = iri[scheme_end..path_end]
  path_start = if middle.starts_with("//") { 2 + middle[2..].find_or_end('/') } else { 0 }
  Parts {
    scheme: iri[..scheme_end],
    authority: middle[..path_start],
    path: middle[path_start..],
    query: iri[path_end..query_end],
    fragment: iri[query_end..],
  }
}

// The reference has no scheme.
pub fn resolve(base_iri: Str, reference: Str) -> Text {
  (base, own) = (parts_of(base_iri), parts_of(reference))
  end = own.query + own.fragment
  if own.authority != "" {
    return base.scheme + own.authority + without_dots(own.path) + end
  }

  start = base.scheme + base.authority
  if own.path == "" {
    return start + base.path + (if own.query == "" { base.query } else { "" }) + end
  }

  if own.path.starts_with("/") { return start + without_dots(own.path) + end }
  start + without_dots("{base.path.cut_last('/').0}/{own.path}") + end
}

// The path is empty or begins with a slash.
fn without_dots(path: Str) -> Text {
  var input: Text = path, output = ""
  while not input.is_empty() {
    size = 1 + input[1..].find_or_end('/')
    segment: Text = input[..size]
    input = input[size..]
    if segment == "/.." { output.truncate(output.find_last('/') else 0) }
    if segment != "/." and segment != "/.." {
      output.add(segment)
    } else if input.is_empty() {
      input = "/"
    }
  }

  output
}

// These are from section 5.4.
fn rfc_example(reference: Str) -> Text { resolve("http://a/b/c/d;p?q", reference) }

test rfc_example {
  "g"          => "http://a/b/c/g"
  "/g"         => "http://a/g"
  "//g"        => "http://g"
  "?y"         => "http://a/b/c/d;p?y"
  "#s"         => "http://a/b/c/d;p?q#s"
  ""           => "http://a/b/c/d;p?q"
  "."          => "http://a/b/c/"
  "../.."      => "http://a/"
  "../../../g" => "http://a/g"
  "..g"        => "http://a/b/c/..g"
  "./g/."      => "http://a/b/c/g/"
  "g/../h"     => "http://a/b/c/h"
  "g?y/../x"   => "http://a/b/c/g?y/../x"
  "g#s/./x"    => "http://a/b/c/g#s/./x"
}
