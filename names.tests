fn local_name(iri: Str) -> Str { split(iri).map(((_, local)) => local) else "(in full)" }

test local_name {
  "http://example.org/a/b"     => "b"
  "http://example.org/a#b-1.x" => "b-1.x"
  "http://example.org#b"       => "b"
  "http://example.org/café%20" => "café%20"
  "urn:isbn:0451450523"        => "0451450523"
  "http://example.org"         => "(in full)"
  "http://example.org:8080"    => "(in full)"
  "http://example.org/a/"      => "(in full)"
  "http://example.org/a."      => "(in full)"
  "http://example.org/-a"      => "(in full)"
  "http://example.org/a(b)"    => "(in full)"
  "http://example.org/100%"    => "(in full)"
  "http://example.org/%2g"     => "(in full)"
  "http://example.org/2×3"     => "(in full)"
  "mailto:ann@example.org"     => "(in full)"
}
