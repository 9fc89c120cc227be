test stem_for {
  "http://xmlns.com/foaf/0.1/"          => "foaf"
  "https://www.example.org/"            => "example"
  "https://example.org/ns#"             => "example"
  "https://example.org/data/People/v2/" => "people"
  "https://example.org/bibliographies/" => "bibliograp"
  "https://example.org#"                => "example"
  "urn:isbn:"                           => "isbn"
  "http://127.0.0.1/本/"                => "ns"
  "https://example.org/rdf/"            => "myrdf"
  "https://example.org/base/"           => "mybase"
}
