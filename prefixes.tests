test stem_for {
  "http://xmlns.com/foaf/0.1/"          => "foaf"
  "https://www.example.org/"            => "example"
  "https://example.org/ns#"             => "example"
  "https://example.org/data/People/v2/" => "people"
  "https://example.org/bibliographies/" => "bibliograp"
  "https://example.org#"                => "example"
  "urn:isbn:"                           => "isbn"
  "http://127.0.0.1/本/"                => "ns"
  "https://example.org/rdf/"            => "myrdf"
  "https://example.org/base/"           => "mybase"
}

test "the busier namespace gets the plain name, and one that saves nothing takes no name" {
  uses = Map<Text, Size>.of_pairs([
    ("http://a.example/book/", 5),
    ("http://b.example/book/", 9),
    ("http://c.example/book/", 5),
    ("book:", 10),
  ])

  prefixes = choose(Uses { others: uses }, Style.new())
  expect prefixes.header() == """
    @prefix book: <http://b.example/book/> .
    @prefix book2: <http://a.example/book/> .
    @prefix book3: <http://c.example/book/> .


    """
}
