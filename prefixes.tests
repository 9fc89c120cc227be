test "the busier namespace gets the plain name, and one that saves nothing takes no name" {
  uses = Map<Text, Size>.of_pairs([
    ("http://a.example/book/", 5),
    ("http://b.example/book/", 9),
    ("http://c.example/book/", 5),
    ("book:", 10),
  ])

  declared = choose(Uses { others: uses }, Style.new())
  expect header.write(declared.base, declared.name_by_namespace) == """
    @prefix book: <http://b.example/book/> .
    @prefix book2: <http://a.example/book/> .
    @prefix book3: <http://c.example/book/> .


    """
}
