// Writes terms that look like keywords or like each other, and reads them back.

import turtle { Term }
import ./checks { expect_round_trip }
import ./graphs { graph_of }
import ./reader { xsd }
import ./vocabulary { Property, fact }

test "no term is taken for a keyword, whichever of its parts looks like one" {
  stem = each(reader.keywords).trim_prefix("@")
  word = each(stem.lower_ascii(), stem.upper_ascii()) + each("", "s", "-x")
  term: Term = each(
    :iri("http://example.org/things/{word}"),
    :iri("http://example.org/things/{word}/item"),
    :blank(word),
    :string(word),
    :tagged("x", word),
    :typed(word, "{xsd}boolean"),
    :typed("x", "http://example.org/things/{word}/{word}"),
  )

  triples = Property.all.map(property => fact(:web, property, term))
  _ = graph_of(triples) catch _ {
    // A tag has just one spelling, so it's the only part that the writer can't put another way.
    expect term is :tagged(_, _) and reader.keywords.has("@{word}")
    return
  }

  expect_round_trip(triples)
}

// If the sort took two terms for equal, they would come out in the order that they were added.
test "terms that only look alike are written in one order" {
  texts = ["a:a", "a:A", "a:ab"]
  terms = texts.flat_map(text => [
    Term.iri(text),
    :blank(text),
    :string(text),
    :tagged(text, "en"),
    :tagged(text, "EN"),
    :typed(text, "a:a"),
    :typed(text, "a:A"),
  ])

  for one in terms {
    for other in terms {
      expect_round_trip([one, other].flat_map(term => [
        fact(:web, :other, term),
        fact(:web, :kind, term),
      ]))
    }
  }
}
