// Describes a book, and prints the description as Turtle.

import turtle { Graph, Term }

const rdf = "http://www.w3.org/1999/02/22-rdf-syntax-ns#"
const xsd = "http://www.w3.org/2001/XMLSchema#"
const catalog = "https://library.example/catalog/"
const schema = "https://schema.org/"

fn main() {
  var graph = Graph.new()
  book: Term = :iri(catalog + "good-omens")
  graph.add(book, schema + "name", :tagged("Good Omens", "en"))
  graph.add(book, schema + "numberOfPages", :typed("288", xsd + "integer"))
  graph.add(book, schema + "datePublished", :typed("1990-05-10", xsd + "date"))
  graph.add(book, rdf + "type", :iri(schema + "Book"))

  // Only the book refers to its publisher, so the publisher will be nested in it.
  graph.add(:blank("publisher"), schema + "name", :string("Gollancz"))
  graph.add(book, schema + "publisher", :blank("publisher"))

  // The authors are in order, so they're a chain of cells that ends in rdf:nil.
  graph.add(book, schema + "author", :blank("cell 1"))
  graph.add(:blank("cell 1"), rdf + "first", :iri(catalog + "terry-pratchett"))
  graph.add(:blank("cell 1"), rdf + "rest", :blank("cell 2"))
  graph.add(:blank("cell 2"), rdf + "first", :iri(catalog + "neil-gaiman"))
  graph.add(:blank("cell 2"), rdf + "rest", :iri(rdf + "nil"))

  Console.print(graph.to_turtle().trim_end())
}
