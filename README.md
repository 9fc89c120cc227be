# turtle
A Stet package that writes RDF triples as readable [Turtle](https://www.w3.org/TR/turtle/). Add triples in any order. It groups them by subject, invents prefixes that save space, nests anonymous nodes and folds chains of list cells into parentheses.

## Using it
Add this folder to your project with `stet add DIR linked/turtle`, and then:

```stet
import linked/turtle { Graph, Term }

const foaf = "http://xmlns.com/foaf/0.1/"

fn main() {
  var graph = Graph.new()
  ann: Term = :iri("https://example.org/ann")
  graph.add(:blank("friend"), foaf + "name", :string("Bo"))
  graph.add(ann, foaf + "knows", :blank("friend"))
  graph.add(ann, foaf + "name", :tagged("Ann", "en"))
  graph.add(ann, foaf + "age", :typed("41", "http://www.w3.org/2001/XMLSchema#integer"))
  Console.print(graph.to_turtle())
}
```
```turtle
@prefix foaf: <http://xmlns.com/foaf/0.1/> .

<https://example.org/ann> foaf:age 41 ;
  foaf:knows [ foaf:name "Bo" ] ;
  foaf:name "Ann"@en .
```
demo/main.stet is a longer example, with a list.

| Term | What it is |
|-|-|
| `:iri(text)` | A web identifier, in full |
| `:blank(label)` | An anonymous node. Any text will do as a label, and equal labels mean the same node |
| `:string(text)` | A plain string, which is the same term as one typed `xsd:string` |
| `:tagged(text, language)` | A string with a language tag, such as `en-GB` |
| `:typed(text, datatype)` | A literal with its datatype's IRI |

| Call | What it does |
|-|-|
| `Graph.new()` | Makes an empty graph |
| `add(subject, predicate, object)` | Adds a triple, unless it's there already. The predicate is an IRI's text |
| `has(subject, predicate, object)` | Says whether a triple is there |
| `size()` | Returns the number of distinct triples |
| `to_turtle(depth_limit = 32)` | Returns the document. A node that would be inside more than `depth_limit` (0 to 256) brackets or lists gets a label and a statement of its own, so that readers can cope with a long chain. A list counts as one level, however long it is |

`add` fails with a `Problem` for a literal as a subject, a relative IRI, an IRI with a space, a control character below U+0020 or one of ``<>"{}|^`\``, a malformed language tag, or `rdf:langString` without a tag.

A million triples take about a second to add and write, and about 600 MB at most.

## What's proved
- A successful `add` gives the graph that triple and no other, and loses none. A refused one changes nothing.
- An IRI or a language tag that `add` accepts has no character that could end it early.
- Quoting is exact: by Turtle's grammar, a quoted string reads back as its text and ends where it should, whatever it holds.
- A node is chosen for nesting only if it's anonymous and exactly one triple refers to it, and no node is ever inside itself.
- A chain is chosen as a list only if each cell is such a node, has one `rdf:first` and one `rdf:rest` and no other facts, and the chain ends in `rdf:nil`.

The last two are about the layout that's planned for the grouped triples. Grouping them, and turning that layout into text, are only tested.

## What's only tested
- The document states exactly the distinct triples, and is the same in whatever order they were added. The tests write generated graphs and read them back with a separate reader that follows the W3C grammar. No other project's parser has read the output yet.
- Every prefix makes the document shorter, and names, labels and numbers are spelled as Turtle requires.
- Nodes do nest, and chains do fold, where the rules and the depth limit allow.
- `add` refuses just the triples that are listed above.
- Graphs of a million triples, including one long chain, cycle or list, are written without a panic (test/large.stet). Indexes are checked at run time.
