# turtle
A Stet package that writes RDF triples as readable [Turtle](https://www.w3.org/TR/turtle/). Add triples in any order. It groups them by subject, invents prefixes that save space, nests anonymous nodes and folds chains of list cells into parentheses.

## Using it
Add this folder to your project with `stet add DIR linked/turtle`, and then:

```stet
import linked/turtle { Graph, Term }

const foaf = "http://xmlns.com/foaf/0.1/"

fn main() {
  var graph = Graph.new()
  ann: Term = :iri("https://example.org/ann")
  graph.add(:blank("friend"), foaf + "name", :string("Bo"))
  graph.add(ann, foaf + "knows", :blank("friend"))
  graph.add(ann, foaf + "name", :tagged("Ann", "en"))
  graph.add(ann, foaf + "age", :typed("41", "http://www.w3.org/2001/XMLSchema#integer"))
  Console.print(graph.to_turtle())
}
```
```turtle
@prefix foaf: <http://xmlns.com/foaf/0.1/> .

<https://example.org/ann> foaf:age 41 ;
  foaf:knows [ foaf:name "Bo" ] ;
  foaf:name "Ann"@en .
```
demo/main.stet is a longer example, with a list.

| Term | What it is |
|-|-|
| `:iri(text)` | A web identifier, in full |
| `:blank(label)` | An anonymous node. Any text will do as a label, and equal labels mean the same node |
| `:string(text)` | A plain string, which is the same term as one typed `xsd:string` |
| `:tagged(text, language)` | A string with a language tag, such as `en-GB` |
| `:typed(text, datatype)` | A literal with its datatype's IRI |

| Call | What it does |
|-|-|
| `Graph.new()` | Makes an empty graph |
| `add(subject, predicate, object)` | Adds a triple, unless it's there already. The predicate is an IRI's text |
| `has(subject, predicate, object)` | Says whether a triple is there |
| `size()` | Returns the number of distinct triples |
| `to_turtle(depth_limit = 32)` | Returns the document. A node that would be inside more than `depth_limit` (0 to 256) brackets or lists gets a label and a statement of its own, so that readers can cope with a long chain. A list counts as one level, however long it is |

`add` fails with a `Problem` for a literal as a subject, a relative IRI, an IRI with a space, a control character below U+0020 or one of ``<>"{}|^`\``, a malformed language tag, the tags `base` and `prefix` (which a reader may take for directives), or `rdf:langString` without a tag.

Time and memory grow with the number of distinct terms and their length. A million triples with about a million short terms take about a second to add and write, and 550 MB. With three new IRIs in every triple, they take about 6 seconds and 1.5 GB.

## What's proved
These hold for every graph and depth limit, whenever the call returns.

**Adding**
- A successful `add` gives the graph that triple and no other, and loses none. A refused one changes nothing.
- `add` refuses just the triples that are listed above.

**The document** (the claim on `to_turtle`)
- The text is its prefix declarations, then the spellings of a list of tokens, and nothing else. Each term is followed by white space or a comma.
- By Turtle's grammar, those tokens state each of the graph's triples once, and no other. No subject has two statements, and a node that's written without a label is anonymous and is written in only one place.
- Each IRI, prefixed name, label, language tag and bare number or Boolean is one that the grammar allows, and stands for its term. A quoted string reads back as its text and ends where it should, whatever it holds.
- A node is spelled the same way wherever it stands. Two labels never get one spelling, and two namespaces never get one prefix.
- Two graphs with the same triples give the same text, in whatever order those were added.

**Nesting and lists**
- A node is nested only if it's anonymous and exactly one triple refers to it, and no node is ever inside itself.
- A node is written as a cell of a list if, and only if, it starts a chain that ends in `rdf:nil`, in which each cell is nested and has one `rdf:first`, one `rdf:rest` and no other facts.
- No nested node is inside more than `depth_limit` brackets or lists, counting its own.

**Prefixes**
- Given how often each namespace is used, every prefix saves more bytes in its names than its declaration and a blank line take. A namespace goes without one only if its name, with any number that its rivals call for, wouldn't. Counting the uses, and that the text uses each prefix wherever it can, are only tested.

"Turtle's grammar" here is our own copy of the part that the writer uses: reading.stet for statements, grammar.stet and string_proofs.stet for terminals, and `spells` in document.stet for what a term's text means.

## What's only tested
The tests write generated graphs of up to some hundreds of triples, which mix chains, cycles, lists and damaged lists with awkward terms and rival namespaces. They read each document back with a separate reader that follows the W3C grammar. No other project's parser has read the output yet.

- A reader cuts the text into the same tokens that the writer joined. The proofs cover each token's spelling and what the tokens state, but, apart from strings, not where a reader finds their ends.
- A node is nested wherever the rules and the depth limit allow, so a clean chain's cells are nested and it does fold. A cycle keeps only the label that it needs, on a node where that takes the fewest cells out of lists.
- In the finished text, every prefix pays for itself by the rule above and is used wherever it can be, and none that would pay is missing.
- Fixed examples check what prefixes are called, the sort order, indentation and wrapping.
- `to_turtle` finishes without a panic, even for a million triples in one long chain, cycle or list (test/large.stet). Indexes are checked at run time.
