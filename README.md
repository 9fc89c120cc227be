# turtle
This Stet package turns a set of facts into a text document that people can read and other programs can load.

Catalogs and knowledge bases exchange facts as *triples*. A triple is a sentence of three parts: a subject, a predicate that names one of its properties, and an object that's the property's value, as in "Ann, age, 41". Things and properties are named by *IRIs*, which are identifiers like web addresses. A thing that has no IRI is an *anonymous node*, a plain value such as a string or a number is a *literal*, and a set of triples is a *graph*.

[Turtle](https://www.w3.org/TR/turtle/) is the usual text notation for a graph. You add triples in any order, and the package writes the Turtle. It groups the triples by subject, shortens their IRIs, writes an anonymous node in brackets where it's used, and writes a list in parentheses. It doesn't read Turtle.

## Writing a graph
Create a program and add the package to it. Run these commands in the folder above this one, which they take to be called `turtle`.

```sh
stet new hello tool empty
cd hello
stet add ../turtle linked/turtle
```

Replace src/main.stet with this program, and run it with `stet run`.

```stet
import linked/turtle { Graph, Term }

const foaf = "http://xmlns.com/foaf/0.1/"

fn main() {
  var graph = Graph.new()
  ann: Term = :iri("https://example.org/ann")
  graph.add(:blank("friend"), foaf + "name", :string("Bo"))
  graph.add(ann, foaf + "knows", :blank("friend"))
  graph.add(ann, foaf + "name", :tagged("Ann", "en"))
  graph.add(ann, foaf + "age", :typed("41", "http://www.w3.org/2001/XMLSchema#integer"))
  Console.print(graph.to_turtle())
}
```

It prints this document.

```turtle
@prefix foaf: <http://xmlns.com/foaf/0.1/> .

<https://example.org/ann> foaf:age 41 ;
  foaf:knows [ foaf:name "Bo" ] ;
  foaf:name "Ann"@en .
```

The first line declares a *prefix*: the name `foaf` stands for a *namespace*, which is the start of several IRIs. The rest says that Ann is 41, knows someone called Bo, and is called Ann in English.

For a longer example, run `stet run demo/main.stet` in this package's folder. It shows how to give a list, which is a chain of anonymous nodes called *cells*. Each cell has an item as its `rdf:first` and the next cell as its `rdf:rest`, and the chain ends in `rdf:nil`.

A subject or an object is a `Term`.

| Term | What it is |
|-|-|
| `:iri(text)` | A web identifier, in full |
| `:blank(label)` | An anonymous node. Any text will do as a label, and equal labels mean the same node |
| `:string(text)` | A plain string, which is the same term as one typed `xsd:string` |
| `:tagged(text, language)` | A string with a language tag, such as `en-GB` |
| `:typed(text, datatype)` | A literal with its datatype's IRI |

A `Graph` has these calls.

| Call | What it does |
|-|-|
| `Graph.new()` | Makes an empty graph |
| `add(subject, predicate, object)` | Adds a triple, unless it's there already. The predicate is an IRI's text |
| `has(subject, predicate, object)` | Says whether a triple is there |
| `size()` | Returns the number of distinct triples |
| `to_turtle(depth_limit = 32, style = Style.new())` | Returns the document. A node that would be inside more than `depth_limit` (0 to 256) brackets or lists gets a label and a statement of its own, so that readers can cope with a long chain. A list counts as one level, however long it is |

`add` fails with a `Problem` for a literal as a subject, a relative IRI, an IRI with a space, a control character below U+0020 or one of ``<>"{}|^`\``, a malformed language tag, the tags `base` and `prefix` (which a reader may take for directives), or `rdf:langString` without a tag.

## Your own prefixes and base
The package invents a prefix wherever one saves space. To choose your own, set up a `Style` once, and write any graph in it. A style can also have a *base*, which is an IRI that the document declares once and then leaves off the start of others.

```stet
import linked/turtle { Graph, Style }

const wd = "http://www.wikidata.org/entity/"
const wdt = "http://www.wikidata.org/prop/direct/"

fn main() {
  var style = Style.new()
  style.add_prefix("wd", wd)
  style.add_prefix("wdt", wdt)
  style.set_base("https://example.org/")

  var graph = Graph.new()
  graph.add(:iri("https://example.org/book/1"), wdt + "P50", :iri(wd + "Q42"))
  Console.print(graph.to_turtle(style: style))
}
```
```turtle
@base <https://example.org/> .
@prefix wd: <http://www.wikidata.org/entity/> .
@prefix wdt: <http://www.wikidata.org/prop/direct/> .

<book/1> wdt:P50 wd:Q42 .
```

| Call | What it does |
|-|-|
| `Style.new(invents_prefixes = true, writes_long_strings = false)` | Makes a style with no prefixes and no base |
| `add_prefix(name, namespace)` | Adds a prefix, unless it's there already. The name may be empty, and its case matters. The namespace may end anywhere |
| `set_base(base)` | Sets the base, in place of any earlier one |

A call that's refused fails with a `StyleProblem`.

| `StyleProblem` | What was refused |
|-|-|
| `:bad_name(name)` | A name that Turtle doesn't allow, or `base`, `prefix`, `graph`, `true` or `false` in any case |
| `:bad_namespace(iri)` | An IRI that `add` would refuse |
| `:name_taken(name)` | A second namespace for one name |
| `:namespace_taken(iri)` | A second name for one namespace |
| `:bad_base(iri)` | An IRI that `add` would refuse, that lacks `://` after its scheme or another `/` later, or that has a `?`, a `#`, or a `.` or `..` path segment |

Turtle's shorthands use no prefix or base. They are `a` for `rdf:type`, `()` for `rdf:nil`, lists, plain strings, and bare numbers and Booleans. Any other IRI takes the first form that fits, and only the base and prefixes that are used get declared.
1. Your prefix with the longest namespace that leaves nothing, or leaves a name that Turtle allows without a backslash, even if it saves no space.
2. What follows the base, if a reader would resolve that to the same IRI.
3. An invented prefix, if those are on and it saves space. It never has a name that you gave.
4. The IRI in full.

## Text of several lines
Every string is written on one line, unless you turn on a style's `writes_long_strings`.

```stet
import linked/turtle { Graph, Style }

const e = "http://e.org/"

fn main() {
  var style = Style.new(writes_long_strings: true)
  style.add_prefix("", e)

  var graph = Graph.new()
  graph.add(:iri(e + "a"), e + "p", :tagged("Hourly readings.\n\nSee \"Methods\" below.", "en"))
  Console.print(graph.to_turtle(style: style))
}
```
```turtle
@prefix : <http://e.org/> .

:a :p """Hourly readings.

See "Methods" below."""@en .
```

A plain, tagged or typed literal is then a *long string*, written between `"""` and `"""`, if its text has a line feed. Any other literal is unchanged.
- Each line feed is a real line break, with no indentation after it.
- A quotation mark has a backslash only if it would be the third bare one in a row, or ends the text.
- Backslashes, tabs, carriage returns and hidden controls are still escaped, as the next section says.
- Runs of objects and list items wrap at 100 characters, as they do in any style. A long string fits if its first line does, and what follows it is measured on its last.

## Escapes in strings
In a plain, tagged or typed literal, a quotation mark, a backslash, a tab, a line feed and a carriage return are written `\"`, `\\`, `\t`, `\n` and `\r`. These hidden controls are written as `\u` and four hex digits in upper case, since they can't be seen, and some end a line or change the order in which it's shown:
- the rest of U+0000 to U+001F, and U+007F to U+009F
- U+2028 to U+202E
- U+2066 to U+2069

Every other character is written as it is, including the joiners and direction marks that ordinary writing needs.

## Limits
- A long string's line breaks are part of its text. A tool that converts the file's line endings to CR LF, or trims spaces from the ends of its lines, changes that text.
- Only strings have escapes. In an IRI, a namespace or a base, U+007F to U+009F, U+2028 to U+202E and U+2066 to U+2069 stay bare, so there they can still split a line or change the order in which it's shown.
- Some readers remove `.` and `..` segments from an IRI, and so take `<http://e.org/a/../b>` for `<http://e.org/b>`. We keep them as they were given, in a namespace too. Such a reader may do the same there, so avoid a namespace like `http://e.org/.` for `http://e.org/.well-known`.
- Under a base, `<a//b>`, `<onto#>` and `<x?>` are right by RFC 3986, but some resolvers drop the second `/`, the `#` or the `?`.
- An IRI is never expanded by a style's prefixes. `rdf:type` given as an IRI is written `<rdf:type>`, which is another IRI.
- We don't check IRIs and language tags against their RFCs (3987 and BCP 47), but only against Turtle's grammar. So `http://e.org/100%` is accepted, though a strict reader may reject a document with it.
- A style keeps its prefixes in blocks that are cut by a fixed hash. Names or namespaces that were picked to defeat that hash can take time that grows with the square of their number.
- An IRI takes another search for each place in its last segment where your namespaces branch off from it. A style that's contrived to branch all along every IRI makes writing several times slower.

## Time and memory
Both grow with the number of distinct terms and their length. A million triples with about a million short terms take about a second to add and write, and 550 MB. With three new IRIs in every triple, they take about 6 seconds and 1.5 GB.

Adding 50,000 prefixes takes under a tenth of a second, in any order. A style with thousands of prefixes can make a large graph take up to twice as long to write.

## What's proved, and what's only tested
What's proved holds for every graph, style and depth limit, whenever the call returns. "Turtle's grammar" there means our own copy of the part that the writer uses: reading.stet for statements, grammar.stet and string_proofs.stet for single tokens, resolving.stet for relative IRIs, and `spells` in spelling.stet for what a term's text means. It takes a full IRI or a namespace exactly as it's written, which not every reader does (see Limits).

The tests write generated graphs of up to some hundreds of triples in generated styles. These mix chains, cycles, lists and damaged lists with awkward terms and rival namespaces. A separate reader, which follows the W3C grammar, reads each document back. **No other project's parser has read the output yet.**

To check both, run `stet prove --thorough` and then `stet test --thorough --scripts`.

### Adding triples and setting up a style
**Proved**
- A successful `add` gives the graph that triple and no other, and loses none.
- A successful `add_prefix` or `set_base` gives the style that prefix or base, and changes nothing else.
- All three refuse just what's listed above, and a refusal changes nothing.

**Only tested**
- A refusal reports the right problem.

### What the document says
**Proved**
- The text is its declarations, then a series of tokens (terms, punctuation and white space), and nothing else. Each term is followed by white space or a comma.
- By Turtle's grammar, those tokens state each of the graph's triples once, and no other. No subject has two statements, and a node that's written without a label is anonymous and is written in only one place.
- Each IRI, prefixed name, label, language tag and bare number or Boolean is one that the grammar allows, and stands for its term.
- A node is spelled the same way wherever it stands, apart from the shorthands `a` and `()`. Two labels never get one spelling.
- The same triples and the same prefixes give the same text, in whatever order either were added.

**Only tested**
- A reader cuts the text into the same tokens that the writer joined. Apart from strings, no proof says where a reader finds a token's end.
- Terms are sorted as NOTES.md says, and lines are indented and wrapped as they should be, around long strings too.

### Strings
**Proved**
- A quoted string, long or not, reads back as its text and ends where it should, whatever it holds.
- No quoted string has a bare tab, carriage return or hidden control. Only the characters under "Escapes in strings" are ever escaped.
- A string is long just when `writes_long_strings` is on and its text has a line feed. Any other is on one line, and is quoted the same way in every style.

**Only tested**
- A long string has as few backslashes on its quotation marks as a reader allows.
- Turning long strings on changes no declaration, order, nesting or list in the finished text.

### Nesting and lists
**Proved**
- A node is nested only if it's anonymous and exactly one triple refers to it, and no node is ever inside itself.
- A chain is written as a list just when it ends in `rdf:nil`, and each of its cells is nested and has one `rdf:first`, one `rdf:rest` and no other facts.
- No nested node is inside more than `depth_limit` brackets or lists, counting its own.

**Only tested**
- A node is nested wherever the rules and the depth limit allow, and so a clean chain does become a list.
- A cycle keeps only the label that it needs, on a node where that takes the fewest cells out of lists.
- A style changes no order, nesting or list.

### Prefixes and the base
**Proved**
- A relative IRI is written only under a declared, absolute base, and RFC 3986 resolves it to the IRI that you gave. So it doesn't matter where the document is fetched from.
- No prefix's name is declared twice, and a name that you gave never stands for another namespace. With invented prefixes off, only your names are declared. If a base is declared, it's yours.

**Proved of one step of the writer, and not of the finished text**
- The search among your prefixes finds the longest namespace that fits an IRI, if any does.
- The base fits an IRI just when it begins that IRI, and a reader would resolve the rest to it.
- Given a count of each namespace's uses, a prefix is invented just when it saves more bytes than its declaration and a blank line take.
- Turning long strings on changes neither the prefixes nor the base that are chosen.

**Only tested**
- Each IRI takes the first form that fits. Only what's used is declared, with the prefixes sorted by name.
- Namespaces are found and their uses are counted correctly. So in the finished text every invented prefix pays for itself and is used wherever it can be, and none that would pay is missing.
- An invented prefix is named as NOTES.md says.

### Finishing, and speed
**Only tested**
- `to_turtle` finishes without a panic, even for a million triples in one long chain, cycle or list (test/large.stet), and for a million long strings or a text of 50 MB (test/long_texts.stet). Indexes are checked at run time.
- 50,000 prefixes take under a second to add, in 25 orders of their names and namespaces, and 400,000 keep that pace (test/registry_loading.stet).
- 3,000 prefixes make four large graphs less than three times slower to write (test/registry_writing.stet).
