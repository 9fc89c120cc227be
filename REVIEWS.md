# Reviews
The owner has settled the six points in the two reviews of 2027-01-08. Hidden controls are now escaped in strings, and a registry loads quickly in any order. The other four stay as they are.

## 2027-01-08, at 0c3b7ab
**No bug found.**

### What I tried
All of it ran through a separate program that added the package with `stet add`.
- README.md's three examples print what it shows.
- 30,000 generated graphs, in generated styles, at depth limits of 0, 1, 2, 3, 32 and 256. They mixed cycles, shared nodes, clean and damaged lists, facts about `rdf:nil`, odd labels, near-numbers, texts that look like Turtle, namespaces that want one name or begin each other, and bases such as `file:///` and `http://e.org//`.
  - A new reader in Python, which takes the longest token that the W3C grammar allows, got just the triples back from each. No other project's parser was at hand.
  - Each text matched a slow model of the rules byte for byte, including names and wrapping. I wrote the model after reading the code.
  - Each text was the same with its triples and prefixes shuffled. Repeated triples counted once.
- A million triples as a catalog, a dense cube, a chain (at depths of 0 to 256), 500,000 cycles, a ring of cells, a list that holds itself, 250,000 tied namespaces, and under 50,000 prefixes. Each took under a second to write. README.md's two figures for memory held (417 MB and 1 GB).
- Single IRIs of 10 to 60 MB, a label of 20 MB, and 500 texts that share their first 100 kB. The slowest took under 4 s.
- An empty IRI, datatype or tag, a space in an IRI, the tags `en_US` and `base`, and `rdf:langString` without a tag are all refused.

### For the owner to decide
1. **Should a long string protect a space at the end of a line?** With the switch on, `one`, two spaces, a line feed and `two` is written with those spaces bare. After I trimmed the file's lines, as an editor may, it still parsed, but the text had lost them. Converting to CR LF likewise added a carriage return. README.md warns of both. Writing the last space as `\u0020` would prevent the first, but wouldn't look as its author typed it.
2. **Should README.md warn of readers that resolve a base loosely?** Under the base `http://e.org/`, we write `<a//b>`, `<onto#>` and `<x?>`, which is right by RFC 3986. Python's `urljoin` makes them `http://e.org/a/b`, `http://e.org/onto` and `http://e.org/x`, so a reader that relies on it would get other IRIs without warning.
3. **Does a very large registry matter?** The time to add prefixes grows with the square of their number, unless they come sorted. 50,000 took 24 ms sorted, 1.1 s scattered and 2.6 s in reverse, where README.md says "up to a second". 100,000 in reverse took 14 s, and 3,000 under 8 ms.

The gaps that the owner has already accepted behave as documented: dot segments, a namespace that ends in `/.`, tags that differ only in case, and IRIs and tags that fit Turtle but not their RFCs.

## 2027-01-08, a second review, at 93c25ad
**No bug found.**

### What I tried
The review above drew its inputs at random, and used one native program. I went through small inputs exhaustively, and tried real text and other kinds of caller. Documents were read back by a new reader in Python, which leaves a string's escapes to Python's own parser. No other project's Turtle parser was at hand.
- **Small graphs.** All 812,500 graphs of three anonymous nodes in which each may have an `rdf:first` (a node or a string) and an `rdf:rest` (a node or `rdf:nil`), with up to one other fact and one outside reference. Each read back exactly, at depth limits of 1 and 32. At 32, every clean chain folded, and only shared nodes and one node of each cycle had labels.
- **Every Unicode character,** in a long string, and at the start and in the middle of a local name and of a prefix's name. The strings and IRIs read back, and a name was accepted just when the grammar allows it.
- **Short texts.** All 488,281 texts of up to eight quotation marks, backslashes, line feeds, carriage returns and `u`s read back with long strings on. So did all texts of up to six of `+-.0eE`, as integers, decimals and doubles.
- **Relative IRIs.** Under five bases, every ending of up to six of `a/.:?#;` gave 330,897 relative references. Node's `URL` resolved each to its IRI. So did Go's `net/url`, except that it drops an empty fragment's `#` (as in point 2 above) and escapes a second `#`.
- **Real text.** 168 Python source files (4.7 MB) read back as literals, with long strings on and off. So did a document quoted inside another, twelve times over. The ticket's cases 5 and 6 wrap as it says.
- **A graph in use.** In 30,000 adds, repeats and refusals, with a write after each, `has` and `size` matched a plain set, and the text matched a fresh graph's. Adding to a copy left the original alone.
- **Other callers.** Eight tasks, or eight Python threads, got the same text from one graph. JavaScript and Wasm builds agreed with each other on deep chains, lists in lists and non-ASCII text. A depth of 256 worked in all of those. It fitted a thread's stack of 256 KiB, and at 128 KiB the call ended with an error. A program that adds the package can be released, and `stet prove deps` passes there.

### For the owner to decide
1. **Should a prefixed name that's given as an IRI be caught?** In a style with `rdf` and `xsd`, the predicate `"rdf:type"` and the object `:typed("1", "xsd:integer")` are accepted, and written `<rdf:type> "1"^^<xsd:integer>`. That's right, since `rdf:` could be a scheme and README.md asks for IRIs in full. But it's an easy slip after `add_prefix`, and it states another fact without warning.
2. **Should invisible characters outside ASCII be escaped?** U+0085, U+009B, U+2028 and U+202E are written bare in a string, as NOTES.md allows, and they read back. But Python's `splitlines` breaks a line at U+0085 and U+2028, and U+202E can reorder what a person sees of a statement.
3. **Will the package be wrapped for Python?** A caller's `export fn` can't take `Term` or `Depth` in a Python build, which says that the type "isn't pub, or is in a private module". My wrapper took plain texts and numbers instead.
