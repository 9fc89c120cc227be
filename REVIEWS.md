# Reviews

## 2027-01-08, at 0c3b7ab
**No bug found.**

### What I tried
All of it ran through a separate program that added the package with `stet add`.
- README.md's three examples print what it shows.
- 30,000 generated graphs, in generated styles, at depth limits of 0, 1, 2, 3, 32 and 256. They mixed cycles, shared nodes, clean and damaged lists, facts about `rdf:nil`, odd labels, near-numbers, texts that look like Turtle, namespaces that want one name or begin each other, and bases such as `file:///` and `http://e.org//`.
  - A new reader in Python, which takes the longest token that the W3C grammar allows, got just the triples back from each. No other project's parser was at hand.
  - Each text matched a slow model of the rules byte for byte, including names and wrapping. I wrote the model after reading the code.
  - Each text was the same with its triples and prefixes shuffled. Repeated triples counted once.
- A million triples as a catalog, a dense cube, a chain (at depths of 0 to 256), 500,000 cycles, a ring of cells, a list that holds itself, 250,000 tied namespaces, and under 50,000 prefixes. Each took under a second to write. README.md's two figures for memory held (417 MB and 1 GB).
- Single IRIs of 10 to 60 MB, a label of 20 MB, and 500 texts that share their first 100 kB. The slowest took under 4 s.
- An empty IRI, datatype or tag, a space in an IRI, the tags `en_US` and `base`, and `rdf:langString` without a tag are all refused.

### For the owner to decide
1. **Should a long string protect a space at the end of a line?** With the switch on, `one`, two spaces, a line feed and `two` is written with those spaces bare. After I trimmed the file's lines, as an editor may, it still parsed, but the text had lost them. Converting to CR LF likewise added a carriage return. README.md warns of both. Writing the last space as `\u0020` would prevent the first, but wouldn't look as its author typed it.
2. **Should README.md warn of readers that resolve a base loosely?** Under the base `http://e.org/`, we write `<a//b>`, `<onto#>` and `<x?>`, which is right by RFC 3986. Python's `urljoin` makes them `http://e.org/a/b`, `http://e.org/onto` and `http://e.org/x`, so a reader that relies on it would get other IRIs without warning.
3. **Does a very large registry matter?** The time to add prefixes grows with the square of their number, unless they come sorted. 50,000 took 24 ms sorted, 1.1 s scattered and 2.6 s in reverse, where README.md says "up to a second". 100,000 in reverse took 14 s, and 3,000 under 8 ms.

The gaps that the owner has already accepted behave as documented: dot segments, a namespace that ends in `/.`, tags that differ only in case, and IRIs and tags that fit Turtle but not their RFCs.
