# Notes

## Open questions
None.

## Rules that must always hold
1. In any style, a reader gets back exactly the distinct triples that I added, wherever it fetched the document from: none lost, none invented, none twice.
2. Nothing that I put in a string, an identifier or a label can break the document or smuggle in a statement. What Turtle can't state is refused, and a refusal changes nothing.
3. An anonymous node is nested only when it's referenced once and nesting closes no cycle.
4. A chain becomes a list only when its cells carry no other facts.
5. Every invented prefix makes the document shorter, line breaks aside.
6. The order in which I add triples makes no difference to the document.
7. A name that I gave never stands for any other namespace, and no name is declared twice.
8. The order in which I give my prefixes makes no difference to the document.
9. Unless I turn long strings on, every string stays on one line.
10. Turning long strings on changes no declaration, order, nesting or list, and no literal that has no line feed.
11. No string in a document has a bare character from U+0080 to U+009F, U+2028 to U+202E or U+2066 to U+2069.

## Other rules
- Subjects, predicates and objects are sorted by their bytes as they were given, and not by their escapes. `rdf:type` comes first and is written `a`, IRIs come before anonymous nodes, and literals come last: plain strings, then tagged ones by tag, then the others by datatype.
- An invented prefix's namespace ends at an IRI's last `#`, `/` or `:`. An IRI gets no invented prefix if the rest is empty, would need a backslash or is part of a host, which we take to run from the first `://` to the next `/` or `#`.
- A prefix is invented only if that saves more bytes than its declaration and a blank line take, counting the uses that the caller's prefixes and base leave. So even `xsd:date` is written in full if it's used once, unless the caller gave a prefix for it.
- Line breaks don't count in what a prefix saves. Savings are in bytes and lines are measured in characters, so a name such as `mydc100:` for `<dc:🐢:>` can wrap a line, and cost a few bytes more than it saves.
- Well-known vocabularies get their customary prefixes. Any other is named after the last word of its path, or else the first of its host, cut to ten letters, or else `ns`. A word is two or more ASCII letters, other than `http`, `https`, `www`, `ns` and `id`, and a user name counts as part of the host. A name that's a keyword or a customary prefix gets `my` before it. If several want one name, the busiest gets it, and the others get numbers. A name that the caller gave is passed over, even if it's unused or customary, so FOAF is `foaf2` if `foaf` was given to something else.
- A prefix with several faults is refused for the first of these: its name, its namespace, a name that's taken, a namespace that's taken.
- A namespace that ends in `/.` or `/..` is used like any other.
- A second base replaces the first.
- Only a literal `.` or `..` in a path is a dot segment, as when RFC 3986 resolves a reference. `%2e` isn't, and neither are dots in a host, a query or a fragment.
- Declarations are sorted by the bytes of their names, so `Z` comes before `a`.
- An anonymous node that nothing refers to is written `[]`.
- One node of a cycle keeps its label, and the others nest inside it, as in `_:a :knows [ :knows _:a ]`.
- A cycle's label goes where it takes the fewest cells out of lists: on the first node that isn't a cell, or else the first cell that's in no list, or else the first head of a list.
- A label of ASCII letters, digits, `_` and `-` is kept, unless it's empty or starts with `-`. Any other is written as `x.0` and its bytes in hex.
- The clean end of a chain is a list, even when an earlier cell has another fact. The earlier cells are written out with `rdf:first` and `rdf:rest`.
- `rdf:nil` as an object is written `()`. A list's head that's shared, or that nothing refers to, is written out with `rdf:first` and `rdf:rest`.
- Neither that `()` nor a subject's `[]` counts toward `depth_limit`, since nothing is inside them.
- A literal's text is never changed, or checked against its datatype. An integer, a decimal, a double or a Boolean loses its quotes only if Turtle reads it back with the same text and type.
- IRIs are compared exactly as they were given, and never tidied. One with a `.` or `..` segment is accepted, and keeps it.
- Tags keep their case, so `"x"@en-GB` and `"x"@en-gb` are distinct.
- IRIs and tags only have to fit Turtle's grammar, so `http://e.org/100%`, `http://e.org/a#b#c` and the tag `abcdefghijkl` are accepted.
- In a long string, a quotation mark keeps its backslash only if it would be the third bare one in a row, or is the text's last character. So four in the middle of a text are written `""\""`.
- Runs of objects and list items wrap at 100 characters, and an escape counts as the characters that are written. A long string fits on a line if its first line does, as it's written, with the opening quotes and any `[` and predicate before them. What follows it is measured on its last line.
- An empty graph is an empty document. Any other ends with a newline.
