# Notes

## Open questions
None.

## Rules that must always hold
1. In any style, a reader gets back exactly the distinct triples that I added, wherever it fetched the document from: none lost, none invented, none twice.
2. Nothing that I put in a string, an identifier or a label can break the document or smuggle in a statement. What Turtle can't state is refused, and a refusal changes nothing.
3. An anonymous node is nested only when it's referenced once and nesting closes no cycle.
4. A chain becomes a list only when its cells carry no other facts.
5. Every invented prefix makes the document shorter: on the uses that my prefixes and base leave, it saves more bytes than its declaration and a blank line take. Line breaks don't count, so a name such as `mydc100:` for `<dc:🐢:>`, which has fewer bytes but more characters, can wrap a line and cost a few bytes more than it saves.
6. The order in which I add triples or prefixes makes no difference to the document.
7. A name that I gave never stands for any other namespace, and no name is declared twice.
8. Every string stays on one line unless I turn long strings on. Doing so changes no declaration, order, nesting or list, and no literal that has no line feed.
9. No string in a document has a bare character from U+0080 to U+009F, U+2028 to U+202E or U+2066 to U+2069.

## Other rules
**Terms**
- IRIs and tags are compared exactly as they were given, so `"x"@en-GB` and `"x"@en-gb` are distinct.
- A literal's text is never changed, or checked against its datatype. An integer, a decimal, a double or a Boolean loses its quotes only if Turtle reads it back with the same text and type.
- A label of ASCII letters, digits, `_` and `-` is kept, unless it's empty or starts with `-`. Any other is written as `x.0` and its bytes in hex.

**Order and lines**
- Subjects, predicates and objects are sorted by their bytes as they were given. `rdf:type` comes first, and as a predicate is written `a`. IRIs come before anonymous nodes, and literals come last: plain strings, then tagged ones by tag, then the others by datatype.
- Declarations are sorted by the bytes of their names, so `Z` comes before `a`.
- A line is measured as it's written. So an escape counts as all of its characters, and a long string's first line has to fit along with its opening quotes and any `[` and predicate before them.
- An empty graph is an empty document. Any other ends with a newline.

**Prefixes and the base**
- An invented prefix's namespace ends at an IRI's last `#`, `/` or `:`. An IRI gets no invented prefix if the rest is empty, would need a backslash or is part of a host, which we take to run from the first `://` to the next `/` or `#`.
- Well-known vocabularies get their customary prefixes. Any other is named after the last word of its path, or else the first of its host, cut to ten letters, or else `ns`. A word is two or more ASCII letters, other than `http`, `https`, `www`, `ns` and `id`, and a user name counts as part of the host. A name that's a keyword or a customary prefix gets `my` before it.
- If several namespaces want one name, the busiest gets it, and the others get numbers. A name that the caller gave is passed over, even if it's unused or customary, so FOAF is `foaf2` if `foaf` was given to something else.
- A prefix with several faults is refused for the first of these: its name, its namespace, a name that's taken, a namespace that's taken.
- Only a literal `.` or `..` in a path is a dot segment, as when RFC 3986 resolves a reference. `%2e` isn't, and neither are dots in a host, a query or a fragment.

**Nesting and lists**
- An anonymous node that nothing refers to is written `[]`, and `rdf:nil` as an object is written `()`. Neither counts toward `depth_limit`, since nothing is inside them.
- One node of a cycle keeps its label, and the others nest inside it, as in `_:a :knows [ :knows _:a ]`. The label goes where it takes the fewest cells out of lists: on the first node that isn't a cell, or else the first cell that's in no list, or else the first head of a list.
- A cell that has another fact, that's shared or that nothing refers to is written out with `rdf:first` and `rdf:rest`, and so are the cells before it. The clean end of its chain is still a list.
