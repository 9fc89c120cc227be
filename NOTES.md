# Notes

## Open questions
- **Is a node on a cycle ever nested?** SPEC.md says "nesting closes no cycle". We read that as: one node of the cycle keeps its label, and the others nest inside it, as in `_:a :knows [ :knows _:a ]`.
- **Is the clean end of a chain a list, when an earlier cell has another fact?** We say yes, since that end is a chain too. The earlier cells are written out with `rdf:first` and `rdf:rest`.
- **Are `"x"@en-GB` and `"x"@en-gb` distinct?** RDF's versions differ. We keep both as they were given, so that nothing is lost under either reading.
- **Should an IRI with a `.` or `..` segment be refused?** We write `<http://e.org/a/../b>` as it was given, since it's a legal IRI and Turtle only says to resolve relative ones. But a reader that resolves every IRI by RFC 3986 gets `<http://e.org/b>`, which is a different term.
- **Should IRIs and tags have to be well formed beyond Turtle's grammar?** We accept `http://e.org/100%`, `http://e.org/a#b#c` and the tag `abcdefghijkl`. A reader that checks RFC 3987 or BCP 47 may reject the document, but refusing them would turn away data that other readers take.
- **Should line breaks count in what a prefix saves?** They don't. Savings are in bytes and lines are measured in characters, so a name such as `mydc100:` for `<dc:🐢:>` can wrap a line, and cost a few bytes more than it saves.

## Rules that must always hold
1. A reader gets back exactly the distinct triples that I added: none lost, none invented, none twice.
2. Nothing that I put in a string, an identifier or a label can break the document or smuggle in a statement. What Turtle can't state is refused, and a refusal changes nothing.
3. An anonymous node is nested only when it's referenced once and nesting closes no cycle.
4. A chain becomes a list only when its cells carry no other facts.
5. Every prefix makes the document shorter, line breaks aside (see the last open question).
6. The order in which I add triples makes no difference to the document.

## Other rules
- Subjects, predicates and objects are sorted by their bytes. `rdf:type` comes first and is written `a`, IRIs come before anonymous nodes, and literals come last: plain strings, then tagged ones by tag, then the others by datatype.
- A namespace ends at an IRI's last `#`, `/` or `:`. An IRI is written in full if the rest is empty, would need a backslash or is part of a host, which we take to run from the first `://` to the next `/` or `#`.
- A namespace gets a prefix only if that saves more bytes than its declaration and a blank line take. So even `xsd:date` is written in full if it's used once.
- Well-known vocabularies get their customary prefixes. Any other is named after the last word of its path, or else the first of its host, cut to ten letters, or else `ns`. A word is two or more ASCII letters, other than `http`, `https`, `www`, `ns` and `id`, and a user name counts as part of the host. A name that's a keyword or a customary prefix gets `my` before it. If several want one name, the busiest gets it, and the others get numbers.
- An anonymous node that nothing refers to is written `[]`.
- A cycle's label goes where it takes the fewest cells out of lists: on the first node that isn't a cell, or else the first cell that's in no list, or else the first head of a list.
- A label of ASCII letters, digits, `_` and `-` is kept, unless it's empty or starts with `-`. Any other is written as `x.0` and its bytes in hex.
- `rdf:nil` as an object is written `()`. A list's head that's shared, or that nothing refers to, is written out with `rdf:first` and `rdf:rest`.
- Neither that `()` nor a subject's `[]` counts toward `depth_limit`, since nothing is inside them.
- A literal's text is never changed, or checked against its datatype. An integer, a decimal, a double or a Boolean loses its quotes only if Turtle reads it back with the same text and type.
- IRIs are compared and written exactly as they were given.
- A string stays on one line, with its ASCII control characters escaped. Runs of objects and list items wrap at 100 characters.
- An empty graph is an empty document. Any other ends with a newline.
