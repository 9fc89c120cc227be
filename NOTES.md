# Notes

## Open questions
- **Is a node on a cycle ever nested?** SPEC.md says "nesting closes no cycle". We read that as: one node of the cycle keeps its label, and the others nest inside it, as in `_:a :knows [ :knows _:a ]`.
- **Is the clean end of a chain a list, when an earlier cell has another fact?** We say yes, since that end is a chain too. The earlier cells are written out with `rdf:first` and `rdf:rest`.
- **Are `"x"@en-GB` and `"x"@en-gb` distinct?** RDF's versions differ. We keep both as they were given, so that nothing is lost under either reading.

## Rules that must always hold
1. A reader gets back exactly the distinct triples that I added: none lost, none invented, none twice.
2. Nothing that I put in a string, an identifier or a label can break the document or smuggle in a statement. What Turtle can't state is refused, and a refusal changes nothing.
3. An anonymous node is nested only when it's referenced once and nesting closes no cycle.
4. A chain becomes a list only when its cells carry no other facts.
5. Every prefix makes the document shorter.
6. The order in which I add triples makes no difference to the document.
