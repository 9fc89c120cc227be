// Lays a graph out as a list of tokens, before it's known how each term will be spelled.

import ./grouping { Node }
import ./terms { rdf_type }

pub type Token =
  // The term of the node at this position.
  | term(Size)
  // Punctuation or a keyword.
  | mark(Str)
  // A new line, indented by this many levels.
  | line(Size)

pub fn of_graph(nodes: [Node]) -> List<Token> {
  var tokens = List<Token>()
  for subject, node in nodes {
    if node.facts.is_empty() { continue }
    if not tokens.is_empty() { tokens.push(:line(0)) }
    tokens.extend([:term(subject), :mark(" ")])
    add_facts(edit tokens, nodes, subject, 1)
    tokens.extend([:mark(" ."), :line(0)])
  }

  tokens
}

// Each predicate after the first starts a new line, and is followed by all of its objects.
fn add_facts(edit tokens: List<Token>, nodes: [Node], subject: Size, indent: Size) {
  for run_index, run in nodes[subject].facts.chunks_by(fact => fact.predicate) {
    if run_index > 0 { tokens.extend([:mark(" ;"), :line(indent)]) }
    predicate = run[0].predicate
    tokens.push(if nodes[predicate].term.is_iri(rdf_type) { :mark("a") } else { :term(predicate) })

    for index, fact in run {
      tokens.extend([:mark(if index == 0 { " " } else { ", " }), :term(fact.object)])
    }
  }
}
