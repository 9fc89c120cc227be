// Lays a graph out as a list of tokens, before it's known how each term will be spelled.

import ./grouping { Node }
import ./lists
import ./nesting { Layout }
import ./terms { rdf_nil, rdf_type }

pub type Token =
  // The term of the node at this position.
  | term(Size)
  // Punctuation or a keyword.
  | mark(Str)
  // A new line, indented by this many levels.
  | line(Size)
  // A space, or such a line if what follows wouldn't fit on this one.
  | gap(Size)

type Outline { nodes: [Node], layout: read Layout, tokens: List<Token> = [] }

pub fn of_graph(nodes: [Node], layout: Layout) -> List<Token> {
  var is_referenced = List.filled(nodes.size, false)
  for node in nodes {
    for fact in node.facts { is_referenced[fact.object] = true }
  }

  var outline = Outline { nodes, layout }
  for subject, node in nodes {
    if node.facts.is_empty() or outline.is_nested(subject) { continue }
    outline.add_statement(subject, node.term is :blank(_) and not is_referenced[subject])
  }

  outline.tokens
}

fn Outline.is_nested(self, position: Size) -> Bool { @layout.parents[position] is not none }

fn Outline.add_statement(edit self, subject: Size, needs_no_label: Bool) {
  if not @tokens.is_empty() { @tokens.push(:line(0)) }
  @tokens.extend([if needs_no_label { :mark("[]") } else { :term(subject) }, :mark(" ")])
  @add_facts(subject, 1)
  @tokens.extend([:mark(" ."), :line(0)])
}

// Each predicate after the first starts a new line, and is followed by all of its objects.
// allow(may-not-terminate): A layout has no cycle, and nests no deeper than its depth limit.
fn Outline.add_facts(edit self, subject: Size, indent: Size) {
  for run_index, run in @nodes[subject].facts.chunks_by(fact => fact.predicate) {
    if run_index > 0 { @tokens.extend([:mark(" ;"), :line(indent)]) }
    predicate = run[0].predicate
    @tokens.push(
      if @nodes[predicate].term.is_iri(rdf_type) { :mark("a") } else { :term(predicate) }
    )

    for index, fact in run {
      if index == 0 {
        @tokens.push(:mark(" "))
      } else {
        @tokens.extend([:mark(","), :gap(indent + 1)])
      }

      @add_object(fact.object, indent)
    }
  }
}

fn Outline.add_object(edit self, object: Size, indent: Size) {
  if @layout.is_in_list[object] {
    @add_list(lists.items(@nodes, object), indent)
  } else if @is_nested(object) {
    @add_brackets(object, indent)
  } else if @nodes[object].term.is_iri(rdf_nil) {
    @tokens.push(:mark("()"))
  } else {
    @tokens.push(:term(object))
  }
}

// If any item is nested, each gets a line of its own.
fn Outline.add_list(edit self, items: [Size], indent: Size) {
  is_flat = not items.any(item => @is_nested(item))
  @tokens.push(:mark("("))
  for item in items {
    @tokens.push(if is_flat { :gap(indent + 1) } else { :line(indent + 1) })
    @add_object(item, indent + 1)
  }

  @tokens.extend([if is_flat { :mark(" ") } else { :line(indent) }, :mark(")")])
}

fn Outline.add_brackets(edit self, node: Size, indent: Size) {
  match @nodes[node].facts {
    [] => @tokens.push(:mark("[]"))
    [only] if not @is_nested(only.object) => {
      @tokens.push(:mark("[ "))
      @add_facts(node, indent)
      @tokens.push(:mark(" ]"))
    }
    else => {
      @tokens.extend([:mark("["), :line(indent + 1)])
      @add_facts(node, indent + 1)
      @tokens.extend([:line(indent), :mark("]")])
    }
  }
}
