// Lays a graph out as a list of tokens, before it's known how each term will be spelled.

import ./grouping { Node }
import ./lists
import ./nesting { Layout }
import ./terms { rdf_nil, rdf_type }

pub table Mark  | text: Str {
  space         | " "
  has_type      | "a"
  comma         | ","
  semicolon     | " ;"
  period        | " ."
  close_bracket | "]"
  open_list     | "("
  close_list    | ")"
}

pub type Token =
  // The term of the node at this position.
  | term(Size)
  // The "[" that stands for the anonymous node at this position.
  | open_bracket(Size)
  // The next item of a list belongs to the cell at this position. This has no text, but lets a
  // claim say which node a reader's new cell is.
  | cell(Size)
  | mark(Mark)
  // A new line, indented by this many levels.
  | line(Size)
  // A space, or such a line if what follows wouldn't fit on this one.
  | gap(Size)

type Outline { nodes: [Node], layout: read Layout, tokens: List<Token> = [] }

pub fn of_graph(nodes: [Node], layout: Layout) -> List<Token> {
  var is_referenced = List.filled(nodes.size, false)
  for node in nodes {
    for fact in node.facts { is_referenced[fact.object] = true }
  }

  var outline = Outline { nodes, layout }
  for subject, node in nodes {
    if node.facts.is_empty() or outline.is_nested(subject) { continue }
    outline.add_statement(subject, node.term is :blank(_) and not is_referenced[subject])
  }

  outline.tokens
}

fn Outline.is_nested(self, position: Size) -> Bool { @layout.parents[position] is not none }

fn Outline.add_statement(edit self, subject: Size, needs_no_label: Bool) {
  if not @tokens.is_empty() { @tokens.push(:line(0)) }
  if needs_no_label {
    @tokens.extend([:open_bracket(subject), :mark(:close_bracket)])
  } else {
    @tokens.push(:term(subject))
  }

  @tokens.push(:mark(:space))
  @add_facts(subject, 1)
  @tokens.extend([:mark(:period), :line(0)])
}

// Each predicate after the first starts a new line, and is followed by all of its objects.
// allow(may-not-terminate): A layout has no cycle, and nests no deeper than its depth limit.
fn Outline.add_facts(edit self, subject: Size, indent: Size) {
  for run_index, run in @nodes[subject].facts.chunks_by(fact => fact.predicate) {
    if run_index > 0 { @tokens.extend([:mark(:semicolon), :line(indent)]) }
    predicate = run[0].predicate
    @tokens.push(
      if @nodes[predicate].term.is_iri(rdf_type) { :mark(:has_type) } else { :term(predicate) }
    )

    for index, fact in run {
      if index == 0 {
        @tokens.push(:mark(:space))
      } else {
        @tokens.extend([:mark(:comma), :gap(indent + 1)])
      }

      @add_object(fact.object, indent)
    }
  }
}

fn Outline.add_object(edit self, object: Size, indent: Size) {
  if @layout.is_in_list[object] {
    @add_list(object, indent)
  } else if @is_nested(object) {
    @add_brackets(object, indent)
  } else if @nodes[object].term.is_iri(rdf_nil) {
    @tokens.extend([:mark(:open_list), :mark(:close_list)])
  } else {
    @tokens.push(:term(object))
  }
}

// If any item is nested, each gets a line of its own.
fn Outline.add_list(edit self, head: Size, indent: Size) {
  cells = lists.cells(@nodes, head)
  is_flat = not cells.any(cell => @is_nested(cell.item))
  @tokens.push(:mark(:open_list))
  for cell in cells {
    @tokens.extend([
      if is_flat { :gap(indent + 1) } else { :line(indent + 1) },
      :cell(cell.position),
    ])
    @add_object(cell.item, indent + 1)
  }

  @tokens.extend([if is_flat { :mark(:space) } else { :line(indent) }, :mark(:close_list)])
}

fn Outline.add_brackets(edit self, node: Size, indent: Size) {
  @tokens.push(:open_bracket(node))
  match @nodes[node].facts {
    [] => {}
    [only] if not @is_nested(only.object) => {
      @tokens.push(:mark(:space))
      @add_facts(node, indent)
      @tokens.push(:mark(:space))
    }
    else => {
      @tokens.push(:line(indent + 1))
      @add_facts(node, indent + 1)
      @tokens.push(:line(indent))
    }
  }

  @tokens.push(:mark(:close_bracket))
}
