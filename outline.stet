// Lays a graph out as a list of tokens, before it's known how each term will be spelled.

part outline_proofs

import ./grouping { Node }
import ./lists { Cell }
import ./nesting { Layout, Ranking }
import ./reading { Place, Reader, Triple, is_true }
import ./terms { rdf_nil, rdf_type }

pub table Mark  | text: Str {
  space         | " "
  has_type      | "a"
  comma         | ","
  semicolon     | " ;"
  period        | " ."
  close_bracket | "]"
  open_list     | "("
  close_list    | ")"
}

pub type Token =
  // The term of the node at this position.
  | term(Size)
  // The "[" that stands for the anonymous node at this position.
  | open_bracket(Size)
  // The next item of a list belongs to the cell at this position. This has no text, but lets a
  // claim say which node a reader's new cell is.
  | cell(Size)
  | mark(Mark)
  // A new line, indented by this many levels.
  | line(Size)
  // A space, or such a line if what follows wouldn't fit on this one.
  | gap(Size)

type Outline { nodes: [Node], layout: read Layout, tokens: List<Token> = [] }
  claim can_be_outlined(@nodes, @layout)

pub fn of_graph(nodes: [Node], layout: Layout) -> List<Token> {
  proved require can_be_outlined(nodes, layout)
  spec reader = reading.read(nodes, result)
  claim reading.states_exactly(nodes, reader)
  claim follows(nodes, layout, reader)
  claim every subject in reader.subjects { reader.subjects.count_of(subject) == 1 }

  var is_referenced = List.filled(nodes.size, false)
  for node in nodes {
    for fact in node.facts { is_referenced[fact.object] = true }
  }

  prove every n in 0..nodes.size { is_referenced[n] == is_object(nodes, n) }
  var outline = Outline { nodes, layout }
  for subject, node in nodes {
    // The earlier top-level nodes have had their facts stated, and no nested node is owed any.
    invariant has_statements_up_to(nodes, layout, outline.reader(), subject)

    if node.facts.is_empty() or outline.is_nested(subject) { continue }
    outline.add_statement(subject, node.term is :blank(_) and not is_referenced[subject])
  }

  proof all_are_stated_once(nodes, layout, outline.reader())
  proof nodes_are_kept_apart(nodes, layout, outline.tokens)
  outline.tokens
}

fn Outline.is_nested(self, position: Size) -> Bool { @layout.parents[position] is not none }

fn Outline.add_statement(edit self, subject: Size, needs_no_label: Bool) {
  proved require @follows_layout(), @is_between_statements()
  proved require subject < @nodes.size,
    not @nodes[subject].facts.is_empty(),
    not @layout.nests(subject)
  proved require needs_no_label == is_unnamed(@nodes, @layout, subject)
  spec before = (old self).reader()
  claim @follows_layout(),
    @is_between_statements(),
    @reader().subjects == before.subjects + [subject]
  claim every triple: Triple {
    @paid(before, triple) == Int(triple.subject == subject and is_true(@nodes, triple))
  }

  if not @tokens.is_empty() { @tokens.push(:line(0)) }
  prove @reader() == before
  if needs_no_label {
    @tokens.extend([:open_bracket(subject), :mark(:close_bracket)])
  } else {
    @tokens.push(:term(subject))
  }

  prove @reader().triples == before.triples, @reader().place == :before_predicate(subject)
  @tokens.push(:mark(:space))
  prove @reader().triples == before.triples
  @add_facts(subject, 1)
  spec after_facts = @reader()
  @tokens.extend([:mark(:period), :line(0)])
  prove @reader() == Reader { ..after_facts, place: :between_statements, is_after_word: false }
}

// Each predicate after the first starts a new line, and is followed by all of its objects.
// allow(may-not-terminate): A layout has no cycle, and nests no deeper than its depth limit.
fn Outline.add_facts(edit self, subject: Size, indent: Size) {
  proved require @follows_layout(), not @reader().is_after_word
  proved require @reader().place == :after_bracket(subject)
    or @reader().place == :before_predicate(subject)
  proved require subject < @nodes.size, not @nodes[subject].facts.is_empty()
  proved require not @layout.is_in_list[subject], @layout.depths[subject] == @reader().outer.size
  spec before = (old self).reader()
  claim @follows_layout(), @reader().place is :after_object(_, _)
  claim @reader().outer == before.outer, @reader().subjects == before.subjects
  claim every triple: Triple {
    @paid(before, triple) == Int(triple.subject == subject and is_true(@nodes, triple))
  }

  facts = @nodes[subject].facts
  for index, fact in facts {
    invariant @follows_layout(),
      @reader().outer == before.outer,
      @reader().subjects == before.subjects
    invariant if index == 0 {
      @reader() == before
    } else {
      @reader().place == :after_object(subject, facts[index - 1].predicate)
    }

    invariant every triple: Triple {
      @paid(before, triple) == Int(
        triple.subject == subject and any i in 0..index {
          facts[i].predicate == triple.predicate and facts[i].object == triple.object
        }
      )
    }

    @lead_to_object(fact.predicate, facts.get(index - 1)?.predicate, indent)
    @add_object(fact.object, indent)
  }
}

// `previous` is the predicate of the subject's last fact, if it has had one.
fn Outline.lead_to_object(edit self, predicate: Size, previous: Size?, indent: Size) {
  proved require @follows_layout(), @awaits_fact(previous)
  proved require @nodes.get(predicate) is some(node) and node.term is :iri(_)
  claim @has_led_to_object((old self).reader(), predicate)

  if previous == predicate { return @tokens.extend([:mark(:comma), :gap(indent + 1)]) }
  if previous is not none { @tokens.extend([:mark(:semicolon), :line(indent)]) }
  is_type = @nodes[predicate].term.is_iri(rdf_type)
  @tokens.extend([if is_type { :mark(:has_type) } else { :term(predicate) }, :mark(:space)])
}

fn Outline.add_object(edit self, object: Size, indent: Size) {
  proved require @awaits_object(object)
  claim @has_added_object((old self).reader(), object)

  if @layout.is_in_list[object] {
    @add_list(object, indent)
  } else if @is_nested(object) {
    @add_brackets(object, indent)
  } else if @nodes[object].term.is_iri(rdf_nil) {
    @tokens.extend([:mark(:open_list), :mark(:close_list)])
  } else {
    @tokens.push(:term(object))
  }
}

// If any item is nested, each gets a line of its own.
fn Outline.add_list(edit self, head: Size, indent: Size) {
  proved require @awaits_object(head), @layout.is_in_list[head]
  spec before = (old self).reader()
  claim @has_added_object(before, head)

  cells = lists.cells(@nodes, head)
  is_flat = not cells.any(cell => @is_nested(cell.item))
  @tokens.push(:mark(:open_list))
  for _index, cell in cells {
    spec next = if _index == 0 { head } else { cells[_index - 1].rest }

    invariant @follows_layout(),
      @reader().place is :before_cell(_, _),
      @reader().subjects == before.subjects
    invariant @reader().outer == before.outer + [reading.place_after_object(@nodes, before.place)]
    invariant if _index < cells.size {
      @layout.is_in_list[next] and @layout.depths[next] == before.outer.size + 1
    }

    invariant every triple: Triple {
      @paid(before, triple)
        == Int(completed(before.place, head) == triple)
          - Int(completed(@reader().place, next) == triple)
    }

    @add_cell(cell, if is_flat { :gap(indent + 1) } else { :line(indent + 1) }, indent + 1)
  }

  spec after_cells = @reader()
  prove cells.size > 0 and cells[cells.size - 1].rest == reading.position_of(@nodes, rdf_nil)
  @tokens.push(if is_flat { :mark(:space) } else { :line(indent) })
  prove @reader() == Reader { ..after_cells, is_after_word: false }
  @tokens.push(:mark(:close_list))
}

fn Outline.add_cell(edit self, cell: Cell, separator: Token, indent: Size) {
  proved require separator is :gap(_) | :line(_), @awaits_cell(cell)
  claim @has_added_cell((old self).reader(), cell)

  @tokens.extend([separator, :cell(cell.position)])
  @add_object(cell.item, indent)
}

fn Outline.add_brackets(edit self, node: Size, indent: Size) {
  proved require @awaits_object(node), @layout.nests(node), not @layout.is_in_list[node]
  spec before = (old self).reader()
  claim @has_added_object(before, node)

  @tokens.push(:open_bracket(node))
  spec opened = @reader()
  prove every triple: Triple {
    @paid(before, triple)
      == Int(completed(before.place, node) == triple)
        - Int(triple.subject == node and is_true(@nodes, triple))
  }

  facts = @nodes[node].facts
  if not facts.is_empty() {
    is_flat = facts is [only] and not @is_nested(only.object)
    @tokens.push(if is_flat { :mark(:space) } else { :line(indent + 1) })
    prove @reader() == opened
    @add_facts(node, if is_flat { indent } else { indent + 1 })
    spec after_facts = @reader()
    @tokens.push(if is_flat { :mark(:space) } else { :line(indent) })
    prove @reader() == Reader { ..after_facts, is_after_word: false }
  }

  @tokens.push(:mark(:close_bracket))
}

pub spec fn can_be_outlined(nodes: [Node], layout: Layout) -> Bool {
  grouping.is_well_formed(nodes)
    and grouping.terms_fit_their_places(nodes)
    and nesting.is_sound(nodes, layout)
}

// The reader finds brackets and cells just where the layout has them, and at the same depths.
pub spec fn follows(nodes: [Node], layout: Layout, reader: Reader) -> Bool {
  (every node in reader.named {
    0 <= node < nodes.size and not is_unnamed(nodes, layout, node)
  })
    and every one in reader.unnamed {
      is_unnamed(nodes, layout, one.node)
        and layout.depths.get(one.node) == one.depth
        and layout.is_in_list.get(one.node) == one.is_cell
    }
}

pub spec fn is_unnamed(nodes: [Node], layout: Layout, position: Int) -> Bool {
  layout.nests(position)
    or (nodes.get(position) is some(node)
      and node.term is :blank(_)
      and not is_object(nodes, position))
}

pub spec fn is_object(nodes: [Node], position: Int) -> Bool {
  any node in nodes {
    any fact in node.facts { fact.object == position }
  }
}
