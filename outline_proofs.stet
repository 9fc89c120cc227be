// Proves that an outline states each fact once.
//
// A triple whose object is nested creates a debt: each of that node's facts has to be stated too.
// Writing an object pays all the debts that it creates. So a nested node's facts are stated as
// often as the one triple that refers to it, and by induction from the top level, that's once.

part of outline

// How many more times this triple has to be stated, for the nested nodes that have been begun.
spec fn debt(nodes: [Node], layout: Layout, stated: [Triple], triple: Triple) -> Int {
  is_owed = is_true(nodes, triple) and layout.nests(triple.subject)
  (if is_owed { times_as_object(stated, triple.subject) } else { 0 }) - stated.count_of(triple)
}

spec fn times_as_object(stated: [Triple], node: Int) -> Int {
  stated.count(triple => triple.object == node)
}

spec fn Outline.reader(self) -> Reader { reading.read(@nodes, @tokens) }

// How much of the debt for this triple has been paid since `before`.
spec fn Outline.paid(self, before: Reader, triple: Triple) -> Int {
  debt(@nodes, @layout, before.triples, triple) - debt(@nodes, @layout, @reader().triples, triple)
}

spec fn Outline.follows_layout(self) -> Bool { follows(@nodes, @layout, @reader()) }

// The triple that a reader would get from this object.
spec fn completed(place: Place, object: Int) -> Triple? {
  match place {
    :before_object(subject, predicate)
      | :before_item(subject, predicate)
      | :before_cell(subject, predicate) => Triple { subject, predicate, object }
    else => none
  }
}

spec fn Outline.awaits_fact(self, previous: Size?) -> Bool {
  match @reader().place {
    :after_bracket(_) | :before_predicate(_) => previous is none and not @reader().is_after_word
    :after_object(_, predicate) => previous is some(same) and same == predicate
    else => false
  }
}

spec fn Outline.has_led_to_object(self, before: Reader, predicate: Int) -> Bool {
  @follows_layout()
    and before.place is :after_bracket(subject)
      | :before_predicate(subject)
      | :after_object(subject, _)
    and @reader() == Reader {
      ..before,
      place: :before_object(subject, predicate),
      is_after_word: false,
      named: @reader().named,
    }
}

spec fn Outline.awaits_object(self, object: Int) -> Bool {
  @follows_layout()
    and @reader().place is :before_object(_, _) | :before_item(_, _)
    and not @reader().is_after_word
    and 0 <= object < @nodes.size
    and is_object(@nodes, object)
    and if @layout.nests(object) { @layout.depths.get(object) == @reader().outer.size + 1 }
}

spec fn Outline.has_added_object(self, before: Reader, object: Int) -> Bool {
  @follows_layout()
    and @reader().place == reading.place_after_object(@nodes, before.place)
    and @reader().outer == before.outer
    and @reader().subjects == before.subjects
    and every triple: Triple {
      @paid(before, triple) == Int(completed(before.place, object) == triple)
    }
}

spec fn Outline.awaits_cell(self, cell: Cell) -> Bool {
  @follows_layout()
    and @reader().place is :before_cell(_, _)
    and lists.describes(@nodes, cell)
    and @layout.is_in_list.get(cell.position) == true
    and @layout.depths.get(cell.position) == @reader().outer.size
}

// The cell's rdf:rest is still owed, until the next cell or the end of the list.
spec fn Outline.has_added_cell(self, before: Reader, cell: Cell) -> Bool {
  @follows_layout()
    and @reader().place is :before_cell(_, _)
    and @reader().outer == before.outer
    and @reader().subjects == before.subjects
    and every triple: Triple {
      @paid(before, triple)
        == Int(completed(before.place, cell.position) == triple)
          - Int(completed(@reader().place, cell.rest) == triple)
    }
}

spec fn Outline.is_between_statements(self) -> Bool {
  @reader().place is :between_statements
    and @reader().outer.is_empty()
    and not @reader().is_after_word
}

spec fn has_statements_up_to(nodes: [Node], layout: Layout, reader: Reader, end: Int) -> Bool {
  (every subject in reader.subjects {
    subject < end and not layout.nests(subject) and reader.subjects.count_of(subject) == 1
  })
    and every triple: Triple {
      is_done = is_true(nodes, triple) and triple.subject < end and not layout.nests(triple.subject)
      debt(nodes, layout, reader.triples, triple) == -Int(is_done)
    }
}

proof fn all_are_stated_once(nodes: [Node], layout: Layout, reader: Reader) {
  require nesting.is_sound(nodes, layout), has_statements_up_to(nodes, layout, reader, nodes.size)
  claim every triple: Triple {
    reader.triples.count_of(triple) == Int(is_true(nodes, triple))
  }

  prove every ranking: Ranking, triple: Triple {
    if nesting.rises(layout.parents, ranking.ranks) and is_true(nodes, triple) {
      reader.triples.count_of(triple) == 1
    }
  } by {
    is_stated_once(nodes, layout, reader, ranking.ranks, triple)
  }
}

proof fn is_stated_once(
  nodes: [Node],
  layout: Layout,
  reader: Reader,
  ranks: [Int],
  triple: Triple,
) {
  require nesting.is_sound(nodes, layout), has_statements_up_to(nodes, layout, reader, nodes.size)
  require nesting.rises(layout.parents, ranks), is_true(nodes, triple)
  decreases max(ranks[triple.subject], 0)
  claim reader.triples.count_of(triple) == 1

  node = triple.subject
  if layout.parents[node] is some(parent)
      and nodes[parent].facts.first_where(fact => fact.object == node) is some(link) {
    above = Triple { subject: parent, predicate: link.predicate, object: node }
    is_stated_once(nodes, layout, reader, ranks, above)

    prove every stated in reader.triples { (stated.object == node) == (stated == above) }
  }
}

proof fn nodes_are_kept_apart(nodes: [Node], layout: Layout, tokens: [Token]) {
  spec reader = reading.read(nodes, tokens)

  require nesting.is_sound(nodes, layout), has_statements_up_to(nodes, layout, reader, nodes.size)
  require follows(nodes, layout, reader)
  require every triple: Triple {
    reader.triples.count_of(triple) == Int(is_true(nodes, triple))
  }

  claim reading.keeps_nodes_apart(nodes, reader)

  prove every stated in reader.triples { is_true(nodes, stated) }

  prove every one in reader.unnamed {
    reader.unnamed.count(other => other.node == one.node) == 1
  } by {
    is_made_where_it_is_used(nodes, tokens, one.node)
    if reader.triples.first_where(triple => triple.object == one.node) is some(above) {
      prove layout.nests(one.node)
      prove every stated in reader.triples { (stated.object == one.node) == (stated == above) }
      prove times_as_object(reader.triples, one.node) == reader.triples.count_of(above)
    }
  }
}

proof fn is_made_where_it_is_used(nodes: [Node], tokens: [Token], node: Int) {
  spec reader = reading.read(nodes, tokens)
  claim reader.unnamed.count(one => one.node == node)
    <= times_as_object(reader.triples, node) + reader.subjects.count_of(node)

  if tokens.size > 0 {
    is_made_where_it_is_used(nodes, tokens[..tokens.size - 1], node)
  }
}
