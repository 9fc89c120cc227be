// Proves that the cells after a nested cell are nested too, so that their list is one level deep.

part of nesting

// A candidate is only placed after the node that refers to it, and only nested in that node.
spec fn is_placed_from_top(
  nodes: [Node],
  candidates: [Size?],
  parents: [Size?],
  is_placed: [Bool],
) -> Bool {
  parents.size == candidates.size
    and is_placed.size == candidates.size
    and every n, candidate in candidates {
      (if candidate is some(above) {
        not is_placed[n] or is_placed.get(above) == true
      } else {
        is_placed[n]
      })
        and if parents[n] is some(parent) {
          candidate == parent and refers_to(nodes, parent, n) and is_placed[n]
        }
    }
}

// The next cell of a list, if this cell is nested and that one isn't.
spec fn loose_rest(nodes: [Node], parents: [Size?], may_be_in_list: [Bool], cell: Int) -> Size? {
  rest = try lists.rest_of(nodes, cell)
  are_cells = may_be_in_list.get(cell) == true and may_be_in_list.get(rest) == true
  if are_cells
      and parents.size == may_be_in_list.size
      and parents[cell] is not none
      and parents[rest] is none {
    rest
  } else {
    none
  }
}

proof fn chain_is_nested_whole(
  nodes: [Node],
  candidates: [Size?],
  parents: [Size?],
  may_be_in_list: [Bool],
  at: Int,
  length: Int,
) {
  require candidates.size == nodes.size,
    parents.size == nodes.size,
    may_be_in_list.size == nodes.size,
    0 <= at < nodes.size
  require every n, parent in parents { parent is none or candidates[n] is not none }
  require lists.are_just_the_chains(nodes, candidates, may_be_in_list)
  require every n in 0..nodes.size { loose_rest(nodes, parents, may_be_in_list, n) is none }
  decreases length
  claim lists.is_chain(nodes, parents, at, length)
    == (parents[at] is not none and lists.is_chain(nodes, candidates, at, length))

  if length > 1 and lists.rest_of(nodes, at) is some(rest) and rest < nodes.size {
    chain_is_nested_whole(nodes, candidates, parents, may_be_in_list, rest, length - 1)
  }
}

proof fn referrers_are_sole(nodes: [Node], parents: [Size?]) {
  require parents.size == nodes.size
  require every child, parent in parents {
    if parent is some(subject) {
      references(nodes, child) == 1 and refers_to(nodes, subject, child)
    }
  }

  claim are_sole_referrers(nodes, parents)
}
