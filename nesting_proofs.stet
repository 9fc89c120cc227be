// Proves that the cells after a nested cell are nested too, so that their list is one level deep.

part of nesting

spec fn are_candidates(nodes: [Node], candidates: [Size?], may_be_in_list: [Bool]) -> Bool {
  grouping.is_well_formed(nodes)
    and are_sole_referrers(nodes, candidates)
    and lists.are_sound(nodes, candidates, may_be_in_list)
    and lists.are_just_the_chains(nodes, candidates, may_be_in_list)
}

spec fn nests_only_candidates(nodes: [Node], candidates: [Size?], parents: [Size?]) -> Bool {
  parents.size == nodes.size and candidates.size == nodes.size and every child, parent in parents {
    if parent is some(subject) {
      candidates[child] == subject and refers_to(nodes, subject, child)
    }
  }
}

// A candidate is only placed after the node that refers to it, and only nested in that node.
spec fn is_placed_from_top(
  nodes: [Node],
  candidates: [Size?],
  parents: [Size?],
  is_placed: [Bool],
) -> Bool {
  parents.size == candidates.size
    and is_placed.size == candidates.size
    and every n, candidate in candidates {
      (if candidate is some(above) {
        not is_placed[n] or is_placed.get(above) == true
      } else {
        is_placed[n]
      })
        and if parents[n] is some(parent) {
          candidate == parent and refers_to(nodes, parent, n) and is_placed[n]
        }
    }
}

// Each of these nodes has been placed, at the depth that's beside it.
spec fn are_placed_at(entries: [(Size, Depth)], is_placed: [Bool], depths: [Int]) -> Bool {
  depths.size == is_placed.size and every entry in entries {
    entry.0 < is_placed.size and is_placed[entry.0] and depths[entry.0] == entry.1
  }
}

// A nested cell whose next cell isn't nested has yet to place it. So in the end there are none.
spec fn loose_cells_wait(
  nodes: [Node],
  parents: [Size?],
  may_be_in_list: [Bool],
  is_placed: [Bool],
  pending: [(Size, Depth)],
  unfinished: Size?,
) -> Bool {
  every cell in 0..nodes.size {
    if loose_rest(nodes, parents, may_be_in_list, cell) is some(rest) {
      is_placed.get(rest) == false
        and (unfinished == cell or any entry in pending { entry.0 == cell })
    }
  }
}

// The next cell of a list, if this cell is nested and that one isn't.
spec fn loose_rest(nodes: [Node], parents: [Size?], may_be_in_list: [Bool], cell: Int) -> Size? {
  rest = try lists.rest_of(nodes, cell)
  are_cells = may_be_in_list.get(cell) == true and may_be_in_list.get(rest) == true
  if are_cells
      and parents.size == may_be_in_list.size
      and parents[cell] is not none
      and parents[rest] is none {
    rest
  } else {
    none
  }
}

proof fn lists_are_the_nested_cells(
  nodes: [Node],
  candidates: [Size?],
  parents: [Size?],
  may_be_in_list: [Bool],
  is_in_list: [Bool],
) {
  require are_candidates(nodes, candidates, may_be_in_list)
  require nests_only_candidates(nodes, candidates, parents), is_in_list.size == nodes.size
  require every n in 0..nodes.size { loose_rest(nodes, parents, may_be_in_list, n) is none }
  require every n, is_cell in is_in_list {
    is_cell == (may_be_in_list[n] and parents[n] is not none)
  }

  claim lists.are_sound(nodes, parents, is_in_list)
  claim lists.are_just_the_chains(nodes, parents, is_in_list)

  prove every n, is_cell in is_in_list { is_cell == lists.starts_chain(nodes, parents, n) } by {
    prove every length: lists.Length {
      lists.is_chain(nodes, parents, n, length.cells)
        == (parents[n] is not none and lists.is_chain(nodes, candidates, n, length.cells))
    } by {
      chain_is_nested_whole(nodes, candidates, parents, may_be_in_list, n, length.cells)
    }
  }
}

proof fn chain_is_nested_whole(
  nodes: [Node],
  candidates: [Size?],
  parents: [Size?],
  may_be_in_list: [Bool],
  at: Int,
  length: Int,
) {
  require candidates.size == nodes.size,
    parents.size == nodes.size,
    may_be_in_list.size == nodes.size,
    0 <= at < nodes.size
  require every n, parent in parents { parent is none or candidates[n] is not none }
  require lists.are_just_the_chains(nodes, candidates, may_be_in_list)
  require every n in 0..nodes.size { loose_rest(nodes, parents, may_be_in_list, n) is none }
  decreases length
  claim lists.is_chain(nodes, parents, at, length)
    == (parents[at] is not none and lists.is_chain(nodes, candidates, at, length))

  if length > 1 and lists.rest_of(nodes, at) is some(rest) and rest < nodes.size {
    chain_is_nested_whole(nodes, candidates, parents, may_be_in_list, rest, length - 1)
  }
}

proof fn referrers_are_sole(nodes: [Node], parents: [Size?]) {
  require parents.size == nodes.size
  require every child, parent in parents {
    if parent is some(subject) {
      references(nodes, child) == 1 and refers_to(nodes, subject, child)
    }
  }

  claim are_sole_referrers(nodes, parents)
}
