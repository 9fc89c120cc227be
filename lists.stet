// Recognizes the chains of cells that can be written in parentheses.

import ./grouping { Node, has_iri }
import ./nesting { are_sole_referrers }
import ./terms { rdf_first, rdf_nil, rdf_rest }

pub data Cell { position: Size, item: Size, rest: Size }

// Returns none unless the node has one rdf:first, one rdf:rest and no other facts.
pub fn cell_at(nodes: [Node], position: Size) -> Cell? {
  claim if grouping.is_well_formed(nodes) { result?.rest == rest_of(nodes, position) }

  // Facts are sorted by predicate, so these two can only come in this order.
  [first, rest] = nodes[position].facts else return none
  if not nodes[first.predicate].term.is_iri(rdf_first) { return none }
  if not nodes[rest.predicate].term.is_iri(rdf_rest) { return none }
  Cell { position, item: first.object, rest: rest.object }
}

// Says of each node whether it's a cell of a list: it's nested, and its rest is rdf:nil or another
// such cell. A list has nowhere to put a label, so a cell that needs one can't be in it.
pub fn find(nodes: [Node], parents: [Size?]) -> List<Bool> {
  proved require grouping.is_well_formed(nodes), are_sole_referrers(nodes, parents)
  claim are_sound(nodes, parents, result)
  claim are_just_the_chains(nodes, parents, result)

  var is_in_list = List.filled(nodes.size, false)
  spec var lengths = nodes.map(_ => 0)
  for start in 0..nodes.size {
    invariant lengths.size == nodes.size

    // Each node that's marked so far really does begin a chain.
    invariant every n in 0..nodes.size {
      if is_in_list[n] { is_chain(nodes, parents, n, lengths[n]) }
    }

    // No list is missed: each one that ends before `start` has been followed back to its head.
    invariant every n in 0..nodes.size { not is_overlooked(nodes, parents, is_in_list, n, start) }

    // A list is found from its last cell back to its first, which takes linear time.
    var at = start
    while not is_in_list[at] and parents[at] is some(parent) and cell_at(nodes, at) is some(cell) {
      decreases is_in_list.count(is_found => not is_found)
      invariant at == start or is_in_list[start]

      // Each cell that has been found starts a clean chain.
      invariant every n in 0..nodes.size {
        if is_in_list[n] { is_chain(nodes, parents, n, lengths[n]) }
      }

      invariant every n in 0..nodes.size {
        n == at or not is_overlooked(nodes, parents, is_in_list, n, start)
      }

      if not (is_in_list[cell.rest] or nodes[cell.rest].term.is_iri(rdf_nil)) { break }
      spec lengths =
        lengths.with_item_at(at, if is_in_list[cell.rest] { lengths[cell.rest] + 1 } else { 1 })
      is_in_list[at] = true
      at = parent
    }
  }

  prove every n in 0..nodes.size { is_in_list[n] == starts_chain(nodes, parents, n) } by {
    prove every length: Length {
      if is_chain(nodes, parents, n, length.cells) { is_in_list[n] }
    } by {
      chain_is_found(nodes, parents, is_in_list, n, length.cells)
    }
  }

  is_in_list
}

// Returns the cells of a list that `find` has found.
pub fn cells(nodes: [Node], head: Size) -> List<Cell> {
  claim are_linked(nodes, head, result)
  claim has_iri(nodes, result.last()?.rest else head, rdf_nil)

  var found = List<Cell>(), at = head
  while not nodes[at].term.is_iri(rdf_nil) {
    invariant are_linked(nodes, head, found), at == (found.last()?.rest else head)

    cell = cell_at(nodes, at) else panic("a list has only cells, up to its rdf:nil")
    found.push(cell)
    at = cell.rest
  }

  found
}

pub spec fn are_linked(nodes: [Node], head: Size, chain: [Cell]) -> Bool {
  every index, cell in chain {
    cell.position == (if index == 0 { head } else { chain[index - 1].rest })
      and describes(nodes, cell)
      and not has_iri(nodes, cell.position, rdf_nil)
  }
}

pub spec fn describes(nodes: [Node], cell: Cell) -> Bool {
  nodes.get(cell.position) is some(node)
    and node.facts is [first, rest]
    and first.object == cell.item
    and rest.object == cell.rest
}

// Parentheses state a first and a rest for each cell, and end in rdf:nil. Any other fact about a
// cell would be lost, and so would a reference to one from outside its list.
pub spec fn are_sound(nodes: [Node], parents: [Size?], is_in_list: [Bool]) -> Bool {
  is_in_list.size == nodes.size and every position, node in nodes {
    if is_in_list[position] {
      parents.get(position) is some(parent)
        and parent is not none
        and node.facts is [first, rest]
        and has_iri(nodes, first.predicate, rdf_first)
        and has_iri(nodes, rest.predicate, rdf_rest)
        and (has_iri(nodes, rest.object, rdf_nil) or is_in_list.get(rest.object) == true)
    }
  }
}

// The object of a node's rdf:rest, if its only other fact is an rdf:first, in either order.
pub spec fn rest_of(nodes: [Node], position: Int) -> Size? {
  node = try nodes.get(position)
  [one, other] = node.facts else return none
  if has_iri(nodes, one.predicate, rdf_first) and has_iri(nodes, other.predicate, rdf_rest) {
    other.object
  } else if has_iri(nodes, one.predicate, rdf_rest) and has_iri(nodes, other.predicate, rdf_first) {
    one.object
  } else {
    none
  }
}

// Whether this many nested cells lead from `at` to rdf:nil. A ring of cells has no such length.
pub spec fn is_chain(nodes: [Node], parents: [Size?], at: Int, length: Int) -> Bool {
  decreases length

  length >= 1
    and 0 <= at < parents.size
    and parents[at] is not none
    and rest_of(nodes, at) is some(rest)
    and if length == 1 {
      has_iri(nodes, rest, rdf_nil)
    } else {
      is_chain(nodes, parents, rest, length - 1)
    }
}

pub spec data Length { cells: Int }

pub spec fn starts_chain(nodes: [Node], parents: [Size?], at: Int) -> Bool {
  any length: Length { is_chain(nodes, parents, at, length.cells) }
}

// Every list is a chain that ends in rdf:nil, and every such chain is a list.
pub spec fn are_just_the_chains(nodes: [Node], parents: [Size?], is_in_list: [Bool]) -> Bool {
  every position, is_cell in is_in_list { is_cell == starts_chain(nodes, parents, position) }
}

// Whether `find` should have found this cell, once it has started from this many nodes.
spec fn is_overlooked(
  nodes: [Node],
  parents: [Size?],
  is_in_list: [Bool],
  at: Int,
  starts: Int,
) -> Bool {
  is_in_list.get(at) == false
    and at < parents.size
    and parents[at] is not none
    and rest_of(nodes, at) is some(rest)
    and (is_in_list.get(rest) == true or (at < starts and has_iri(nodes, rest, rdf_nil)))
}

proof fn chain_is_found(nodes: [Node], parents: [Size?], is_in_list: [Bool], at: Int, length: Int) {
  require is_in_list.size == nodes.size, is_chain(nodes, parents, at, length)
  require every n in 0..nodes.size { not is_overlooked(nodes, parents, is_in_list, n, nodes.size) }
  decreases length
  claim is_in_list.get(at) == true

  if length > 1 and rest_of(nodes, at) is some(rest) {
    chain_is_found(nodes, parents, is_in_list, rest, length - 1)
  }
}
