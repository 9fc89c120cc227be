// Recognizes the chains of cells that can be written in parentheses.

import ./grouping { Node, has_iri }
import ./terms { rdf_first, rdf_nil, rdf_rest }

pub data Cell { item: Size, rest: Size }

// Returns none unless the node has one rdf:first, one rdf:rest and no other facts.
pub fn cell_at(nodes: [Node], position: Size) -> Cell? {
  // Facts are sorted by predicate, so these two can only come in this order.
  [first, rest] = nodes[position].facts else return none
  if not nodes[first.predicate].term.is_iri(rdf_first) { return none }
  if not nodes[rest.predicate].term.is_iri(rdf_rest) { return none }
  Cell { item: first.object, rest: rest.object }
}

// Says of each node whether it's a cell of a list: it's nested, and its rest is rdf:nil or another
// such cell. A list has nowhere to put a label, so a cell that needs one can't be in it.
pub fn find(nodes: [Node], parents: [Size?]) -> List<Bool> {
  claim are_sound(nodes, parents, result)

  var is_in_list = List.filled(nodes.size, false)
  for start in 0..nodes.size {
    // A list is found from its last cell back to its first, which takes linear time.
    var at = start
    while not is_in_list[at] and parents[at] is some(parent) and cell_at(nodes, at) is some(cell) {
      if not (is_in_list[cell.rest] or nodes[cell.rest].term.is_iri(rdf_nil)) { break }
      is_in_list[at] = true
      at = parent
    }
  }

  is_in_list
}

// Returns the items of a list that `find` has found.
pub fn items(nodes: [Node], head: Size) -> List<Size> {
  var found = List<Size>(), at = head
  while not nodes[at].term.is_iri(rdf_nil) {
    cell = cell_at(nodes, at) else panic("a list has only cells, up to its rdf:nil")
    found.push(cell.item)
    at = cell.rest
  }

  found
}

// Parentheses state a first and a rest for each cell, and end in rdf:nil. Any other fact about a
// cell would be lost, and so would a reference to one from outside its list.
pub spec fn are_sound(nodes: [Node], parents: [Size?], is_in_list: [Bool]) -> Bool {
  is_in_list.size == nodes.size and every position, node in nodes {
    if is_in_list[position] {
      parents.get(position) is some(parent)
        and parent is not none
        and node.facts is [first, rest]
        and has_iri(nodes, first.predicate, rdf_first)
        and has_iri(nodes, rest.predicate, rdf_rest)
        and (has_iri(nodes, rest.object, rdf_nil) or is_in_list.get(rest.object) == true)
    }
  }
}
