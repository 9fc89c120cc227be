// Decides which anonymous nodes are written inside the node that refers to them.

import ./grouping { Node }
import ./lists
import ./terms { rdf_rest }

// How many brackets and parentheses may be open at once. Writing recurses, so the stack sets the
// upper limit.
pub type Depth = Int where 0 <= it <= 256

pub data Layout {
  // The node that each node is written inside, or none if it stands at the top level.
  parents: List<Size?>,
  // Whether each node is a cell of a list that's written in parentheses.
  is_in_list: List<Bool>,
}

pub fn plan(nodes: [Node], depth_limit: Depth) -> Layout {
  var candidates = sole_referrers(nodes)
  cut_cycles(nodes, edit candidates)
  parents = nest_from_top(nodes, candidates, depth_limit)
  Layout { parents, is_in_list: lists.find(nodes, parents) }
}

// For each anonymous node that's the object of exactly one triple, returns that triple's subject.
fn sole_referrers(nodes: [Node]) -> List<Size?> {
  var referrers = List<Size?>.filled(nodes.size, none), is_seen = List.filled(nodes.size, false)
  for subject, node in nodes {
    for fact in node.facts {
      is_sole = not is_seen[fact.object] and nodes[fact.object].term is :blank(_)
      referrers[fact.object] = if is_sole { subject } else { none }
      is_seen[fact.object] = true
    }
  }

  referrers
}

// Moves one node of each cycle to the top level, where the others can nest inside it.
fn cut_cycles(nodes: [Node], edit parents: List<Size?>) {
  // A walk up the parents that comes back to a node of its own has found a cycle.
  var walks = List<Size?>.filled(parents.size, none)
  for start in 0..parents.size {
    var at = start
    while walks[at] is none and parents[at] is some(parent) {
      walks[at] = start
      at = parent
    }

    if walks[at] == start { parents[best_to_label(nodes, parents, at)] = none }
  }
}

// Picks the first node of the cycle that `start` is on. It avoids cells, since a label on one would
// spoil its list.
fn best_to_label(nodes: [Node], parents: [Size?], start: Size) -> Size {
  var best = (true, start), at = start
  loop {
    at = parents[at] else panic("each node of a cycle has a parent")
    rank = (lists.cell_at(nodes, at) is not none, at)
    if rank < best { best = rank }
    if at == start { return best.1 }
  }
}

// Works down from the top level, and nests each candidate unless it would be too deep. One that
// would be goes to the top level, and its own candidates nest inside it there.
fn nest_from_top(nodes: [Node], candidates: [Size?], depth_limit: Depth) -> List<Size?> {
  may_be_in_list = lists.find(nodes, candidates)
  var parents = List<Size?>.filled(nodes.size, none)
  var is_placed = candidates.map(candidate => candidate is none), pending = List<(Size, Depth)>()
  for position in 0..nodes.size {
    if is_placed[position] { pending.push((position, 0)) }
  }

  while pending.pop() is some((parent, parent_depth)) {
    for fact in nodes[parent].facts {
      child = fact.object
      if is_placed[child] { continue }
      is_placed[child] = true

      // All the cells of a list share one pair of parentheses, however long it is.
      continues_list = may_be_in_list[parent]
        and parents[parent] is not none
        and nodes[fact.predicate].term.is_iri(rdf_rest)
      depth = if continues_list { parent_depth } else { parent_depth + 1 }
      if depth <= depth_limit {
        parents[child] = parent
        pending.push((child, depth))
      } else {
        pending.push((child, 0))
      }
    }
  }

  parents
}
