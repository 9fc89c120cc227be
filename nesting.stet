// Decides which anonymous nodes are written inside the node that refers to them.

part nesting_proofs

import ./grouping { Node }
import ./lists
import ./terms { rdf_rest }

// How many brackets and lists a node may be inside. Writing recurses, so the stack sets the upper
// limit.
pub type Depth = Int where 0 <= it <= 256

pub data Layout {
  // The node that each node is written inside, or none if it stands at the top level.
  parents: List<Size?>,
  // Whether each node is a cell of a list that's written in parentheses.
  is_in_list: List<Bool>,
  // How many brackets and lists each node is inside, counting its own.
  depths: ProofOnly<List<Int>>,
}

pub fn plan(nodes: [Node], depth_limit: Depth) -> Layout {
  proved require grouping.is_well_formed(nodes)
  claim is_sound(nodes, result)
  claim lists.are_just_the_chains(nodes, result.parents, result.is_in_list)
  claim every depth in result.depths { depth <= depth_limit }

  var candidates = sole_referrers(nodes)
  proof referrers_are_sole(nodes, candidates)

  // The lists are found twice, since they decide where a cycle is cut, and a cut can shorten them.
  is_in_uncut_list = lists.find(nodes, candidates)
  cut_cycles(nodes, is_in_uncut_list, edit candidates)
  may_be_in_list = lists.find(nodes, candidates)
  nest_from_top(nodes, candidates, may_be_in_list, depth_limit)
}

// For each anonymous node that's the object of exactly one triple, returns that triple's subject.
fn sole_referrers(nodes: [Node]) -> List<Size?> {
  claim result.size == nodes.size
  claim every position, referrer in result {
    (referrer is not none) == is_referenced_once(nodes, position)
  }

  claim every position, referrer in result {
    if referrer is some(subject) { refers_to(nodes, subject, position) }
  }

  var referrers = List<Size?>.filled(nodes.size, none), is_seen = List.filled(nodes.size, false)
  for subject, node in nodes {
    invariant every n in 0..nodes.size {
      is_seen[n] == (references(nodes[..subject], n) > 0)
        and (referrers[n] is not none)
          == (nodes[n].term is :blank(_) and references(nodes[..subject], n) == 1)
    }

    for index, fact in node.facts {
      invariant every n in 0..nodes.size {
        so_far =
          references(nodes[..subject], n) + node.facts[..index].count(each => each.object == n)
        is_seen[n] == (so_far > 0)
          and (referrers[n] is not none) == (nodes[n].term is :blank(_) and so_far == 1)
      }

      is_sole = not is_seen[fact.object] and nodes[fact.object].term is :blank(_)
      referrers[fact.object] = if is_sole { subject } else { none }
      is_seen[fact.object] = true
    }
  }

  referrers
}

// Moves one node of each cycle to the top level, where the others can nest inside it.
fn cut_cycles(nodes: [Node], is_in_uncut_list: [Bool], edit parents: List<Size?>) {
  claim parents.size == (old parents).size
  claim every position, parent in parents { parent is none or parent == (old parents)[position] }

  // A walk up the parents that comes back to a node of its own has found a cycle.
  var walks = List<Size?>.filled(parents.size, none)
  for start in 0..parents.size {
    var at = start
    while walks[at] is none and parents[at] is some(parent) {
      walks[at] = start
      at = parent
    }

    if walks[at] == start {
      parents[best_to_label(nodes, is_in_uncut_list, parents, at)] = none
    }
  }
}

// Picks a node of the cycle that `start` is on: the first of those whose label spoils the least.
fn best_to_label(nodes: [Node], is_in_uncut_list: [Bool], parents: [Size?], start: Size) -> Size {
  var best = (Int(Role.later_cell), start), at = start
  loop {
    parent = parents[at] else panic("each node of a cycle has a parent")
    choice = (Int(role_of(nodes, is_in_uncut_list, at, parent)), at)
    if choice < best { best = choice }
    if parent == start { return best.1 }
    at = parent
  }
}

// From the best place for a label to the worst. A label takes its cell out of the list, along with
// all the cells before it.
type Role = plain | cell_of_no_list | first_cell | later_cell

fn role_of(nodes: [Node], is_in_uncut_list: [Bool], position: Size, parent: Size) -> Role {
  if lists.cell_at(nodes, position) is none { return :plain }
  if not is_in_uncut_list[position] { return :cell_of_no_list }
  continues_list = is_in_uncut_list[parent] and lists.cell_at(nodes, parent)?.rest == position
  if continues_list { :later_cell } else { :first_cell }
}

// Works down from the top level, and nests each candidate unless it would be too deep. One that
// would be goes to the top level, and its own candidates nest inside it there.
fn nest_from_top(
  nodes: [Node],
  candidates: [Size?],
  may_be_in_list: [Bool],
  depth_limit: Depth,
) -> Layout {
  proved require are_candidates(nodes, candidates, may_be_in_list)
  claim nests_only_candidates(nodes, candidates, result.parents), has_no_cycle(result.parents)
  claim lists.are_sound(nodes, result.parents, result.is_in_list)
  claim lists.are_just_the_chains(nodes, result.parents, result.is_in_list)
  claim are_depths(nodes, result.parents, result.is_in_list, result.depths)
  claim every depth in result.depths { depth <= depth_limit }

  var parents = List<Size?>.filled(nodes.size, none)
  var is_placed = candidates.map(candidate => candidate is none), pending = List<(Size, Depth)>()
  for position in 0..nodes.size {
    if is_placed[position] { pending.push((position, 0)) }
  }

  spec var ranks = nodes.map(_ => 0), depths = nodes.map(_ => 0)
  while pending.pop() is some((parent, parent_depth)) {
    invariant is_placed_from_top(nodes, candidates, parents, is_placed)
    invariant are_placed_at(pending, is_placed, depths)
    invariant loose_cells_wait(nodes, parents, may_be_in_list, is_placed, pending, none)

    for _index, fact in nodes[parent].facts {
      // A cell's rdf:rest is its second fact, so until then it waits as the pending nodes do.
      spec unfinished = if _index < 2 { parent } else { none }

      invariant is_placed_from_top(nodes, candidates, parents, is_placed), rises(parents, ranks)
      invariant are_placed_at(pending + [(parent, parent_depth)], is_placed, depths)
      invariant loose_cells_wait(nodes, parents, may_be_in_list, is_placed, pending, unfinished)
      invariant are_depths(nodes, parents, may_be_in_list, depths)
      invariant every depth in depths { depth <= depth_limit }

      child = fact.object
      if is_placed[child] { continue }
      is_placed[child] = true

      // All the cells of a list share one pair of parentheses, however long it is.
      is_cell = may_be_in_list[parent] and parents[parent] is not none
      continues_list = is_cell and nodes[fact.predicate].term.is_iri(rdf_rest)
      depth = if continues_list { parent_depth } else { parent_depth + 1 }
      if depth <= depth_limit {
        parents[child] = parent
        spec ranks = ranks.with_item_at(child, ranks[parent] + 1)
        spec depths = depths.with_item_at(child, depth)
        pending.push((child, depth))
      } else {
        pending.push((child, 0))
      }
    }
  }

  // The depth limit only takes cells off the front of a list, so the rest of it is still one.
  is_in_list = List.filled_by(nodes.size, n => may_be_in_list[n] and parents[n] is not none)
  proof lists_are_the_nested_cells(nodes, candidates, parents, may_be_in_list, is_in_list)
  Layout { parents, is_in_list, depths: proof_only(depths) }
}

pub spec fn is_sound(nodes: [Node], layout: Layout) -> Bool {
  are_sole_referrers(nodes, layout.parents)
    and has_no_cycle(layout.parents)
    and lists.are_sound(nodes, layout.parents, layout.is_in_list)
    and are_depths(nodes, layout.parents, layout.is_in_list, layout.depths)
    and every child, parent in layout.parents {
      if parent is some(subject) {
        is_referenced_once(nodes, child) and refers_to(nodes, subject, child)
      }
    }
}

pub spec fn Layout.nests(self, position: Int) -> Bool {
  0 <= position < @parents.size and @parents[position] is not none
}

// The number of triples whose object is the node at this position.
pub spec fn references(nodes: [Node], position: Int) -> Int {
  nodes.sum(node => node.facts.count(fact => fact.object == position))
}

pub spec fn is_referenced_once(nodes: [Node], position: Int) -> Bool {
  nodes.get(position) is some(node) and node.term is :blank(_) and references(nodes, position) == 1
}

pub spec fn refers_to(nodes: [Node], subject: Int, object: Int) -> Bool {
  nodes.get(subject) is some(node) and any fact in node.facts { fact.object == object }
}

// Only its parent refers to a node that has one, and only by one fact.
pub spec fn are_sole_referrers(nodes: [Node], parents: [Size?]) -> Bool {
  parents.size == nodes.size and every subject, node in nodes {
    every j, fact in node.facts {
      if fact.object < parents.size and parents[fact.object] is some(parent) {
        parent == subject and every i in 0..j { node.facts[i].object != fact.object }
      }
    }
  }
}

pub spec data Ranking { ranks: List<Int> }

// If each node can be given a higher rank than its parent, then none is inside itself, and going
// from parent to parent always leads to a node that stands at the top level.
pub spec fn has_no_cycle(parents: [Size?]) -> Bool {
  any ranking: Ranking { rises(parents, ranking.ranks) }
}

pub spec fn rises(parents: [Size?], ranks: [Int]) -> Bool {
  ranks.size == parents.size and every child, parent in parents {
    if parent is some(above) { above < ranks.size and 0 <= ranks[above] < ranks[child] }
  }
}

// A nested node is one deeper than its parent, unless it's the next cell of its parent's list.
pub spec fn are_depths(nodes: [Node], parents: [Size?], is_in_list: [Bool], depths: [Int]) -> Bool {
  depths.size == parents.size and is_in_list.size == parents.size and every child, depth in depths {
    if parents[child] is some(above) {
      above < depths.size
        and depth
          == depths[above] + Int(
            not (is_in_list[above]
              and parents[above] is not none
              and lists.rest_of(nodes, above) == child)
          )
    } else {
      depth == 0
    }
  }
}
