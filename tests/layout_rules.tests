// The rules for nesting and for lists, as a reader of the document can check them.

import turtle { Term }
import ./reader { Document, Triple, has_label, rdf }

pub type Fault = too_deep | needless_label | wrong_label_on_cycle | spoiled_list | unfolded_chain

type Index { by_subject: Map<Term, List<Triple>>, by_object: Map<Term, List<Triple>> }

pub fn fault(document: Document, depth_limit: Int) -> Fault? {
  if document.depths.any((_, depth) => depth > depth_limit) { return :too_deep }

  index = Index {
    by_subject: document.triples.group_by(triple => triple.subject),
    by_object: document.triples.group_by(triple => triple.object),
  }

  if index.by_subject.any((node, _) => has_label(node) and not index.by_object.has(node)) {
    return :needless_label
  }

  for node, _ in index.by_object {
    if index.had_room(node, document, depth_limit) {
      // Only one node of a cycle needs a label, and it isn't a cell if it needn't be.
      others = index.cycle(node) else return :needless_label
      if others.any(other => index.had_room(other, document, depth_limit)) {
        return :needless_label
      }

      if index.rest(node) is not none and others.any(other => index.rest(other) is none) {
        return :wrong_label_on_cycle
      }

      // No other place for the label would have left more cells in parentheses.
      cycle = others + [node]
      folded = index.cells_folded(cycle, node)
      if others.any(other => index.cells_folded(cycle, other) > folded) { return :spoiled_list }
    } else if document.depths.has(node)
        and not document.cells.has(node)
        and index.starts_clean_chain(node) {
      return :unfolded_chain
    }
  }

  none
}

// Whether the node has a label, though it's referenced once, and wouldn't have been too deep there.
fn Index.had_room(self, node: Term, document: Document, depth_limit: Int) -> Bool {
  has_label(node)
    and @sole_referrer(node) is some(referrer)
    and (document.depths.get(referrer) else 0) < depth_limit
}

fn Index.sole_referrer(self, node: Term) -> Term? {
  references = try @by_object.get(node)
  [only] = references else return none
  if node is :blank(_) { only.subject } else { none }
}

// Returns a node's rdf:rest, if it has one of those, one rdf:first and no other facts.
fn Index.rest(self, node: Term) -> Term? {
  facts = try @by_subject.get(node)
  if facts.size != 2 or not facts.any(fact => fact.predicate == "{rdf}first") { return none }
  facts.first_where(fact => fact.predicate == "{rdf}rest")?.object
}

// A cell that has a label spoils its chain only if it's shared, or is on a cycle. Depth is no
// excuse, since a whole list is one level.
fn Index.starts_clean_chain(self, node: Term) -> Bool {
  var at = node
  while @sole_referrer(at) is not none and not (has_label(at) and @cycle(at) is not none) {
    at = @rest(at) else return false
  }

  at == :iri("{rdf}nil")
}

// Counts the nodes of a cycle that can be in lists, if this is the one with a label.
fn Index.cells_folded(self, cycle: [Term], labeled: Term) -> Int {
  cycle.count(node => {
    var at = node
    while at != labeled and @sole_referrer(at) is not none { at = @rest(at) else return false }
    at == :iri("{rdf}nil")
  })
}

// Returns the other nodes of the cycle that `start` is on, if each is referenced only once.
fn Index.cycle(self, start: Term) -> List<Term>? {
  var others = Set<Term>(), at = try @sole_referrer(start)
  while at != start {
    if not others.add(at) { return none }
    at = try @sole_referrer(at)
  }

  others.keys()
}

fn fault_in(statements: Str, depth_limit: Int) -> Fault? {
  fault(reader.read("@prefix : <{rdf}> . {statements}"), depth_limit)
}

test fault_in {
  ":s :p [ :p ( 1 2 3 ) ] .", 2                          => none
  ":s :p [ :p ( 1 2 3 ) ] .", 1                          => :too_deep
  ":s :p ( [] ) .", 1                                    => :too_deep
  "[] :p () .", 0                                        => none
  ":s :p [ :p _:a ] .", 1                                => none
  ":s :p [ :p _:a ] .", 2                                => :needless_label
  "_:a :p :o .", 0                                       => :needless_label
  "_:a :p _:b . _:b :p _:a .", 0                         => none
  "_:a :p _:b . _:b :p _:a .", 1                         => :needless_label
  "_:a :p ( _:a ) .", 9                                  => none
  "_:a :first [ :p _:a ] ; :rest () .", 9                => :wrong_label_on_cycle
  "_:a :first [ :first _:a ; :rest :o ] ; :rest () .", 9 => :spoiled_list
  ":s :p [ :first 1 ; :rest ( 2 ) ] .", 9                => :unfolded_chain
  ":s :p [ :first 1 ; :rest :o ] .", 9                   => none
}
