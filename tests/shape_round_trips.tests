// Writes generated chains, cycles and lists, and reads them back.

import turtle { Term }
import ./checks { expect_round_trip }
import ./graphs { graph_of }
import ./reader { Triple, xsd }
import ./vocabulary { Name, Property, fact, node }

type Step = link(Name, Property, Name) | value(Name, Property, Bool) | cell(Name, Name, Name)
type Steps = List<Step> where it.size <= 12

fn triples_of(step: Step) -> List<Triple> {
  match step {
    :link(subject, property, object) => [fact(subject, property, node(object))]
    :value(subject, property, flag) => [fact(subject, property, :typed("{flag}", "{xsd}boolean"))]
    :cell(cell, item, rest) => [fact(cell, :first, node(item)), fact(cell, :rest, node(rest))]
  }
}

test "a graph of any shape reads back the same" (steps: Steps) {
  for depth_limit in [0, 1, 2, 32] { expect_round_trip(steps.flat_map(triples_of), depth_limit) }
}

fn referrers(triples: Set<Triple>, node: Term) -> List<Term> {
  triples.filter_map(triple => if triple.object == node { triple.subject } else { none })
}

// Returns the nodes of the cycle that `start` is on, if each is anonymous and referenced only once.
fn closed_cycle(triples: Set<Triple>, start: Term) -> List<Term>? {
  var path: List<Term> = [start]
  for at in 0..triples.size {
    [referrer] = referrers(triples, path[at]) else return none
    if referrer is not :blank(_) { return none }
    if referrer == start { return path }
    path.push(referrer)
  }

  none
}

// A writer that never nested anything would meet the proved claims, but would fail this.
test "only a shared node, or one node of a cycle, has a label" (steps: Steps) {
  triples = Set.of(steps.flat_map(triples_of))
  text = graph_of(triples.keys()).to_turtle()
  blanks = Name.all.filter(name => node(name) is :blank(_))
  labeled = blanks.filter(name => text.contains("_:{name.name}")).map(node)
  for blank in blanks.map(node) {
    if closed_cycle(triples, blank) is some(cycle) {
      expect cycle.count(member => labeled.has(member)) == 1
    } else {
      expect labeled.has(blank) == (referrers(triples, blank).size > 1)
    }
  }
}

test "a chain, a cycle and a list that pass the depth limit read back the same" {
  (size, property) = (300, each(Property.other, :first, :rest))
  last_link: Term = each(node(:nil), :blank("0"))
  var triples: List<Triple> = [fact(:web, :other, each(:blank("0"), node(:nil)))]
  for n in 0..size {
    link = fact(:a, property, if n < size - 1 { :blank("{n + 1}") } else { last_link })
    number = fact(:a, if property == :first { :kind } else { :first }, :string("{n}"))
    for triple in [link, number] { triples.push(Triple { ..triple, subject: :blank("{n}") }) }
  }

  expect_round_trip(triples, each(32, 256))
}

// The ways in which one node of a cycle can lead to the next.
type Link = by_property | as_last_item | as_item_of_broken_list | as_rest

test "a cycle of any mix of cells and other nodes folds as many cells as it can" {
  names = Name.all[..each(1..=5)]
  var steps = List<Step>()
  for index, name in names {
    next = names[(index + 1) % names.size]
    steps.push(match each(Link.all) {
      :by_property => :link(name, :other, next)
      :as_last_item => :cell(name, next, :nil)
      :as_item_of_broken_list => :cell(name, next, :web)
      :as_rest => :cell(name, :web, next)
    })
  }

  expect_round_trip(steps.flat_map(triples_of))
}

// Random triples seldom form a whole list, so this starts with one and damages it.
test "a list reads back the same, whichever triple is added to it or swapped in" {
  chain = [
    Step.link(:web, :other, :a),
    :cell(:a, :d, :b),
    :cell(:b, :nil, :c),
    :cell(:c, :web, :nil),
  ]
  whole = chain.flat_map(triples_of)
  for subject in Name.all {
    for property in Property.all {
      for object in Name.all {
        extra = fact(subject, property, node(object))
        expect_round_trip(whole + [extra])
        for lost in 0..whole.size {
          expect_round_trip(whole[..lost] + whole[lost + 1..] + [extra])
        }
      }
    }
  }
}
