// What the tests expect of every document, using only the package's public calls and the reader.

import codec
import random
import turtle { Depth, Term }
import ./graphs { graph_of }
import ./layout_rules
import ./prefix_rules
import ./reader { Triple, has_label, xsd }
import ./style_rules { Model }

pub fn expect_round_trip(triples: [Triple], depth_limit: Depth = 32, model: Model = Model {}) {
  style = model.style()
  text = graph_of(triples).to_turtle(depth_limit, style)
  expect states_exactly(text, triples)
  expect graph_of(triples.reversed()).to_turtle(depth_limit, style) == text
  for seed in 0..2 {
    reordered = Model { ..model, prefixes: shuffled(model.prefixes, seed) }.style()
    expect graph_of(shuffled(triples, seed)).to_turtle(depth_limit, reordered) == text
  }

  document = reader.read(text)
  expect layout_rules.fault(document, depth_limit) == none
  expect prefix_rules.fault(document, model) == none
  expect style_rules.fault(text, document, model) == none
}

fn shuffled<T>(take items: List<T>, seed: Int) -> List<T> {
  var rng = random.new(seed)
  rng.shuffle(edit items)
  items
}

// Whether the document states each distinct triple once and nothing else. A label says which node
// it stands for, and the nodes without one form trees, so no renaming has to be searched for.
pub fn states_exactly(text: Str, triples: [Triple]) -> Bool {
  stated = reader.read(text).triples
  wanted = Set.of(triples.map(as_read)).keys()
  labeled = Set.of(stated.flat_map(triple => [triple.subject, triple.object]).filter(has_label))
  stated.size == wanted.size
    and trees(stated, labeled) is some(found)
    and trees(wanted, labeled) == found
}

fn as_read(triple: Triple) -> Triple {
  Triple { ..triple, subject: term_as_read(triple.subject), object: term_as_read(triple.object) }
}

fn term_as_read(term: Term) -> Term {
  match term {
    :typed(text, datatype) if datatype == "{xsd}string" => :string(text)
    :blank(label) if not is_kept(label) => :blank("x.0{codec.hex(label)}")
    else => term
  }
}

fn is_kept(label: Str) -> Bool {
  not label.is_empty()
    and not label.starts_with("-")
    and label.bytes.all(c => c is 'a'..='z' | 'A'..='Z' | '0'..='9' | '_' | '-')
}

// Describes each subject, with the facts of a node that has no label in place of that node. Returns
// none if two triples share such a node.
fn trees(triples: [Triple], labeled: Set<Term>) -> List<Text>? {
  var inner = Set<Term>()
  for triple in triples {
    if is_unnamed(triple.object, labeled) and not inner.add(triple.object) { return none }
  }

  facts = triples.group_by(triple => triple.subject)
  roots = facts.keys().filter(subject => not inner.has(subject))
  roots.map(root => name(root, labeled) + tree(root, facts, labeled)).sorted()
}

fn tree(subject: Term, facts: Map<Term, List<Triple>>, labeled: Set<Term>) -> Text {
  own = facts.get(subject) else return "[]"
  branches = own.map(fact => {
    below = if is_unnamed(fact.object, labeled) { tree(fact.object, facts, labeled) } else { "" }
    "<{fact.predicate}> {name(fact.object, labeled)}{below}"
  })

  "[{branches.sorted().join(" ")}]"
}

fn is_unnamed(term: Term, labeled: Set<Term>) -> Bool {
  term is :blank(_) and not labeled.has(term)
}

// A literal's text has its size before it, so that it can't be taken for anything else.
fn name(term: Term, labeled: Set<Term>) -> Text {
  match term {
    :iri(iri) => "<{iri}>"
    :blank(label) => if labeled.has(term) { "_:{label}" } else { "" }
    :string(text) => "{text.size}:{text}"
    :tagged(text, language) => "{text.size}:{text}@{language}"
    :typed(text, datatype) => "{text.size}:{text}^^<{datatype}>"
  }
}

test "the comparison notices a lost, repeated, merged or split node's triple" {
  triples = [
    Triple { subject: :iri("e:s"), predicate: "e:p", object: :blank("a") },
    Triple { subject: :blank("a"), predicate: "e:p", object: :blank("b") },
  ]

  expect states_exactly("<e:s> <e:p> [ <e:p> _:b ] .", triples)
  expect states_exactly("_:a <e:p> [] . <e:s> <e:p> _:a .", triples)
  wrong = each(
    "<e:s> <e:p> _:a .",
    "<e:s> <e:p> _:a, _:a .",
    "<e:s> <e:p> _:a . _:a <e:p> _:a .",
    "<e:s> <e:p> [] . _:a <e:p> _:b .",
    "<e:s> <e:p> [] . [] <e:p> [] .",
    "<e:s> <e:p> [ <e:p> _:z ] .",
  )

  expect not states_exactly(wrong, triples)
}

test "the comparison notices a shared node that has lost its label" {
  triples =
    ["e:p", "e:q"].map(predicate => Triple { subject: :iri("e:s"), predicate, object: :blank("a") })
  expect states_exactly("<e:s> <e:p> _:a ; <e:q> _:a .", triples)
  expect not states_exactly("<e:s> <e:p> [] ; <e:q> [] .", triples)
}
