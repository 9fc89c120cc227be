// Writes subject, predicate and object statements as readable Turtle.

pub module

part order_proofs

import ./document
import ./grouping { Node, NumberedTriple }
import ./lists
import ./nesting { Layout }
import ./outline { Token }
import ./reading
import ./styles
import ./terms { canonical, triple_problem }

pub type Term = terms.Term
pub type Problem = terms.Problem
pub type Depth = nesting.Depth
pub type Style = styles.Style
pub type StyleProblem = styles.StyleProblem

// A set of triples. Each distinct term is stored once, and a triple holds its terms' numbers.
pub type Graph { numbers: Map<Term, Size>, triples: Set<NumberedTriple> }
  claim grouping.is_numbering(@numbers), grouping.are_numbered(@triples, @numbers.size)

  // It holds only what Turtle can state.
  claim every term, _ in @numbers { terms.is_canonical(term) and terms.can_be_written(term) }
  claim every triple in @triples {
    not @numbers.entry_list()[triple.subject].key.is_literal()
      and @numbers.entry_list()[triple.predicate].key is :iri(_)
  }

  // It has no term that's in no triple.
  claim every number in 0..@numbers.size {
    any triple in @triples { mentions(triple, number) }
  }

pub fn Graph.new() -> Graph {
  claim result.size() == 0
  claim every subject: Term, predicate: Text, object: Term {
    not result.has(subject, predicate, object)
  }

  Graph { numbers: Map(), triples: Set() }
}

// Returns the number of distinct triples.
pub fn Graph.size(self) -> Size { @triples.size }

pub fn Graph.has(self, subject: Term, predicate: Str, object: Term) -> Bool {
  subject_number = @numbers.get(subject) else return false
  predicate_number = @numbers.get(:iri(predicate)) else return false
  object_number = @numbers.get(canonical(object)) else return false
  @triples.has(NumberedTriple(subject_number, predicate_number, object_number))
}

// Adds a triple, unless the graph has it already. The predicate is an IRI. If Turtle can't state
// the triple, this fails and changes nothing.
pub fn Graph.add(edit self, subject: Term, predicate: Str, object: Term) fails Problem {
  claim fails == (triple_problem(subject, predicate, object) is not none)
  claim if fails { identical(self, old self) }
  claim if succeeds {
    @size() == (old self).size() + Int(not (old self).has(subject, predicate, object))
  }

  // The graph gains this triple and no other, and loses none.
  claim if succeeds {
    every s: Term, p: Text, o: Term {
      is_added = s == subject and p == predicate and canonical(o) == canonical(object)
      @has(s, p, o) == (is_added or (old self).has(s, p, o))
    }
  }

  if triple_problem(subject, predicate, object) is some(problem) { fail problem }

  subject_number = intern(edit @numbers, subject)
  predicate_number = intern(edit @numbers, :iri(predicate))
  object_number = intern(edit @numbers, canonical(object))

  // Older terms keep their numbers, and a new term's number is in none of the older triples.
  prove every term: Term {
    if (old @numbers).get(term) is some(number) {
      @numbers.get(term) == number
    } else {
      (@numbers.get(term) else @numbers.size) >= (old @numbers).size
    }
  }

  @triples.add(NumberedTriple(subject_number, predicate_number, object_number))
}

// Returns the graph as a Turtle document, with the style's prefixes and base. The order in which
// triples and prefixes were added doesn't affect it.
//
// A node that would be inside more than `depth_limit` brackets or lists gets a label and a
// statement of its own. Otherwise a long chain would be indented without end, and would overflow a
// reader's stack.
pub fn Graph.to_turtle(self, depth_limit: Depth = 32, style: Style = Style.new()) -> Text {
  // The document states exactly the graph's triples, and keeps the rules for nesting and lists.
  // That a reader cuts the text into these same tokens is only tested.
  claim any stages: Stages {
    @is_stated_by(result, stages, style) and is_well_laid_out(stages, depth_limit)
  }

  nodes = @nodes()
  layout = nesting.plan(nodes, depth_limit)
  tokens = outline.of_graph(nodes, layout)
  text = document.write(nodes, tokens, style)
  spec stages = Stages { nodes, layout, tokens }
  prove @is_stated_by(text, stages, style) and is_well_laid_out(stages, depth_limit)
  text
}

fn Graph.nodes(self) -> List<Node> {
  claim @is_sorted_as(result), grouping.terms_fit_their_places(result)
  claim every node in result { terms.can_be_written(node.term) }

  nodes = grouping.by_subject(@numbers, @triples)
  prove every subject, node in nodes {
    every fact in node.facts {
      not node.term.is_literal() and nodes[fact.predicate].term is :iri(_)
    }
  } by {
    prove grouping.is_fact(nodes, subject, fact.predicate, fact.object)
  }

  nodes
}

// Returns the term's number, and gives it the next one if it's new.
fn intern(edit numbers: Map<Term, Size>, term: Term) -> Size {
  next = numbers.size
  numbers.get_or_insert(term, next)
}

spec data Stages { nodes: List<Node>, layout: Layout, tokens: List<Token> }

// The text spells tokens that state each of the graph's triples once, and nothing else.
spec fn Graph.is_stated_by(self, text: [u8], stages: Stages, style: Style) -> Bool {
  document.is_text_of(text, stages.nodes, stages.tokens, style)
    and reading.states_exactly(stages.nodes, reading.read(stages.nodes, stages.tokens))
    and @is_grouped_as(stages.nodes)
    and grouping.facts_are_in_range(stages.nodes)
    and grouping.terms_fit_their_places(stages.nodes)
}

// Those tokens keep the rules for grouping, nesting, lists and depth.
spec fn is_well_laid_out(stages: Stages, depth_limit: Int) -> Bool {
  reader = reading.read(stages.nodes, stages.tokens)
  (every subject in reader.subjects { reader.subjects.count_of(subject) == 1 })
    and outline.follows(stages.nodes, stages.layout, reader)
    and nesting.is_sound(stages.nodes, stages.layout)
    and lists.are_just_the_chains(stages.nodes, stages.layout.parents, stages.layout.is_in_list)
    and every node in reader.unnamed { node.depth <= depth_limit }
}

// Each node's term is in some triple, and the nodes and their facts are in a strict order.
spec fn Graph.is_sorted_as(self, nodes: [Node]) -> Bool {
  @is_grouped_as(nodes)
    and grouping.is_well_formed(nodes)
    and grouping.terms_are_in_order(nodes)
    and every node in nodes { @numbers.has(node.term) }
}

// Each term has one node, and the nodes' facts are just the graph's triples.
spec fn Graph.is_grouped_as(self, nodes: [Node]) -> Bool {
  grouping.terms_are_distinct(nodes)
    and (every node in nodes { terms.is_canonical(node.term) })
    and @has_nodes_in(nodes)
    and every s in 0..nodes.size {
      every p in 0..nodes.size {
        every o in 0..nodes.size {
          grouping.is_fact(nodes, s, p, o)
            == (nodes[p].term is :iri(predicate) and @has(nodes[s].term, predicate, nodes[o].term))
        }
      }
    }
}

spec fn Graph.has_nodes_in(self, nodes: [Node]) -> Bool {
  every subject: Term, predicate: Text, object: Term {
    if @has(subject, predicate, object) {
      (any node in nodes { node.term == subject })
        and (any node in nodes { node.term is :iri(iri) and iri == predicate })
        and any node in nodes { node.term == canonical(object) }
    }
  }
}

spec fn mentions(triple: NumberedTriple, number: Int) -> Bool {
  triple.subject == number or triple.predicate == number or triple.object == number
}
