// Writes subject, predicate and object statements as readable Turtle.

pub module

import ./document
import ./grouping
import ./nesting
import ./outline
import ./terms { canonical, triple_problem }

pub type Term = terms.Term
pub type Problem = terms.Problem
pub type Depth = nesting.Depth

// A set of triples. Each distinct term is stored once, and a triple holds its terms' numbers.
pub type Graph { numbers: Map<Term, Size>, triples: Set<(Size, Size, Size)> }
  claim every term, number in @numbers { @numbers.position(term) == number }
  claim every triple in @triples {
    triple.0 < @numbers.size and triple.1 < @numbers.size and triple.2 < @numbers.size
  }

pub fn Graph.new() -> Graph {
  claim result.size() == 0
  claim every subject: Term, predicate: Text, object: Term {
    not result.has(subject, predicate, object)
  }

  Graph { numbers: Map(), triples: Set() }
}

// Returns the number of distinct triples.
pub fn Graph.size(self) -> Size { @triples.size }

pub fn Graph.has(self, subject: Term, predicate: Str, object: Term) -> Bool {
  subject_number = @numbers.get(subject) else return false
  predicate_number = @numbers.get(:iri(predicate)) else return false
  object_number = @numbers.get(canonical(object)) else return false
  @triples.has((subject_number, predicate_number, object_number))
}

// Adds a triple, unless the graph has it already. The predicate is an IRI. If Turtle can't state
// the triple, this fails and changes nothing.
pub fn Graph.add(edit self, subject: Term, predicate: Str, object: Term) fails Problem {
  claim fails == (triple_problem(subject, predicate, object) is not none)
  claim if fails { identical(self, old self) }
  claim if succeeds {
    @size() == (old self).size() + Int(not (old self).has(subject, predicate, object))
  }

  // The graph gains this triple and no other, and loses none.
  claim if succeeds {
    every s: Term, p: Text, o: Term {
      is_added = s == subject and p == predicate and canonical(o) == canonical(object)
      @has(s, p, o) == (is_added or (old self).has(s, p, o))
    }
  }

  if triple_problem(subject, predicate, object) is some(problem) { fail problem }

  subject_number = number_of(edit @numbers, subject)
  predicate_number = number_of(edit @numbers, :iri(predicate))
  object_number = number_of(edit @numbers, canonical(object))
  @triples.add((subject_number, predicate_number, object_number))
}

// Returns the graph as a Turtle document. The order in which triples were added doesn't affect it.
//
// A node that would be inside more than `depth_limit` brackets or lists gets a label and a
// statement of its own. Otherwise a long chain would be indented without end, and would overflow a
// reader's stack.
pub fn Graph.to_turtle(self, depth_limit: Depth = 32) -> Text {
  nodes = grouping.by_subject(@numbers, @triples)
  document.write(nodes, outline.of_graph(nodes, nesting.plan(nodes, depth_limit)))
}

fn number_of(edit numbers: Map<Term, Size>, term: Term) -> Size {
  next = numbers.size
  numbers.get_or_insert(term, next)
}
