// What an outline's tokens state, by Turtle's grammar. Only claims use this.
//
// The reader looks at the nodes only to find the four IRIs that Turtle has shorthands for. It never
// sees their facts, or the layout.

import ./grouping { Node, has_iri, is_fact }
import ./outline { Mark, Token }

// These aren't the writer's constants, so that a slip in one of those breaks the proof.
const rdf_type = "http://www.w3.org/1999/02/22-rdf-syntax-ns#type"
const rdf_first = "http://www.w3.org/1999/02/22-rdf-syntax-ns#first"
const rdf_rest = "http://www.w3.org/1999/02/22-rdf-syntax-ns#rest"
const rdf_nil = "http://www.w3.org/1999/02/22-rdf-syntax-ns#nil"

pub spec data Triple { subject: Int, predicate: Int, object: Int }

// Where the reader is, with the subject and the predicate that it has so far.
pub spec type Place =
  | between_statements
  | after_bracket(Int)
  | before_predicate(Int)
  | before_object(Int, Int)
  | after_object(Int, Int)
  // The next cell of a list, or else rdf:nil, is the object of this subject and predicate.
  | before_cell(Int, Int)
  | before_item(Int, Int)
  // The tokens aren't Turtle. No token leads out of this place.
  | lost

// A node that a bracket or a list makes, and how many of those it's inside, counting its own.
pub spec data Unnamed { node: Int, depth: Int, is_cell: Bool }

pub spec data Reader {
  place: Place = :between_statements,
  // The place to go back to after each bracket or list that's open.
  outer: List<Place> = [],
  is_after_word: Bool = false,
  triples: List<Triple> = [],
  // The subject of each statement.
  subjects: List<Int> = [],
  named: List<Int> = [],
  unnamed: List<Unnamed> = [],
}

// The tokens are whole statements, which state each fact once and nothing else.
pub spec fn states_exactly(nodes: [Node], reader: Reader) -> Bool {
  reader.place is :between_statements
    and (every triple: Triple {
      reader.triples.count_of(triple) == Int(is_true(nodes, triple))
    })
    and keeps_nodes_apart(nodes, reader)
}

// A real reader makes a new node for each bracket and cell. That gives the same graph only if the
// node that it stands for is anonymous, and is written nowhere else.
pub spec fn keeps_nodes_apart(nodes: [Node], reader: Reader) -> Bool {
  every one in reader.unnamed {
    nodes.get(one.node) is some(node)
      and node.term is :blank(_)
      and not reader.named.has(one.node)
      and reader.unnamed.count(other => other.node == one.node) == 1
  }
}

pub spec fn is_true(nodes: [Node], triple: Triple) -> Bool {
  is_fact(nodes, triple.subject, triple.predicate, triple.object)
}

pub spec fn read(nodes: [Node], tokens: [Token]) -> Reader {
  last = tokens.last() else return Reader {}
  read(nodes, tokens[..tokens.size - 1]).after(nodes, last)
}

pub spec fn Reader.after(self, nodes: [Node], token: Token) -> Reader {
  // Without white space or a comma after it, a word could run on into the next token.
  if @is_after_word and not ends_word(token) { return @at(:lost) }

  ready = Reader { ..self, is_after_word: token is :term(_) | :mark(:has_type) }
  match token {
    :term(node) => Reader { ..ready, named: @named + [node] }.after_term(nodes, node)
    :open_bracket(node) => ready.after_open_bracket(nodes, node)
    :cell(node) => ready.after_cell(nodes, node)
    :mark(mark) => ready.after_mark(nodes, mark)
    :line(_) | :gap(_) => ready
  }
}

pub spec fn ends_word(token: Token) -> Bool {
  token is :line(_) | :gap(_) | :mark(:space | :comma | :semicolon | :period)
}

spec fn Reader.after_term(self, nodes: [Node], node: Int) -> Reader {
  match @place {
    :between_statements =>
      Reader { ..self, subjects: @subjects + [node] }.at(:before_predicate(node))
    :after_bracket(subject) | :before_predicate(subject) => @at(:before_object(subject, node))
    :before_object(subject, predicate) | :before_item(subject, predicate) =>
      @stating(subject, predicate, node).at(place_after_object(nodes, @place))
    else => @at(:lost)
  }
}

spec fn Reader.after_open_bracket(self, nodes: [Node], node: Int) -> Reader {
  match @place {
    :between_statements => Reader { ..self, subjects: @subjects + [node] }.making(node, false)
      .opening(:before_predicate(node))
      .at(:after_bracket(node))
    :before_object(subject, predicate) | :before_item(subject, predicate) => @stating(
      subject, predicate, node,
    )
      .opening(place_after_object(nodes, @place))
      .making(node, false)
      .at(:after_bracket(node))
    else => @at(:lost)
  }
}

spec fn Reader.after_cell(self, nodes: [Node], cell: Int) -> Reader {
  :before_cell(subject, predicate) = @place else return @at(:lost)
  @stating(subject, predicate, cell)
    .making(cell, true)
    .at(:before_item(cell, position_of(nodes, rdf_first)))
}

spec fn Reader.after_mark(self, nodes: [Node], mark: Mark) -> Reader {
  match (mark, @place) {
    (:space, _) => self
    (:has_type, :after_bracket(subject) | :before_predicate(subject)) =>
      @at(:before_object(subject, position_of(nodes, rdf_type)))
    (:comma, :after_object(subject, predicate)) => @at(:before_object(subject, predicate))
    (:semicolon, :after_object(subject, _)) => @at(:before_predicate(subject))
    (:period, :after_object(_, _)) if @outer.is_empty() => @at(:between_statements)
    (:close_bracket, :after_bracket(_) | :after_object(_, _)) => @closing()
    (:open_list, :before_object(subject, predicate) | :before_item(subject, predicate)) =>
      @opening(place_after_object(nodes, @place)).at(:before_cell(subject, predicate))
    (:close_list, :before_cell(subject, predicate)) =>
      @stating(subject, predicate, position_of(nodes, rdf_nil)).closing()
    else => @at(:lost)
  }
}

pub spec fn place_after_object(nodes: [Node], place: Place) -> Place {
  match place {
    :before_object(subject, predicate) => :after_object(subject, predicate)
    :before_item(cell, _) => :before_cell(cell, position_of(nodes, rdf_rest))
    else => :lost
  }
}

spec fn Reader.at(self, place: Place) -> Reader { Reader { ..self, place } }

spec fn Reader.stating(self, subject: Int, predicate: Int, object: Int) -> Reader {
  Reader { ..self, triples: @triples + [Triple { subject, predicate, object }] }
}

spec fn Reader.making(self, node: Int, is_cell: Bool) -> Reader {
  Reader { ..self, unnamed: @unnamed + [Unnamed { node, depth: @outer.size, is_cell }] }
}

spec fn Reader.opening(self, afterward: Place) -> Reader {
  Reader { ..self, outer: @outer + [afterward] }
}

spec fn Reader.closing(self) -> Reader {
  place = @outer.last() else return @at(:lost)
  Reader { ..self, place, outer: @outer[..@outer.size - 1] }
}

// Returns -1, which is in no fact, if no node has this IRI.
pub spec fn position_of(nodes: [Node], iri: [u8]) -> Int {
  opaque

  claim if grouping.terms_are_distinct(nodes) {
    every position in 0..nodes.size { has_iri(nodes, position, iri) == (result == position) }
  }

  nodes.find_where(node => node.term is :iri(own) and own.bytes == iri) else -1
}
