// Proves that the order of the triples and of the prefixes makes no difference to the document.

part of turtle

pub proof fn order_is_ignored(
  one: Graph,
  other: Graph,
  depth_limit: Depth,
  style: Style,
  other_style: Style,
) {
  require one.has_same_triples(other), style.has_same_settings(other_style)
  claim if one.to_turtle(depth_limit, style) returns text
      and other.to_turtle(depth_limit, other_style) returns same {
    text == same
  }

  styles.order_leaves_no_trace(style, other_style)
  if one.nodes() returns nodes and other.nodes() returns others {
    nodes_are_the_same(one, other, nodes, others)
  }
}

pub spec fn Graph.has_same_triples(self, other: Graph) -> Bool {
  every subject: Term, predicate: Text, object: Term {
    @has(subject, predicate, object) == other.has(subject, predicate, object)
  }
}

proof fn nodes_are_the_same(one: Graph, other: Graph, nodes: [Node], others: [Node]) {
  require one.has_same_triples(other), one.is_sorted_as(nodes), other.is_sorted_as(others)
  claim identical(nodes, others)

  prove every node in nodes {
    any twin in others { twin.term == node.term }
  } by {
    term_is_shared(one, other, others, node.term)
  }

  prove every node in others {
    any twin in nodes { twin.term == node.term }
  } by {
    term_is_shared(other, one, nodes, node.term)
  }

  same_members_sorted(
    nodes.map(node => node.term),
    others.map(node => node.term),
    grouping.sorts_before,
  )
  prove nodes.size == others.size, every at, node in nodes { node.term == others[at].term }
  prove every at, node in nodes { identical(node.facts, others[at].facts) } by {
    prove every fact in node.facts { others[at].facts.has(fact) } by {
      prove grouping.is_fact(nodes, at, fact.predicate, fact.object)
      prove grouping.is_fact(others, at, fact.predicate, fact.object)
    }

    prove every fact in others[at].facts { node.facts.has(fact) } by {
      prove grouping.is_fact(others, at, fact.predicate, fact.object)
      prove grouping.is_fact(nodes, at, fact.predicate, fact.object)
    }

    same_members_sorted(node.facts, others[at].facts, grouping.comes_before)
  }
}

proof fn term_is_shared(one: Graph, other: Graph, others: [Node], term: Term) {
  require one.has_same_triples(other), other.has_nodes_in(others), one.numbers.has(term)
  claim any twin in others { twin.term == term }

  spec entries = one.numbers.entry_list()
  prove every triple in one.triples {
    if mentions(triple, one.numbers[term]) {
      any twin in others { twin.term == term }
    }
  } by {
    prove entries[triple.predicate].key is :iri(predicate)
      and one.has(entries[triple.subject].key, predicate, entries[triple.object].key)
  }
}
