// Counts what a document's IRIs call for, before anything is declared.

import ./bases
import ./grouping { Node }
import ./literals
import ./names
import ./outline { Token }
import ./sorted_blocks { Slot }
import ./styles { Style }
import ./terms { Term, can_be_written, is_writable_iri }

pub data Uses {
  // The slots of the style's prefixes that are used.
  given: Set<Slot> = Set(),
  needs_base: Bool = false,
  // How many times the document has a name from each namespace, where the style has no form for it.
  others: Map<Text, Size> = Map(),
}

fn Uses.add(edit self, iri: Str, times: Size, style: Style) {
  claim if (old self).suit(style) and is_writable_iri(iri) { @suit(style) }

  if styles.find_best(style.by_namespace, iri) is some(slot) {
    @given.add(slot)
  } else if style.base is some(base) and bases.reference(base, iri) is not none {
    @needs_base = true
  } else if style.invents_prefixes and names.split(iri) is some((namespace, _)) {
    @others.get_or_insert(namespace, 0) += times
  }
}

// Counts from the outline and not from the triples, since an IRI that's never spelled out, or only
// once for many triples, doesn't make a prefix worth more.
pub fn count(nodes: [Node], tokens: [Token], style: Style) -> Uses {
  proved require every node in nodes { can_be_written(node.term) }
  claim result.suit(style)

  var term_uses = List<Size>.filled(nodes.size, 0), uses = Uses {}
  for token in tokens {
    if token is :term(position) { term_uses[position] += 1 }
  }

  for position, node in nodes {
    iri = spelled_iri(node.term) else continue
    if term_uses[position] > 0 { uses.add(iri, term_uses[position], style) }
  }

  uses
}

fn spelled_iri(term: Term) -> Str? {
  match term {
    :iri(iri) => iri
    :typed(text, datatype) => if literals.can_be_bare(text, datatype) { none } else { datatype }
    :blank(_) | :string(_) | :tagged(_, _) => none
  }
}

pub spec fn Uses.suit(self, style: Style) -> Bool {
  every namespace, _ in @others {
    style.invents_prefixes
      and is_writable_iri(namespace)
      and every prefix in style.by_namespace.items() { prefix.namespace != namespace }
  }
}
