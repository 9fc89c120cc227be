// Gives each of a document's IRIs its form, and counts what those forms call for.

import ./forms { Form }
import ./grouping { Node }
import ./literals
import ./outline { Token }
import ./sorted_blocks { Slot }
import ./styles { Style }
import ./terms { Term, can_be_written }

pub data Uses {
  // The form of each node's IRI or datatype. One that's never spelled out is :in_full, which calls
  // for nothing.
  form_by_node: List<Form> = [],
  // The slots of the style's prefixes that are used.
  given: Set<Slot> = Set(),
  needs_base: Bool = false,
  // How many times the document has a name from each namespace, where the style has no form for it.
  others: Map<Text, Size> = Map(),
}

// Counts from the outline and not from the triples, since an IRI that's never spelled out, or only
// once for many triples, doesn't make a prefix worth more.
pub fn count(nodes: [Node], tokens: [Token], style: Style) -> Uses {
  proved require every node in nodes { can_be_written(node.term) }
  claim result.suit(style), forms_suit(result.form_by_node, nodes, style)

  var term_uses = List<Size>.filled(nodes.size, 0)
  for token in tokens {
    if token is :term(position) { term_uses[position] += 1 }
  }

  var uses = Uses { form_by_node: List.filled(nodes.size, :in_full) }
  for position, node in nodes {
    invariant uses.suit(style), forms_suit(uses.form_by_node, nodes, style)

    iri = spelled_iri(node.term) else continue
    if term_uses[position] == 0 { continue }

    form = forms.pick(iri, style)
    uses.form_by_node[position] = form
    match form {
      :given(slot) => uses.given.add(slot)
      :relative(_) => uses.needs_base = true
      :inventable(start) => uses.others.get_or_insert(iri[..start], 0) += term_uses[position]
      :in_full => {}
    }
  }

  uses
}

fn spelled_iri(term: Term) -> Str? {
  match term {
    :iri(iri) => iri
    :typed(text, datatype) => if literals.can_be_bare(text, datatype) { none } else { datatype }
    :blank(_) | :string(_) | :tagged(_, _) => none
  }
}

// They call for all that the forms need, and for nothing that the style doesn't allow.
pub spec fn Uses.suit(self, style: Style) -> Bool {
  (every form in @form_by_node { @cover(form) })
    and (every slot in @given { style.by_namespace.has_slot(slot) })
    and every namespace, _ in @others { forms.may_be_named(namespace, style) }
}

spec fn Uses.cover(self, form: Form) -> Bool {
  match form {
    :given(slot) => @given.has(slot)
    :relative(_) => @needs_base
    :inventable(_) | :in_full => true
  }
}

pub spec fn forms_suit(form_by_node: [Form], nodes: [Node], style: Style) -> Bool {
  form_by_node.size == nodes.size
    and every position, node in nodes { suits_term(form_by_node[position], node.term, style) }
}

pub spec fn suits_term(form: Form, term: Term, style: Style) -> Bool {
  if term is :iri(iri) | :typed(_, iri) { form.suits(iri, style) }
}
