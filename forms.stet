// Picks the form that an IRI is written in.

import ./bases
import ./names
import ./resolving
import ./sorted_blocks { Slot }
import ./styles { Style }
import ./terms { is_writable_iri }

pub type Form =
  // With the style's prefix that's in this slot.
  | given(Slot)
  // Without the base, which is the IRI's first bytes up to this offset.
  | relative(Size)
  // With an invented prefix for the bytes up to this offset, or in full if that wouldn't pay.
  | inventable(Size)
  | in_full

// Returns the first form that fits. Both what's declared and how the IRI is spelled follow from it.
pub fn pick(iri: Str, style: Style) -> Form {
  claim if is_writable_iri(iri) { result.suits(iri, style) }

  if styles.find_best(style.by_namespace, iri) is some(slot) {
    :given(slot)
  } else if style.base is some(base) and bases.reference(base, iri) is not none {
    :relative(base.size)
  } else if style.invents_prefixes and names.split(iri) is some((namespace, _)) {
    :inventable(namespace.size)
  } else {
    :in_full
  }
}

pub spec fn Form.suits(self, iri: [u8], style: Style) -> Bool {
  match self {
    :given(slot) =>
      style.by_namespace.has_slot(slot) and styles.fits(style.by_namespace.at(slot).namespace, iri)
    :relative(start) => style.base is some(base)
      and base.bytes.is_prefix_of(iri)
      and start == base.size
      and resolving.resolves_to(base, iri[start..], iri)
    :inventable(start) =>
      start <= iri.size and styles.fits(iri[..start], iri) and may_be_named(iri[..start], style)
    :in_full => true
  }
}

// The style lets us invent a prefix for this namespace, and has none of its own for it.
pub spec fn may_be_named(namespace: [u8], style: Style) -> Bool {
  style.invents_prefixes
    and is_writable_iri(namespace)
    and every prefix in style.by_namespace.items() { prefix.namespace.bytes != namespace }
}
