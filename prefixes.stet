// Chooses the base and the prefixes that a document declares, and spells its IRIs with them.

import ./bases
import ./header { are_usable }
import ./inventing { is_not_worth_naming, is_shorter_with, stem_for }
import ./names
import ./resolving
import ./sorted_blocks { SortedBlocks }
import ./styles { Prefix, Style }
import ./grouping { Node }
import ./outline { Token }
import ./terms { can_be_written, is_writable_iri }
import ./usage { Uses }

// What a document declares.
pub type Prefixes {
  // Each prefix, whether it was given or invented.
  pub readonly name_by_namespace: Map<Text, Text>,
  // The ones that were given, sorted by namespace.
  given: SortedBlocks<Prefix>,
  pub readonly base: Text?,
}
  claim are_usable(@name_by_namespace)
  claim every prefix in @given.items() { @name_by_namespace.get(prefix.namespace) == prefix.name }
  claim if @base is some(base) { bases.can_be_base(base) }

pub fn choose(uses: Uses, style: Style) -> Prefixes {
  proved require uses.suit(style)
  claim result.keep_to(style),
    every namespace, _ in result.name_by_namespace { is_writable_iri(namespace) }

  // Any prefix that the caller didn't give saves space.
  claim every namespace, name in result.name_by_namespace {
    style.reserves(name)
      or (uses.others.get(namespace) is some(count) and is_shorter_with(name, namespace, count))
  }

  // A namespace goes without a prefix only if the name that was left for it wouldn't save space.
  claim every namespace, count in uses.others {
    result.name_by_namespace.has(namespace)
      or is_not_worth_naming(result.name_by_namespace, style, stem_for(namespace), namespace, count)
  }

  given = uses.given.keys().sorted().map(slot => copy style.by_namespace.at(slot))
  var name_by_namespace = inventing.invent(uses.others, style)
  spec invented = name_by_namespace
  prove every prefix in given { style.gives(prefix) }
  for _done, prefix in given {
    invariant every i in 0.._done { name_by_namespace.get(given[i].namespace) == given[i].name }
    invariant every namespace, name in invented { name_by_namespace.get(namespace) == name }
    invariant every namespace, name in name_by_namespace {
      invented.get(namespace) == name or style.gives(Prefix { name, namespace })
    }

    name_by_namespace[prefix.namespace] = prefix.name
  }

  proof inventing.names_stay_taken(invented, name_by_namespace, style)

  Prefixes {
    name_by_namespace,
    given: SortedBlocks.of(given),
    base: if uses.needs_base { style.base } else { none },
  }
}

pub fn Prefixes.spelling(self, iri: Str) -> Text {
  claim if is_writable_iri(iri) { @spells(result, iri) }

  // The best of the style's prefixes for each of the document's IRIs is among those that it uses.
  if styles.find_best(@given, iri) is some(slot) {
    prefix = @given.at(slot)
    "{prefix.name}:{iri[prefix.namespace.size..]}"
  } else if @base is some(base) and bases.reference(base, iri) is some(reference) {
    "<{reference}>"
  } else if names.split(iri) is some((namespace, local))
      and @name_by_namespace.get(namespace) is some(name) {
    "{name}:{local}"
  } else {
    "<{iri}>"
  }
}

// Whether a reader who has seen these declarations takes the text for this IRI. Only a declared
// base counts, so it doesn't matter where the document came from.
pub spec fn Prefixes.spells(self, text: [u8], iri: [u8]) -> Bool {
  (text == "<" + iri + ">" and is_writable_iri(iri))
    or (@base is some(base) and is_relative_form(text, base, iri))
    or any namespace, name in @name_by_namespace {
      styles.fits(namespace, iri) and text == name.bytes + ":" + iri[namespace.size..]
    }
}

spec fn is_relative_form(text: [u8], base: [u8], iri: [u8]) -> Bool {
  if not base.is_prefix_of(iri) { return false }
  rest = iri[base.size..]
  text == "<" + rest + ">"
    and terms.fits_in_brackets(rest)
    and resolving.resolves_to(base, rest, iri)
}

// A name that the caller gave stands for no other namespace, any other name is one that the style
// lets us invent, and any base is the caller's.
pub spec fn Prefixes.keep_to(self, style: Style) -> Bool {
  (@base is none or @base == style.base) and every namespace, name in @name_by_namespace {
    (style.invents_prefixes or style.reserves(name))
      and every prefix in style.by_namespace.items() {
        prefix.name != name or prefix.namespace == namespace
      }
  }
}

// The nodes and the tokens are made without the style, so they're the same for both.
pub proof fn long_strings_change_no_declaration(
  nodes: [Node],
  tokens: [Token],
  one: Style,
  other: Style,
) {
  require every node in nodes { can_be_written(node.term) }
  require one.differs_only_in_strings(other)
  claim if choose(usage.count(nodes, tokens, one), one) returns declared
      and choose(usage.count(nodes, tokens, other), other) returns same {
    identical(declared, same)
  }
}
