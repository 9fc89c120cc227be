// Chooses the base and the prefixes that a document declares.

import ./bases
import ./forms { Form }
import ./grouping { Node }
import ./header { are_usable }
import ./inventing { is_not_worth_naming, is_shorter_with, stem_for }
import ./outline { Token }
import ./sorted_blocks { Slot }
import ./styles { Prefix, Style }
import ./terms { can_be_written, is_writable_iri }
import ./usage { Uses }

// What a document declares.
pub type Prefixes {
  // Each prefix, whether it was given or invented.
  pub readonly name_by_namespace: Map<Text, Text>,
  pub readonly base: Text?,
}
  claim are_usable(@name_by_namespace)
  claim if @base is some(base) { bases.can_be_base(base) }

pub fn choose(uses: Uses, style: Style) -> Prefixes {
  proved require uses.suit(style)
  claim result.keep_to(style), every form in uses.form_by_node { result.allow(form, style) }
  claim every namespace, _ in result.name_by_namespace { is_writable_iri(namespace) }

  // Any prefix that the caller didn't give saves space.
  claim every namespace, name in result.name_by_namespace {
    style.reserves(name)
      or (uses.others.get(namespace) is some(count) and is_shorter_with(name, namespace, count))
  }

  // A namespace goes without a prefix only if the name that was left for it wouldn't save space.
  claim every namespace, count in uses.others {
    result.name_by_namespace.has(namespace)
      or is_not_worth_naming(result.name_by_namespace, style, stem_for(namespace), namespace, count)
  }

  var name_by_namespace = inventing.invent(uses.others, style)
  spec invented = name_by_namespace
  for slot in uses.given {
    invariant every done in uses.given {
      _rest.has(done) or has_given(name_by_namespace, done, style)
    }

    // No invented name is replaced, since its namespace is never one of the style's.
    invariant every namespace, name in invented { name_by_namespace.get(namespace) == name }
    invariant every namespace, name in name_by_namespace {
      invented.get(namespace) == name or style.gives(Prefix { name, namespace })
    }

    prefix = style.by_namespace.at(slot)
    name_by_namespace[prefix.namespace] = prefix.name
  }

  proof inventing.names_stay_taken(invented, name_by_namespace, style)
  Prefixes { name_by_namespace, base: if uses.needs_base { style.base } else { none } }
}

// Whether an IRI can be written in this form. An invented prefix is looked up when it's wanted.
pub spec fn Prefixes.allow(self, form: Form, style: Style) -> Bool {
  match form {
    :given(slot) => has_given(@name_by_namespace, slot, style)
    :relative(_) => @base == style.base
    :inventable(_) | :in_full => true
  }
}

spec fn has_given(name_by_namespace: Map<Text, Text>, slot: Slot, style: Style) -> Bool {
  if not style.by_namespace.has_slot(slot) { return false }
  prefix = style.by_namespace.at(slot)
  name_by_namespace.get(prefix.namespace) == prefix.name
}

// A name that the caller gave stands for no other namespace, any other name is one that the style
// lets us invent, and any base is the caller's.
pub spec fn Prefixes.keep_to(self, style: Style) -> Bool {
  (@base is none or @base == style.base) and every namespace, name in @name_by_namespace {
    (style.invents_prefixes or style.reserves(name))
      and every prefix in style.by_namespace.items() {
        prefix.name != name or prefix.namespace == namespace
      }
  }
}

// The nodes and the tokens are made without the style, so they're the same for both.
pub proof fn long_strings_change_no_declaration(
  nodes: [Node],
  tokens: [Token],
  one: Style,
  other: Style,
) {
  require every node in nodes { can_be_written(node.term) }
  require one.differs_only_in_strings(other)
  claim if choose(usage.count(nodes, tokens, one), one) returns declared
      and choose(usage.count(nodes, tokens, other), other) returns same {
    identical(declared, same)
  }
}
