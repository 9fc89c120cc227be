// A caller's house style: what it accepts, and which of its prefixes suits an IRI.

part style_proofs

import ./bases
import ./grammar
import ./names
import ./sorted_blocks { Keyed, Slot, SortedBlocks }
import ./terms

pub type StyleProblem =
  | bad_name(Text)
  | bad_namespace(Text)
  // This name already stands for another namespace.
  | name_taken(Text)
  // This namespace already has another name.
  | namespace_taken(Text)
  | bad_base(Text)

StyleProblem is Shown {
  fn text(self) -> Text {
    match self {
      :bad_name(name) => "\"{name}\" is a keyword, or isn't a name that Turtle allows for a prefix"
      :bad_namespace(iri) => "the namespace <{iri}> isn't an absolute IRI that Turtle can write"
      :name_taken(name) => "the name \"{name}\" already stands for another namespace"
      :namespace_taken(iri) => "the namespace <{iri}> already has another name"
      :bad_base(iri) =>
        "the base <{iri}> isn't an IRI like https://host/path, with no ?, #, or . or .. segment"
    }
  }
}

pub data Prefix { name: Text, namespace: Text }

pub Prefix is Keyed {
  fn key(self) -> Str { @namespace }
}

data Name { text: Text }

Name is Keyed {
  fn key(self) -> Str { @text }
}

// Both lists are quick to search and to add to, and keep no trace of the order of the calls.
pub type Style {
  internal readonly by_namespace: SortedBlocks<Prefix>,
  taken_names: SortedBlocks<Name>,
  internal readonly base: Text?,
  internal readonly invents_prefixes: Bool,
  internal readonly writes_long_strings: Bool,
}
  claim every prefix in @by_namespace.items() {
    is_good_name(prefix.name)
      and terms.is_writable_iri(prefix.namespace)
      and @taken_names.items().has(Name { text: prefix.name })
  }

  claim every name in @taken_names.items() { @reserves(name.text) }
  claim every one in @by_namespace.items() {
    every other in @by_namespace.items() {
      (one.name == other.name) == (one.namespace == other.namespace)
    }
  }
  claim if @base is some(base) { bases.can_be_base(base) }

// With `writes_long_strings`, a literal that has a line feed is written on several lines.
pub fn Style.new(invents_prefixes: Bool = true, writes_long_strings: Bool = false) -> Style {
  claim every prefix: Prefix { not result.gives(prefix) }
  claim result.base is none, result.invents_prefixes == invents_prefixes
  claim result.writes_long_strings == writes_long_strings

  Style {
    by_namespace: SortedBlocks.new(),
    taken_names: SortedBlocks.new(),
    base: none,
    invents_prefixes,
    writes_long_strings,
  }
}

// Gives a namespace a name, unless it has that name already. A refusal changes nothing.
pub fn Style.add_prefix(edit self, name: Str, namespace: Str) fails StyleProblem {
  claim succeeds
    == (is_good_name(name)
      and terms.is_writable_iri(namespace)
      and every other in (old @by_namespace).items() {
        (other.name == name) == (other.namespace == namespace)
      })

  claim if fails { identical(self, old self) }

  // The style gains this prefix and no other, and loses nothing.
  claim if succeeds {
    every other: Prefix {
      @gives(other)
        == ((other.name == name and other.namespace == namespace) or (old self).gives(other))
    }
  }

  claim @base == old @base, @invents_prefixes == old @invents_prefixes
  claim @writes_long_strings == old @writes_long_strings

  if not names.is_prefix_name(name) or names.is_keyword(name) { fail :bad_name(name) }
  if terms.iri_problem(namespace) is not none { fail :bad_namespace(namespace) }

  rival = @by_namespace.get(namespace)
  if rival?.name == name { return }
  if @has_name(name) { fail :name_taken(name) }
  if rival is not none { fail :namespace_taken(namespace) }

  prove is_good_name(name), terms.is_writable_iri(namespace)
  @by_namespace.add(Prefix { name, namespace })
  @taken_names.add(Name { text: name })
}

// Sets the IRI that others are written relative to, in place of any earlier one. A refusal changes
// nothing.
pub fn Style.set_base(edit self, base: Str) fails StyleProblem {
  claim succeeds == bases.can_be_base(base)
  claim if succeeds { @base == base } else { identical(self, old self) }
  claim @by_namespace == old @by_namespace, @invents_prefixes == old @invents_prefixes
  claim @writes_long_strings == old @writes_long_strings

  if not bases.is_base(base) { fail :bad_base(base) }
  @base = base
}

internal fn Style.has_name(self, name: Str) -> Bool {
  claim result == @reserves(name)

  @taken_names.get(name) is not none
}

// Returns the slot of the prefix with the longest namespace that fits the IRI. The prefixes are
// sorted by namespace, so of those that begin the IRI, the longest comes last.
pub fn find_best(prefixes: SortedBlocks<Prefix>, iri: Str) -> Slot? {
  claim if result is some(best) {
    prefixes.has_slot(best) and fits(prefixes.at(best).namespace, iri)
  }

  claim every prefix in prefixes.items() {
    if fits(prefix.namespace, iri) {
      result is some(best) and prefix.namespace.size <= prefixes.at(best).namespace.size
    }
  }

  if prefixes.is_empty() { return none }

  var shortest = 0, longest: Int = iri.size
  while longest >= shortest {
    invariant shortest <= iri.size,
      every at in 0..shortest { not grammar.is_local_name(iri.bytes[at..]) }
    invariant every prefix in prefixes.items() {
      not fits(prefix.namespace, iri) or prefix.namespace.size <= longest
    }

    start = iri.bytes[..longest]
    proof starts_sort_first(prefixes.items(), start)
    last = try prefixes.find_last_up_to(start)
    namespace = prefixes.at(last).namespace
    proof last_has_every_start(prefixes.items(), start, namespace)
    if iri.strip_prefix(namespace) is some(rest)
        and (rest.is_empty() or names.is_local_name(rest)) {
      return last
    }

    // The first try usually fits, so this waits until it hasn't.
    if longest == iri.size { shortest = names.earliest_local_start(iri) }

    // Any namespace that fits sorts before this one, and so begins it too.
    longest = min(start.common_prefix(namespace).size, namespace.size - 1)
  }

  none
}

// The namespace begins the IRI, and leaves nothing or a local name.
pub spec fn fits(namespace: [u8], iri: [u8]) -> Bool {
  namespace.is_prefix_of(iri)
    and (namespace.size == iri.size or grammar.is_local_name(iri[namespace.size..]))
}

internal spec fn Style.gives(self, prefix: Prefix) -> Bool { @by_namespace.items().has(prefix) }

internal spec fn Style.reserves(self, name: [u8]) -> Bool {
  any prefix in @by_namespace.items() { prefix.name.bytes == name }
}

spec fn is_good_name(name: [u8]) -> Bool {
  opaque

  grammar.is_prefix_name(name)
    and not name.equals_no_case_ascii("base")
    and not name.equals_no_case_ascii("prefix")
    and not name.equals_no_case_ascii("graph")
    and not name.equals_no_case_ascii("true")
    and not name.equals_no_case_ascii("false")
}

internal spec fn Style.has_same_settings(self, other: Style) -> Bool {
  @base == other.base
    and @invents_prefixes == other.invents_prefixes
    and @writes_long_strings == other.writes_long_strings
    and every prefix: Prefix { @gives(prefix) == other.gives(prefix) }
}

internal spec fn Style.differs_only_in_strings(self, other: Style) -> Bool {
  identical(self, Style { ..other, writes_long_strings: @writes_long_strings })
}
