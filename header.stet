// Writes the lines that declare a document's base and prefixes.

import ./grammar

// The prefixes come in order of their names, and a blank line follows them.
pub fn write(base: Text?, name_by_namespace: Map<Text, Text>) -> Text {
  claim declares(result, base, name_by_namespace)

  if name_by_namespace.is_empty() and base is none { return "" }
  base_line = if base is some(iri) { "@base <{iri}> .\n" } else { "" }
  by_name = name_by_namespace.entry_list().sorted_by(entry => entry.value[..])
  lines = by_name.map(entry => declaration(entry.value, entry.key))
  text = base_line + lines.join("") + "\n"
  spec order = Declarations { entries: by_name, lines: lines.map(line => line.bytes) }
  prove declares_in_order(text, base, name_by_namespace, order)
  text
}

pub fn declaration(name: Str, namespace: Str) -> Text { "@prefix {name}: <{namespace}> .\n" }

pub spec data Declarations { entries: List<MapEntry<Text, Text>>, lines: List<List<u8>> }

// The text declares any base, then each prefix once, in any order, and says nothing else.
pub spec fn declares(text: [u8], base: Text?, name_by_namespace: Map<Text, Text>) -> Bool {
  if name_by_namespace.is_empty() and base is none {
    text == ""
  } else {
    any order: Declarations { declares_in_order(text, base, name_by_namespace, order) }
  }
}

spec fn declares_in_order(
  text: [u8],
  base: Text?,
  name_by_namespace: Map<Text, Text>,
  order: Declarations,
) -> Bool {
  base_line = if base is some(iri) { "@base <" + iri.bytes + "> .\n" } else { [] }
  is_permutation(order.entries, name_by_namespace.entry_list())
    and order.lines == order.entries.map(entry => directive(entry.value, entry.key))
    and text == base_line + order.lines.join("") + "\n"
}

pub spec fn directive(name: [u8], namespace: [u8]) -> [u8] {
  "@prefix " + name + ": <" + namespace + "> .\n"
}

// Each name is one that Turtle allows, and stands for only one namespace.
pub spec fn are_usable(name_by_namespace: Map<Text, Text>) -> Bool {
  every namespace, name in name_by_namespace {
    grammar.is_prefix_name(name)
      and every other, other_name in name_by_namespace { other == namespace or other_name != name }
  }
}
