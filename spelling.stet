// Spells each term of a document, with the base and the prefixes that it declares.

import ./forms { Form }
import ./grammar
import ./grouping { Node }
import ./header
import ./labels { label_behind, labeled }
import ./literals { as_string, quoted }
import ./outline { Token }
import ./prefixes { Prefixes }
import ./resolving
import ./styles { Style }
import ./terms { Term, can_be_written, is_writable_iri }
import ./usage

// Returns what the document has to declare, and the text of each node's term.
pub fn of_nodes(nodes: [Node], tokens: [Token], style: Style) -> (Prefixes, List<Text>) {
  proved require every node in nodes { can_be_written(node.term) }
  claim are_spelled(nodes, result.1, result.0, style)

  uses = usage.count(nodes, tokens, style)
  declared = prefixes.choose(uses, style)
  spellings =
    List.filled_by(nodes.size, n => of_term(nodes[n].term, uses.form_by_node[n], declared, style))
  (declared, spellings)
}

fn of_term(term: Term, form: Form, declared: Prefixes, style: Style) -> Text {
  proved require usage.suits_term(form, term, style), declared.allow(form, style)
  claim if can_be_written(term) { spells(result, term, declared, style) }

  allows_long = style.writes_long_strings
  match term {
    :iri(iri) => of_iri(iri, form, declared, style)
    :blank(label) => labeled(label)
    :string(text) => quoted(text, allows_long)
    :tagged(text, language) => "{quoted(text, allows_long)}@{language}"
    :typed(text, datatype) if literals.can_be_bare(text, datatype) => text
    :typed(text, datatype) =>
      "{quoted(text, allows_long)}^^{of_iri(datatype, form, declared, style)}"
  }
}

fn of_iri(iri: Str, form: Form, declared: Prefixes, style: Style) -> Text {
  proved require form.suits(iri, style), declared.allow(form, style)
  claim if is_writable_iri(iri) { spells_iri(result, iri, declared) }

  match form {
    :given(slot) => {
      prefix = style.by_namespace.at(slot)
      "{prefix.name}:{iri[prefix.namespace.size..]}"
    }
    :relative(start) => "<{iri[start..]}>"
    :inventable(start) if declared.name_by_namespace.get(iri[..start]) is some(name) =>
      "{name}:{iri[start..]}"
    :inventable(_) | :in_full => "<{iri}>"
  }
}

// The declarations are ones that Turtle and the style allow, and each text stands for its node.
pub spec fn are_spelled(
  nodes: [Node],
  spellings: [Text],
  declared: Prefixes,
  style: Style,
) -> Bool {
  declared.keep_to(style)
    and header.are_usable(declared.name_by_namespace)
    and (every namespace, _ in declared.name_by_namespace { is_writable_iri(namespace) })
    and spellings.size == nodes.size
    and every position, node in nodes { spells(spellings[position], node.term, declared, style) }
}

// Whether Turtle's grammar takes the text for this term.
spec fn spells(text: [u8], term: Term, declared: Prefixes, style: Style) -> Bool {
  allows_long = style.writes_long_strings
  match term {
    :iri(iri) => spells_iri(text, iri, declared)
    :blank(label) => text is ['_', ':', ..]
      and grammar.is_label(text[2..])
      and label_behind(text[2..]) == label.bytes
    :string(value) => text == as_string(value, allows_long)
    :tagged(value, tag) =>
      text == as_string(value, allows_long) + "@" + tag.bytes and grammar.is_language_tag(tag)
    :typed(value, datatype) => {
      start = as_string(value, allows_long) + "^^"
      (text == value.bytes and grammar.is_bare_literal(value, datatype))
        or (start.is_prefix_of(text) and spells_iri(text[start.size..], datatype, declared))
    }
  }
}

// Whether a reader who has seen these declarations takes the text for this IRI. Only a declared
// base counts, so it doesn't matter where the document came from.
spec fn spells_iri(text: [u8], iri: [u8], declared: Prefixes) -> Bool {
  (text == "<" + iri + ">" and is_writable_iri(iri))
    or (declared.base is some(base) and is_relative_form(text, base, iri))
    or any namespace, name in declared.name_by_namespace {
      styles.fits(namespace, iri) and text == name.bytes + ":" + iri[namespace.size..]
    }
}

spec fn is_relative_form(text: [u8], base: [u8], iri: [u8]) -> Bool {
  if not base.is_prefix_of(iri) { return false }
  rest = iri[base.size..]
  text == "<" + rest + ">"
    and terms.fits_in_brackets(rest)
    and resolving.resolves_to(base, rest, iri)
}
