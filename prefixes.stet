// Chooses the base and the prefixes that a document declares, and spells its IRIs with them.

import ./bases
import ./grammar
import ./names
import ./resolving
import ./sorted_blocks { Slot, SortedBlocks }
import ./styles { Prefix, Style }
import ./terms { is_writable_iri }

const customary_names = Map<Text, Text>.of_pairs([
  ("http://purl.org/dc/elements/1.1/", "dc"),
  ("http://purl.org/dc/terms/", "dcterms"),
  ("http://schema.org/", "schema"),
  ("http://www.w3.org/1999/02/22-rdf-syntax-ns#", "rdf"),
  ("http://www.w3.org/2000/01/rdf-schema#", "rdfs"),
  ("http://www.w3.org/2001/XMLSchema#", "xsd"),
  ("http://www.w3.org/2002/07/owl#", "owl"),
  ("http://www.w3.org/2004/02/skos/core#", "skos"),
  ("http://www.w3.org/ns/dcat#", "dcat"),
  ("http://www.w3.org/ns/prov#", "prov"),
  ("http://www.w3.org/ns/shacl#", "sh"),
  ("http://xmlns.com/foaf/0.1/", "foaf"),
  ("https://schema.org/", "schema"),
])

// Words that say nothing about which namespace they're in.
const filler_words: List<Text> = ["http", "https", "www", "ns", "id"]

const max_stem_size = 10

// What a document declares.
pub type Prefixes {
  // The name of each namespace that has a prefix, whether it was given or invented.
  pub readonly names: Map<Text, Text>,
  // The ones that were given, sorted by namespace.
  given: SortedBlocks<Prefix>,
  pub readonly base: Text?,
}
  claim are_usable(@names)
  claim every prefix in @given.items() { @names.get(prefix.namespace) == prefix.name }
  claim if @base is some(base) { bases.can_be_base(base) }

// What a document's IRIs call for.
pub data Uses {
  // The slots of the style's prefixes that are used.
  given: Set<Slot> = Set(),
  needs_base: Bool = false,
  // How many times the document has a name from each namespace, where the style has no form for it.
  others: Map<Text, Size> = Map(),
}

pub fn Uses.add(edit self, iri: Str, count: Size, style: Style) {
  claim if (old self).suit(style) and is_writable_iri(iri) { @suit(style) }

  if styles.find_best(style.by_namespace, iri) is some(slot) {
    @given.add(slot)
  } else if style.base is some(base) and bases.reference(base, iri) is not none {
    @needs_base = true
  } else if style.invents_prefixes and names.split(iri) is some((namespace, _)) {
    @others.get_or_insert(namespace, 0) += count
  }
}

pub fn choose(uses: Uses, style: Style) -> Prefixes {
  proved require uses.suit(style)
  claim result.keep_to(style), every namespace, _ in result.names { is_writable_iri(namespace) }

  // Any prefix that the caller didn't give saves space.
  claim every namespace, name in result.names {
    style.reserves(name)
      or (uses.others.get(namespace) is some(count) and is_shorter_with(name, namespace, count))
  }

  // A namespace goes without a prefix only if the name that was left for it wouldn't save space.
  claim every namespace, count in uses.others {
    result.names.has(namespace)
      or is_not_worth_naming(result.names, style, stem_for(namespace), namespace, count)
  }

  given = uses.given.keys().sorted().map(slot => copy style.by_namespace.at(slot))
  var chosen = invent(uses.others, style)
  spec invented = chosen
  prove every prefix in given { style.gives(prefix) }
  for _done, prefix in given {
    invariant every i in 0.._done { chosen.get(given[i].namespace) == given[i].name }
    invariant every namespace, name in invented { chosen.get(namespace) == name }
    invariant every namespace, name in chosen {
      invented.get(namespace) == name or style.gives(Prefix { name, namespace })
    }

    chosen[prefix.namespace] = prefix.name
  }

  proof names_stay_taken(invented, chosen, style)

  Prefixes {
    names: chosen,
    given: SortedBlocks.of(given),
    base: if uses.needs_base { style.base } else { none },
  }
}

// Returns a name for each namespace that's used often enough to pay for one.
fn invent(uses: Map<Text, Size>, style: Style) -> Map<Text, Text> {
  claim are_usable(result), every _, name in result { not style.reserves(name) }
  claim every namespace, name in result {
    uses.get(namespace) is some(count) and is_shorter_with(name, namespace, count)
  }

  claim every namespace, count in uses {
    result.has(namespace)
      or is_not_worth_naming(result, style, stem_for(namespace), namespace, count)
  }

  // If two namespaces want the same name, the busier one gets it, and the other a number after it.
  var candidates = uses.entry_list()
  candidates.sort_by(entry => (-entry.value, entry.key[..]))

  var chosen = Map<Text, Text>(), stem_counts = Map<Text, Int>()
  prove every candidate in candidates { uses.get(candidate.key) == candidate.value }
  prove every namespace, count in uses {
    any candidate in candidates { candidate.key == namespace and candidate.value == count }
  }

  prove every j in 0..candidates.size {
    every i in 0..j { candidates[i].key != candidates[j].key }
  }

  for _done, candidate in candidates {
    invariant are_usable(chosen), every _, name in chosen { not style.reserves(name) }

    invariant every i in _done..candidates.size { not chosen.has(candidates[i].key) }
    invariant every _, name in chosen {
      any stem, count in stem_counts { stem.bytes == stem_of(name) and number_of(name) <= count }
    }

    invariant every stem, count in stem_counts { are_taken(chosen, style, stem, count) }

    invariant every i in 0.._done {
      chosen.has(candidates[i].key)
        or is_not_worth_naming(
          chosen,
          style,
          stem_for(candidates[i].key),
          candidates[i].key,
          candidates[i].value,
        )
    }

    stem = stem_for(candidate.key)
    edit earlier = stem_counts.get_or_insert(stem, 0)
    name = free_name(stem, edit earlier, style)
    prove are_taken(chosen, style, stem, earlier)
    if saves_space(name, candidate.key, candidate.value) {
      spec before = chosen
      chosen[candidate.key] = name
      proof names_stay_taken(before, chosen, style)
      earlier += 1
      prove are_taken(chosen, style, stem, earlier)
    }
  }

  chosen
}

// Returns the stem's next name that the caller didn't give. Those that the caller did give are
// counted among the earlier ones, so that each is passed over only once.
fn free_name(stem: Str, edit earlier: Int, style: Style) -> Text {
  proved require is_stem(stem), earlier >= 0
  claim earlier >= old earlier, result == numbered(stem, earlier + 1), not style.reserves(result)
  claim every number in old earlier + 1..=earlier { style.reserves(with_number(stem, number)) }

  loop {
    name = numbered(stem, earlier + 1)
    if not style.has_name(name) { return name }
    earlier += 1
  }
}

// A name comes apart into its stem and its number, so no other pair gives the same one.
fn numbered(stem: Str, number: Int) -> Text {
  proved require is_stem(stem), number >= 1
  claim result.bytes == with_number(stem, number), grammar.is_prefix_name(result)
  claim stem_of(result) == stem.bytes, number_of(result) == number

  proof alphanumerics_make_a_name(with_number(stem, number), true)
  if number == 1 { stem } else { "{stem}{number}" }
}

// Each prefix also has to pay for the blank line below the declarations, as it may be the only one.
fn saves_space(name: Str, namespace: Str, uses: Size) -> Bool {
  claim result == is_shorter_with(name, namespace, uses)

  saved_by_each = (namespace.size + "<>".size) - (name.size + ":".size)
  uses * saved_by_each > declaration(name, namespace).size + "\n".size
}

fn declaration(name: Str, namespace: Str) -> Text { "@prefix {name}: <{namespace}> .\n" }

// A stem has only letters, so with a number after it, it's never another namespace's name.
fn stem_for(namespace: Str) -> Text {
  claim is_stem(result)

  if customary_names.get(namespace) is some(name) { return name }

  // A host says the most with its first word, and a path with its last.
  (host, path) = if namespace.cut_text("://").1 is some(rest) {
    rest.cut('/')
  } else {
    ("", namespace)
  }

  stem = telling_words(path else "").last() else telling_words(host).first() else return "ns"

  // A customary name on some other namespace would mislead a reader.
  is_reserved = names.is_keyword(stem) or customary_names.any((_, name) => name == stem)
  if is_reserved { "my{stem}" } else { stem }
}

fn telling_words(text: Str) -> List<Text> {
  claim every word in result { is_stem(word) }

  text.bytes
    .split_where(c => not c.is_letter())
    .filter(word => word.size > 1)
    .map(word => word.first_items(max_stem_size).utf8_lossy().lower_ascii())
    .filter(word => not filler_words.has(word))
}

// Returns the lines that begin the document, with the prefixes in order of their names.
pub fn Prefixes.header(self) -> Text {
  claim @are_declared_by(result)

  if @names.is_empty() and @base is none { return "" }
  base_line = if @base is some(base) { "@base <{base}> .\n" } else { "" }
  by_name = @names.entry_list().sorted_by(entry => entry.value[..])
  lines = by_name.map(entry => declaration(entry.value, entry.key))
  header = base_line + lines.join("") + "\n"
  prove @are_declared_as(header, Declarations {
    entries: by_name,
    lines: lines.map(line => line.bytes),
  })

  header
}

pub fn Prefixes.spelling(self, iri: Str) -> Text {
  claim if is_writable_iri(iri) { @spells(result, iri) }

  // The best of the style's prefixes for each of the document's IRIs is among those that it uses.
  if styles.find_best(@given, iri) is some(slot) {
    prefix = @given.at(slot)
    "{prefix.name}:{iri[prefix.namespace.size..]}"
  } else if @base is some(base) and bases.reference(base, iri) is some(reference) {
    "<{reference}>"
  } else if names.split(iri) is some((namespace, local)) and @names.get(namespace) is some(name) {
    "{name}:{local}"
  } else {
    "<{iri}>"
  }
}

// Whether a reader who has seen these declarations takes the text for this IRI. Only a declared
// base counts, so it doesn't matter where the document came from.
pub spec fn Prefixes.spells(self, text: [u8], iri: [u8]) -> Bool {
  (text == "<" + iri + ">" and is_writable_iri(iri))
    or (@base is some(base) and is_relative_form(text, base, iri))
    or any namespace, name in @names {
      styles.fits(namespace, iri) and text == name.bytes + ":" + iri[namespace.size..]
    }
}

spec fn is_relative_form(text: [u8], base: [u8], iri: [u8]) -> Bool {
  if not base.is_prefix_of(iri) { return false }
  rest = iri[base.size..]
  text == "<" + rest + ">"
    and terms.fits_in_brackets(rest)
    and resolving.resolves_to(base, rest, iri)
}

// A name that the caller gave stands for no other namespace, any other name is one that the style
// lets us invent, and any base is the caller's.
pub spec fn Prefixes.keep_to(self, style: Style) -> Bool {
  (@base is none or @base == style.base) and every namespace, name in @names {
    (style.invents_prefixes or style.reserves(name))
      and every prefix in style.by_namespace.items() {
        prefix.name != name or prefix.namespace == namespace
      }
  }
}

pub spec fn Uses.suit(self, style: Style) -> Bool {
  every namespace, _ in @others {
    style.invents_prefixes
      and is_writable_iri(namespace)
      and every prefix in style.by_namespace.items() { prefix.namespace != namespace }
  }
}

pub spec data Declarations { entries: List<MapEntry<Text, Text>>, lines: List<List<u8>> }

// The header declares any base, then each prefix once, in any order, and says nothing else.
pub spec fn Prefixes.are_declared_by(self, header: [u8]) -> Bool {
  if @names.is_empty() and @base is none {
    header == ""
  } else {
    any order: Declarations { @are_declared_as(header, order) }
  }
}

spec fn Prefixes.are_declared_as(self, header: [u8], order: Declarations) -> Bool {
  base_line = if @base is some(base) { "@base <" + base.bytes + "> .\n" } else { [] }
  is_permutation(order.entries, @names.entry_list())
    and order.lines == order.entries.map(entry => directive(entry.value, entry.key))
    and header == base_line + order.lines.join("") + "\n"
}

// Each name is one that Turtle allows, and stands for only one namespace.
pub spec fn are_usable(chosen: Map<Text, Text>) -> Bool {
  every namespace, name in chosen {
    grammar.is_prefix_name(name)
      and every other, other_name in chosen { other == namespace or other_name != name }
  }
}

spec fn is_shorter_with(name: [u8], namespace: [u8], uses: Int) -> Bool {
  (directive(name, namespace) + "\n").size + uses * (name + ":").size
    < uses * ("<" + namespace + ">").size
}

spec fn directive(name: [u8], namespace: [u8]) -> [u8] {
  "@prefix " + name + ": <" + namespace + "> .\n"
}

// Some number after the stem is no higher than its rivals make it, and still gives too long a name.
spec fn is_not_worth_naming(
  chosen: Map<Text, Text>,
  style: Style,
  stem: [u8],
  namespace: [u8],
  uses: Int,
) -> Bool {
  any rivals: Int {
    are_taken(chosen, style, stem, rivals)
      and not is_shorter_with(with_number(stem, rivals + 1), namespace, uses)
  }
}

spec fn are_taken(chosen: Map<Text, Text>, style: Style, stem: [u8], count: Int) -> Bool {
  opaque

  count >= 0 and every number in 1..=count { is_taken(chosen, style, with_number(stem, number)) }
}

spec fn is_taken(chosen: Map<Text, Text>, style: Style, name: [u8]) -> Bool {
  style.reserves(name) or any _, taken in chosen { taken.bytes == name }
}

spec fn is_stem(word: [u8]) -> Bool {
  word.size > 0 and every c in word { c is 'a'..='z' }
}

spec fn with_number(stem: [u8], number: Int) -> [u8] {
  if number == 1 { stem } else { stem + signed_decimal(number) }
}

spec fn stem_of(name: [u8]) -> [u8] { name[..name.find_where(c => c is '0'..='9') else name.size] }

spec fn number_of(name: [u8]) -> Int { parsed_int(name[stem_of(name).size..]) else 1 }

proof fn alphanumerics_make_a_name(text: [u8], is_at_start: Bool) {
  decreases text.size
  require every c in text { c is 'a'..='z' | '0'..='9' }
  require not is_at_start or text is ['a'..='z', ..]
  claim grammar.has_prefix_characters(text, is_at_start)

  if text.size > 0 { alphanumerics_make_a_name(text[1..], false) }
}

proof fn names_stay_taken(before: Map<Text, Text>, after: Map<Text, Text>, style: Style) {
  require every namespace, name in before { after.get(namespace) == name }
  claim every stem: Text, count: Int {
    if are_taken(before, style, stem, count) { are_taken(after, style, stem, count) }
  }
}
