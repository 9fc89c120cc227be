// Chooses the base and the prefixes that a document declares, and spells its IRIs with them.

import ./bases
import ./grammar
import ./names
import ./styles { Prefix, Style }
import ./terms { is_writable_iri }

const customary_names = Map<Text, Text>.of_pairs([
  ("http://purl.org/dc/elements/1.1/", "dc"),
  ("http://purl.org/dc/terms/", "dcterms"),
  ("http://schema.org/", "schema"),
  ("http://www.w3.org/1999/02/22-rdf-syntax-ns#", "rdf"),
  ("http://www.w3.org/2000/01/rdf-schema#", "rdfs"),
  ("http://www.w3.org/2001/XMLSchema#", "xsd"),
  ("http://www.w3.org/2002/07/owl#", "owl"),
  ("http://www.w3.org/2004/02/skos/core#", "skos"),
  ("http://www.w3.org/ns/dcat#", "dcat"),
  ("http://www.w3.org/ns/prov#", "prov"),
  ("http://www.w3.org/ns/shacl#", "sh"),
  ("http://xmlns.com/foaf/0.1/", "foaf"),
  ("https://schema.org/", "schema"),
])

// Words that say nothing about which namespace they're in.
const filler_words: List<Text> = ["http", "https", "www", "ns", "id"]

const max_stem_size = 10

// What a document declares.
pub type Prefixes {
  // The name of each namespace that has a prefix, whether it was given or invented.
  pub readonly names: Map<Text, Text>,
  // The ones that were given, sorted by namespace.
  given: List<Prefix>,
  pub readonly base: Text?,
}
  claim are_usable(@names)

// What a document's IRIs call for.
pub data Uses {
  // The positions of the style's prefixes that are used.
  given: Set<Size> = Set(),
  needs_base: Bool = false,
  // How many times the document has a name from each namespace, where the style has no form for it.
  others: Map<Text, Size> = Map(),
}

pub fn Uses.add(edit self, iri: Str, count: Size, style: Style) {
  if styles.find_best(style.by_namespace, iri) is some(position) {
    @given.add(position)
  } else if style.base is some(base) and bases.reference(base, iri) is not none {
    @needs_base = true
  } else if style.invents_prefixes and names.split(iri) is some((namespace, _)) {
    @others.get_or_insert(namespace, 0) += count
  }
}

pub fn choose(uses: Uses, style: Style) -> Prefixes {
  given = uses.given.keys().sorted().map(position => style.by_namespace[position])
  var chosen = invent(uses.others, style)
  for prefix in given { chosen[prefix.namespace] = prefix.name }

  Prefixes { names: chosen, given, base: if uses.needs_base { style.base } else { none } }
}

// Returns a name for each namespace that's used often enough to pay for one.
fn invent(uses: Map<Text, Size>, style: Style) -> Map<Text, Text> {
  claim every namespace, name in result {
    uses.get(namespace) is some(count) and is_shorter_with(name, namespace, count)
  }

  // A namespace goes without a prefix only if the name that was left for it wouldn't save space.
  claim every namespace, count in uses {
    result.has(namespace) or is_not_worth_naming(result, stem_for(namespace), namespace, count)
  }

  // If two namespaces want the same name, the busier one gets it, and the other a number after it.
  var candidates = uses.entry_list()
  candidates.sort_by(entry => (-entry.value, entry.key[..]))

  var chosen = Map<Text, Text>(), stem_counts = Map<Text, Int>()
  prove every candidate in candidates { uses.get(candidate.key) == candidate.value }
  prove every namespace, count in uses {
    any candidate in candidates { candidate.key == namespace and candidate.value == count }
  }

  prove every j in 0..candidates.size {
    every i in 0..j { candidates[i].key != candidates[j].key }
  }

  for _done, candidate in candidates {
    invariant are_usable(chosen)
    invariant every namespace, name in chosen {
      uses.get(namespace) is some(count) and is_shorter_with(name, namespace, count)
    }

    invariant every i in _done..candidates.size { not chosen.has(candidates[i].key) }
    invariant every _, name in chosen {
      any stem, count in stem_counts { stem.bytes == stem_of(name) and number_of(name) <= count }
    }

    invariant every stem, count in stem_counts {
      count == 0 or (count > 0 and is_taken(chosen, with_number(stem, count)))
    }

    invariant every i in 0.._done {
      chosen.has(candidates[i].key)
        or is_not_worth_naming(
          chosen,
          stem_for(candidates[i].key),
          candidates[i].key,
          candidates[i].value,
        )
    }

    stem = stem_for(candidate.key)
    edit earlier = stem_counts.get_or_insert(stem, 0)
    var name = numbered(stem, earlier + 1)

    // The caller's names count as earlier ones, so each is passed over only once.
    while style.has_name(name) {
      earlier += 1
      name = numbered(stem, earlier + 1)
    }

    if saves_space(name, candidate.key, candidate.value) {
      chosen[candidate.key] = name
      earlier += 1
    }
  }

  chosen
}

// A name comes apart into its stem and its number, so no other pair gives the same one.
fn numbered(stem: Str, number: Int) -> Text {
  proved require is_stem(stem), number >= 1
  claim result.bytes == with_number(stem, number), grammar.is_prefix_name(result)
  claim stem_of(result) == stem.bytes, number_of(result) == number

  if number == 1 { stem } else { "{stem}{number}" }
}

// Each prefix also has to pay for the blank line below the declarations, as it may be the only one.
fn saves_space(name: Str, namespace: Str, uses: Size) -> Bool {
  claim result == is_shorter_with(name, namespace, uses)

  saved_by_each = (namespace.size + "<>".size) - (name.size + ":".size)
  uses * saved_by_each > declaration(name, namespace).size + "\n".size
}

fn declaration(name: Str, namespace: Str) -> Text { "@prefix {name}: <{namespace}> .\n" }

// A stem has only letters, so with a number after it, it's never another namespace's name.
fn stem_for(namespace: Str) -> Text {
  claim is_stem(result)

  if customary_names.get(namespace) is some(name) { return name }

  // A host says the most with its first word, and a path with its last.
  (host, path) = if namespace.cut_text("://").1 is some(rest) {
    rest.cut('/')
  } else {
    ("", namespace)
  }

  stem = telling_words(path else "").last() else telling_words(host).first() else return "ns"

  // A customary name on some other namespace would mislead a reader.
  is_reserved = names.is_keyword(stem) or customary_names.any((_, name) => name == stem)
  if is_reserved { "my{stem}" } else { stem }
}

fn telling_words(text: Str) -> List<Text> {
  claim every word in result { is_stem(word) }

  text.bytes
    .split_where(c => not c.is_letter())
    .map(word => word.first_items(max_stem_size).utf8_lossy().lower_ascii())
    .filter(word => word.size > 1 and not filler_words.has(word))
}

// Returns the lines that begin the document, with the prefixes in order of their names.
pub fn Prefixes.header(self) -> Text {
  claim @are_declared_by(result)

  if @names.is_empty() and @base is none { return "" }
  base_line = if @base is some(base) { "@base <{base}> .\n" } else { "" }
  by_name = @names.entry_list().sorted_by(entry => entry.value[..])
  lines = by_name.map(entry => declaration(entry.value, entry.key))
  header = base_line + lines.join("") + "\n"
  prove @are_declared_as(header, Declarations {
    entries: by_name,
    lines: lines.map(line => line.bytes),
  })

  header
}

pub fn Prefixes.spelling(self, iri: Str) -> Text {
  claim if is_writable_iri(iri) { @spells(result, iri) }

  // The best of the style's prefixes for each of the document's IRIs is among those that it uses.
  if styles.find_best(@given, iri) is some(position) {
    prefix = @given[position]
    "{prefix.name}:{iri[prefix.namespace.size..]}"
  } else if @base is some(base) and bases.reference(base, iri) is some(reference) {
    "<{reference}>"
  } else if names.split(iri) is some((namespace, local)) and @names.get(namespace) is some(name) {
    "{name}:{local}"
  } else {
    "<{iri}>"
  }
}

// Whether a reader who has seen these prefixes declared takes the text for this IRI.
pub spec fn Prefixes.spells(self, text: [u8], iri: [u8]) -> Bool {
  (text == "<" + iri + ">" and is_writable_iri(iri)) or any namespace, name in @names {
    namespace.bytes.is_prefix_of(iri)
      and grammar.is_local_name(iri[namespace.size..])
      and text == name.bytes + ":" + iri[namespace.size..]
  }
}

pub spec data Declarations { entries: List<MapEntry<Text, Text>>, lines: List<List<u8>> }

// The header declares each prefix once, in any order, and says nothing else.
pub spec fn Prefixes.are_declared_by(self, header: [u8]) -> Bool {
  if @names.is_empty() {
    header == ""
  } else {
    any order: Declarations { @are_declared_as(header, order) }
  }
}

spec fn Prefixes.are_declared_as(self, header: [u8], order: Declarations) -> Bool {
  is_permutation(order.entries, @names.entry_list())
    and order.lines == order.entries.map(entry => directive(entry.value, entry.key))
    and header == order.lines.join("") + "\n"
}

// Each name is one that Turtle allows, and stands for only one namespace.
pub spec fn are_usable(chosen: Map<Text, Text>) -> Bool {
  every namespace, name in chosen {
    grammar.is_prefix_name(name)
      and every other, other_name in chosen { other == namespace or other_name != name }
  }
}

spec fn is_shorter_with(name: [u8], namespace: [u8], uses: Int) -> Bool {
  (directive(name, namespace) + "\n").size + uses * (name + ":").size
    < uses * ("<" + namespace + ">").size
}

spec fn directive(name: [u8], namespace: [u8]) -> [u8] {
  "@prefix " + name + ": <" + namespace + "> .\n"
}

// Some number after the stem is no higher than its rivals make it, and still gives too long a name.
spec fn is_not_worth_naming(
  chosen: Map<Text, Text>,
  stem: [u8],
  namespace: [u8],
  uses: Int,
) -> Bool {
  any rivals: Int {
    (rivals == 0 or is_taken(chosen, with_number(stem, rivals)))
      and not is_shorter_with(with_number(stem, rivals + 1), namespace, uses)
  }
}

spec fn is_taken(chosen: Map<Text, Text>, name: [u8]) -> Bool {
  any _, taken in chosen { taken.bytes == name }
}

spec fn is_stem(word: [u8]) -> Bool {
  word.size > 0 and every c in word { c is 'a'..='z' }
}

spec fn with_number(stem: [u8], number: Int) -> [u8] {
  if number == 1 { stem } else { stem + signed_decimal(number) }
}

spec fn stem_of(name: [u8]) -> [u8] { name[..name.find_where(c => c is '0'..='9') else name.size] }

spec fn number_of(name: [u8]) -> Int { parsed_int(name[stem_of(name).size..]) else 1 }
