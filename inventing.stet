// Invents a name for each namespace that's used often enough to pay for its declaration.

import ./grammar
import ./header { are_usable }
import ./names
import ./styles { Style }

const customary_names = Map<Text, Text>.of_pairs([
  ("http://purl.org/dc/elements/1.1/", "dc"),
  ("http://purl.org/dc/terms/", "dcterms"),
  ("http://schema.org/", "schema"),
  ("http://www.w3.org/1999/02/22-rdf-syntax-ns#", "rdf"),
  ("http://www.w3.org/2000/01/rdf-schema#", "rdfs"),
  ("http://www.w3.org/2001/XMLSchema#", "xsd"),
  ("http://www.w3.org/2002/07/owl#", "owl"),
  ("http://www.w3.org/2004/02/skos/core#", "skos"),
  ("http://www.w3.org/ns/dcat#", "dcat"),
  ("http://www.w3.org/ns/prov#", "prov"),
  ("http://www.w3.org/ns/shacl#", "sh"),
  ("http://xmlns.com/foaf/0.1/", "foaf"),
  ("https://schema.org/", "schema"),
])

// Words that say nothing about which namespace they're in.
const filler_words: List<Text> = ["http", "https", "www", "ns", "id"]

const max_stem_size = 10

// Takes how often each namespace is used, and returns the names of those that get one.
pub fn invent(uses: Map<Text, Size>, style: Style) -> Map<Text, Text> {
  claim are_usable(result), every _, name in result { not style.reserves(name) }
  claim every namespace, name in result {
    uses.get(namespace) is some(count) and is_shorter_with(name, namespace, count)
  }

  claim every namespace, count in uses {
    result.has(namespace)
      or is_not_worth_naming(result, style, stem_for(namespace), namespace, count)
  }

  // If two namespaces want the same name, the busier one gets it, and the other a number after it.
  var candidates = uses.entry_list()
  candidates.sort_by(entry => (-entry.value, entry.key[..]))

  var named = Map<Text, Text>(), stem_counts = Map<Text, Int>()
  prove every candidate in candidates { uses.get(candidate.key) == candidate.value }
  prove every namespace, count in uses {
    any candidate in candidates { candidate.key == namespace and candidate.value == count }
  }

  prove every j in 0..candidates.size {
    every i in 0..j { candidates[i].key != candidates[j].key }
  }

  for _done, candidate in candidates {
    invariant are_usable(named), every _, name in named { not style.reserves(name) }

    invariant every i in _done..candidates.size { not named.has(candidates[i].key) }
    invariant every _, name in named {
      any stem, count in stem_counts { stem.bytes == stem_of(name) and number_of(name) <= count }
    }

    invariant every stem, count in stem_counts { are_taken(named, style, stem, count) }

    invariant every i in 0.._done {
      named.has(candidates[i].key)
        or is_not_worth_naming(
          named,
          style,
          stem_for(candidates[i].key),
          candidates[i].key,
          candidates[i].value,
        )
    }

    stem = stem_for(candidate.key)
    edit earlier = stem_counts.get_or_insert(stem, 0)
    name = free_name(stem, edit earlier, style)
    prove are_taken(named, style, stem, earlier)
    if saves_space(name, candidate.key, candidate.value) {
      spec before = named
      named[candidate.key] = name
      proof names_stay_taken(before, named, style)
      earlier += 1
      prove are_taken(named, style, stem, earlier)
    }
  }

  named
}

// Returns the stem's next name that the caller didn't give. Those that the caller did give are
// counted among the earlier ones, so that each is passed over only once.
fn free_name(stem: Str, edit earlier: Int, style: Style) -> Text {
  proved require is_stem(stem), earlier >= 0
  claim earlier >= old earlier, result == numbered(stem, earlier + 1), not style.reserves(result)
  claim every number in old earlier + 1..=earlier { style.reserves(with_number(stem, number)) }

  loop {
    name = numbered(stem, earlier + 1)
    if not style.has_name(name) { return name }
    earlier += 1
  }
}

// A name comes apart into its stem and its number, so no other pair gives the same one.
fn numbered(stem: Str, number: Int) -> Text {
  proved require is_stem(stem), number >= 1
  claim result.bytes == with_number(stem, number), grammar.is_prefix_name(result)
  claim stem_of(result) == stem.bytes, number_of(result) == number

  proof alphanumerics_make_a_name(with_number(stem, number), true)
  if number == 1 { stem } else { "{stem}{number}" }
}

// Each prefix also has to pay for the blank line below the declarations, as it may be the only one.
fn saves_space(name: Str, namespace: Str, uses: Size) -> Bool {
  claim result == is_shorter_with(name, namespace, uses)

  saved_by_each = (namespace.size + "<>".size) - (name.size + ":".size)
  uses * saved_by_each > header.declaration(name, namespace).size + "\n".size
}

// A stem has only letters, so with a number after it, it's never another namespace's name.
pub fn stem_for(namespace: Str) -> Text {
  claim is_stem(result)

  if customary_names.get(namespace) is some(name) { return name }

  // A host says the most with its first word, and a path with its last.
  (host, path) = if namespace.cut_text("://").1 is some(rest) {
    rest.cut('/')
  } else {
    ("", namespace)
  }

  stem = telling_words(path else "").last() else telling_words(host).first() else return "ns"

  // A customary name on some other namespace would mislead a reader.
  is_reserved = names.is_keyword(stem) or customary_names.any((_, name) => name == stem)
  if is_reserved { "my{stem}" } else { stem }
}

fn telling_words(text: Str) -> List<Text> {
  claim every word in result { is_stem(word) }

  text.bytes
    .split_where(c => not c.is_letter())
    .filter(word => word.size > 1)
    .map(word => word.first_items(max_stem_size).utf8_lossy().lower_ascii())
    .filter(word => not filler_words.has(word))
}

pub spec fn is_shorter_with(name: [u8], namespace: [u8], uses: Int) -> Bool {
  (header.directive(name, namespace) + "\n").size + uses * (name + ":").size
    < uses * ("<" + namespace + ">").size
}

// Some number after the stem is no higher than its rivals make it, and still gives too long a name.
pub spec fn is_not_worth_naming(
  named: Map<Text, Text>,
  style: Style,
  stem: [u8],
  namespace: [u8],
  uses: Int,
) -> Bool {
  any rivals: Int {
    are_taken(named, style, stem, rivals)
      and not is_shorter_with(with_number(stem, rivals + 1), namespace, uses)
  }
}

spec fn are_taken(named: Map<Text, Text>, style: Style, stem: [u8], count: Int) -> Bool {
  opaque

  count >= 0 and every number in 1..=count { is_taken(named, style, with_number(stem, number)) }
}

spec fn is_taken(named: Map<Text, Text>, style: Style, name: [u8]) -> Bool {
  style.reserves(name) or any _, taken in named { taken.bytes == name }
}

spec fn is_stem(word: [u8]) -> Bool {
  word.size > 0 and every c in word { c is 'a'..='z' }
}

spec fn with_number(stem: [u8], number: Int) -> [u8] {
  if number == 1 { stem } else { stem + signed_decimal(number) }
}

spec fn stem_of(name: [u8]) -> [u8] { name[..name.find_where(c => c is '0'..='9') else name.size] }

spec fn number_of(name: [u8]) -> Int { parsed_int(name[stem_of(name).size..]) else 1 }

proof fn alphanumerics_make_a_name(text: [u8], is_at_start: Bool) {
  decreases text.size
  require every c in text { c is 'a'..='z' | '0'..='9' }
  require not is_at_start or text is ['a'..='z', ..]
  claim grammar.has_prefix_characters(text, is_at_start)

  if text.size > 0 { alphanumerics_make_a_name(text[1..], false) }
}

pub proof fn names_stay_taken(before: Map<Text, Text>, after: Map<Text, Text>, style: Style) {
  require every namespace, name in before { after.get(namespace) == name }
  claim every stem: Text, count: Int {
    if are_taken(before, style, stem, count) { are_taken(after, style, stem, count) }
  }
}
