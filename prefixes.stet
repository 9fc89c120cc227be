// Chooses which namespaces get a prefix, and what to call each.

import ./names

const customary_names = Map<Text, Text>.of_pairs([
  ("http://purl.org/dc/elements/1.1/", "dc"),
  ("http://purl.org/dc/terms/", "dcterms"),
  ("http://schema.org/", "schema"),
  ("http://www.w3.org/1999/02/22-rdf-syntax-ns#", "rdf"),
  ("http://www.w3.org/2000/01/rdf-schema#", "rdfs"),
  ("http://www.w3.org/2001/XMLSchema#", "xsd"),
  ("http://www.w3.org/2002/07/owl#", "owl"),
  ("http://www.w3.org/2004/02/skos/core#", "skos"),
  ("http://www.w3.org/ns/dcat#", "dcat"),
  ("http://www.w3.org/ns/prov#", "prov"),
  ("http://www.w3.org/ns/shacl#", "sh"),
  ("http://xmlns.com/foaf/0.1/", "foaf"),
  ("https://schema.org/", "schema"),
])

// These are legal as prefixes, but a simple reader would take them for the keyword.
const keywords: List<Text> = ["base", "false", "graph", "prefix", "true"]

// Words that say nothing about which namespace they're in.
const filler_words: List<Text> = ["http", "https", "www", "ns", "id"]

const max_stem_size = 10

// The name of each namespace that has a prefix.
pub type Prefixes { names: Map<Text, Text> }

// `uses` says how many times the document has a name from each namespace.
pub fn choose(uses: Map<Text, Size>) -> Prefixes {
  // If two namespaces want the same name, the busier one gets it, and the other a number after it.
  var candidates = uses.entry_list()
  candidates.sort_by(entry => (-entry.value, entry.key[..]))

  var chosen = Map<Text, Text>(), stem_counts = Map<Text, Int>()
  for candidate in candidates {
    stem = stem_for(candidate.key)
    edit earlier = stem_counts.get_or_insert(stem, 0)
    name = if earlier == 0 { stem } else { "{stem}{earlier + 1}" }
    if saves_space(name, candidate.key, candidate.value) {
      chosen[candidate.key] = name
      earlier += 1
    }
  }

  Prefixes { names: chosen }
}

// Each prefix also has to pay for the blank line below the declarations, as it may be the only one.
fn saves_space(name: Str, namespace: Str, uses: Size) -> Bool {
  saved_by_each = (namespace.size + "<>".size) - (name.size + ":".size)
  uses * saved_by_each > declaration(name, namespace).size + "\n".size
}

fn declaration(name: Str, namespace: Str) -> Text { "@prefix {name}: <{namespace}> .\n" }

// A stem has only letters, so with a number after it, it's never another namespace's name.
fn stem_for(namespace: Str) -> Text {
  if customary_names.get(namespace) is some(name) { return name }

  // A host says the most with its first word, and a path with its last.
  (host, path) = if namespace.cut_text("://").1 is some(rest) {
    rest.cut('/')
  } else {
    ("", namespace)
  }

  stem = telling_words(path else "").last() else telling_words(host).first() else return "ns"

  // A customary name on some other namespace would mislead a reader.
  is_reserved = keywords.has(stem) or customary_names.any((_, name) => name == stem)
  if is_reserved { "my{stem}" } else { stem }
}

fn telling_words(text: Str) -> List<Text> {
  text.bytes
    .split_where(c => not c.is_letter())
    .map(word => word.first_items(max_stem_size).utf8_lossy().lower_ascii())
    .filter(word => word.size > 1 and not filler_words.has(word))
}

// Returns the lines that begin the document, in order of their names.
pub fn Prefixes.header(self) -> Text {
  if @names.is_empty() { return "" }
  by_name = @names.entry_list().sorted_by(entry => entry.value[..])
  by_name.map(entry => declaration(entry.value, entry.key)).join("") + "\n"
}

pub fn Prefixes.spelling(self, iri: Str) -> Text {
  if names.split(iri) is some((namespace, local)) and @names.get(namespace) is some(name) {
    "{name}:{local}"
  } else {
    "<{iri}>"
  }
}
