// The rules for invented prefixes, as a reader of the document can check them.

import turtle { Graph }
import ./reader { Document }
import ./style_rules { Model }

pub type Fault = wasteful_prefix | prefix_not_used | missing_prefix

const digits = ascii_set("0123456789")

pub fn fault(document: Document, model: Model = Model {}) -> Fault? {
  for name, namespace in document.namespaces {
    if model.has_name(name) { continue }
    saved = document.savings.get(name) else return :wasteful_prefix
    if saved <= cost(name, namespace) { return :wasteful_prefix }
  }

  var uses_in_full = Map<Text, Int>()
  for iri in document.full_iris {
    if namespace_of(iri) is some(namespace) { uses_in_full.increment(namespace) }
  }

  for namespace, uses in uses_in_full {
    if document.namespaces.any((_, declared) => declared == namespace) { return :prefix_not_used }
    if not model.invents_prefixes or not pays("x", namespace, uses) { continue }
    if pays(free_name(document, namespace, uses, model), namespace, uses) { return :missing_prefix }
  }

  none
}

fn cost(name: Str, namespace: Str) -> Int { "@prefix {name}: <{namespace}> .\n\n".size }

fn saving(name: Str, namespace: Str) -> Int { "<{namespace}>".size - "{name}:".size }

fn pays(name: Str, namespace: Str, uses: Int) -> Bool {
  uses * saving(name, namespace) > cost(name, namespace)
}

// Returns none for an IRI that NOTES.md says is always written in full.
fn namespace_of(iri: Str) -> Text? {
  start = 1 + (try iri.bytes.find_last_where(c => c is '#' | '/' | ':'))
  (namespace, local) = (iri[..start], iri[start..])
  is_in_host = namespace.contains("://") and namespace.count("/") == 2 and not namespace.has('#')
  if local.is_empty() or is_in_host { return none }
  if reader.is_local_name(local) { namespace } else { none }
}

// Returns the name that's left for this namespace, once the caller and busier ones have theirs.
fn free_name(document: Document, namespace: Str, uses: Int, model: Model) -> Text {
  stem = name_without_rivals(namespace)
  rivals = document.namespaces.count((name, rival) => {
    if model.has_name(name) { return false }
    rival_uses = document.savings[name] / saving(name, rival)
    is_ahead = rival_uses > uses or (rival_uses == uses and rival < namespace)
    is_ahead and name.trim_end_chars(digits) == stem
  })

  numbered = List.filled_by(rivals + model.prefixes.size, n => "{stem}{n + 2}")
  ([stem] + numbered).filter(name => not model.has_name(name))[rivals]
}

// Asks the writer, with enough uses to pay for a prefix that saves a single byte on each. If it
// still declares none, the name is taken to be as long as any can be.
fn name_without_rivals(namespace: Str) -> Text {
  var graph = Graph.new()
  for n in 0..50 { graph.add(:iri("e:s"), "e:p", :iri("{namespace}{n}")) }
  reader.read(graph.to_turtle()).namespaces.keys().first() else "tenletters"
}

fn fault_in(header: Str, objects: Str) -> Fault? {
  fault(reader.read("{header} <e:s> <e:p> {objects} .".replace("~", "http://example.org/")))
}

test fault_in {
  "", "<~a>, <~b>, <~c>"               => none
  "", "<~a>, <~b>, <~c>, <~d.>"        => none
  "", "<~a>, <~b>, <~c>, <~d>"         => :missing_prefix
  "@prefix e: <~> .", "e:a, e:b"       => none
  "@prefix e: <~> .", "e:a, e:b, <~c>" => :prefix_not_used
  "@prefix e: <~> .", "e:a"            => :wasteful_prefix
  "@prefix e: <~> .", "1"              => :wasteful_prefix
}
