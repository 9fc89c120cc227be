// The nodes and properties that the round trips make their triples from.

import turtle { Term }
import ./reader { Triple, rdf }

// There are few of each, so that the triples often share nodes and form cycles and chains.
pub type Name = a | b | c | d | e | web | nil
pub type Property = first | rest | kind | other

pub fn node(name: Name) -> Term {
  match name {
    :web => :iri("http://example.org/things/web")
    :nil => :iri("{rdf}nil")
    else => :blank(name.name)
  }
}

pub fn fact(subject: Name, property: Property, take object: Term) -> Triple {
  predicate: Text = match property {
    :first | :rest => "{rdf}{property.name}"
    :kind => "{rdf}type"
    :other => "http://example.org/things/other"
  }

  Triple { subject: node(subject), predicate, object }
}
