// A slow, plain model of a style, and its rules as a reader of the document can check them.

import turtle { Style }
import ./reader { Document }
import ./references

pub data Model {
  // Each name, and its namespace.
  prefixes: List<(Text, Text)> = [],
  base: Text? = none,
  invents_prefixes: Bool = true,
  writes_long_strings: Bool = false,
}

pub type Fault =
  | wrong_form
  | name_misused
  | unwanted_prefix
  | unused_declaration
  | wrong_header
  | wrong_string

const segment_ends = ascii_set("/?#")

pub fn Model.style(self) -> Style {
  var style = Style.new(@invents_prefixes, @writes_long_strings)
  for (name, namespace) in @prefixes { style.add_prefix(name, namespace) }
  if @base is some(base) { style.set_base(base) }
  style
}

pub fn Model.has_name(self, name: Str) -> Bool { @prefixes.any(((given, _)) => given == name) }

pub fn fault(text: Str, document: Document, model: Model) -> Fault? {
  for (value, spelled) in document.strings {
    if spelled != model.string(value) { return :wrong_string }
  }

  var used_names = Set<Text>(), uses_base = false
  for (iri, spelled) in Set.of(document.spellings) {
    name = if spelled.starts_with("<") { none } else { spelled.cut(':').0 }
    is_relative = name is none and spelled != "<{iri}>"
    is_right = if model.form(iri) is some(form) {
      spelled == form
    } else {
      not is_relative and not (name is some(own) and model.has_name(own))
    }

    if not is_right { return :wrong_form }
    if name is some(used) { used_names.add(used) }
    if is_relative { uses_base = true }
  }

  for name, namespace in document.namespaces {
    if not used_names.has(name) { return :unused_declaration }
    if model.prefixes.has((name, namespace)) { continue }
    if model.has_name(name) { return :name_misused }
    if not model.invents_prefixes { return :unwanted_prefix }
  }

  if document.base is not none and not uses_base { return :unused_declaration }
  has_right_header =
    text.strip_prefix(header(document)) is some(rest) and rest.get(0) is not some('@' | '\n')
  if has_right_header { none } else { :wrong_header }
}

// Returns the IRI's text if one of the caller's prefixes or the base fits it.
fn Model.form(self, iri: Str) -> Text? {
  fitting = @prefixes.filter(
    ((_, namespace)) => iri.strip_prefix(namespace) is some(rest) and reader.is_local_name(rest)
  )

  if fitting.max_by(((_, namespace)) => namespace.size) is some((name, namespace)) {
    return "{name}:{iri[namespace.size..]}"
  }

  base = try @base
  rest = try iri.strip_prefix(base)
  fits = not rest.cut_in(segment_ends).0.has(':') and references.resolve(base, rest) == iri
  if fits { "<{rest}>" } else { none }
}

fn Model.string(self, value: Str) -> Text {
  var body = value.replace(`\`, `\\`).replace("\t", `\t`).replace("\r", `\r`)
  for c in Set.of(value.char_list()) {
    is_control = Int(c) is 0..=0x1f | 0x7f..=0x9f | 0x2028..=0x202e | 0x2066..=0x2069 and c != '\n'
    if is_control {
      body = body.replace("{c}", `\u` + Int(c).hex(4).upper_ascii())
    }
  }

  if not @writes_long_strings or not value.contains("\n") {
    return `"` + body.replace(`"`, `\"`).replace("\n", `\n`) + `"`
  }

  if body.ends_with(`"`) { body.insert(body.size - 1, `\`) }
  `"""` + body.replace(`"""`, `""\"`) + `"""`
}

fn header(document: Document) -> Text {
  var lines = if document.base is some(base) { "@base <{base}> .\n" } else { "" }
  for name in document.namespaces.keys().sorted() {
    lines.add("@prefix {name}: <{document.namespaces[name]}> .\n")
  }

  if lines.is_empty() { "" } else { lines + "\n" }
}

fn fault_in(declarations: Str, object: Str) -> Fault? {
  model = Model { prefixes: [("n", "e://h/n")], base: "e://h/", invents_prefixes: false }
  text = "{declarations}<e:s> <e:p> {object} ."
  fault(text, reader.read(text), model)
}

test fault_in {
  "@base <e://h/> .\n@prefix n: <e://h/n> .\n\n", "n:1, <a>" => none
  "@prefix n: <e://h/n> .\n@base <e://h/> .\n\n", "n:1, <a>" => :wrong_header
  "@base <e://h/> .\n\n", "<n1>"    => :wrong_form
  "", "<e://h/a>"                   => :wrong_form
  "@base <e://h/> .\n\n", "1"       => :unused_declaration
  "@prefix n: <e://h/n> .\n\n", "1" => :unused_declaration
  "@prefix x: <x:> .\n\n", "x:1"    => :unwanted_prefix
  "", `"""a"""`                     => :wrong_string
}
