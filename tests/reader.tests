// A strict Turtle reader for the tests, written from the W3C grammar. It calls none of the writer's
// code. It leaves out single-quoted strings, comments and escapes in names.

import scan { Scanner }
import turtle { Term }
import ./references

pub const rdf = "http://www.w3.org/1999/02/22-rdf-syntax-ns#"
pub const xsd = "http://www.w3.org/2001/XMLSchema#"
pub const keywords: List<Text> = ["@base", "@prefix", "BASE", "PREFIX", "a", "true", "false"]

pub data Triple { subject: Term, predicate: Text, object: Term }

pub data Document {
  // Each triple that's stated, as often as it's stated.
  triples: List<Triple> = [],
  base: Text? = none,
  namespaces: Map<Text, Text> = Map(),
  // How many bytes longer the names with each prefix would be in full.
  savings: Map<Text, Int> = Map(),
  // Each IRI that a statement writes in full.
  full_iris: List<Text> = [],
  // Each IRI that a statement spells out in any form, and its text.
  spellings: List<(Text, Text)> = [],
  // Each quoted literal's text, and how it's written, with its quotes.
  strings: List<(Text, Text)> = [],
  // The nodes in brackets and the cells of lists get the labels "#1", "#2" and so on.
  unlabeled_count: Int = 0,
  // How many brackets and lists each of those nodes is inside, counting its own.
  depths: Map<Term, Int> = Map(),
  cells: Set<Term> = Set(),
}

pub fn has_label(term: Term) -> Bool { term is :blank(label) and not label.starts_with("#") }

const digits = ascii_set("0123456789")
const letters = ascii_set_where(c => c.is_letter())
const alphanumerics = ascii_set_where(c => c.is_letter() or c.is_digit())

pub fn read(text: Str) -> Document {
  var input = scan.new(text), document = Document {}
  while input.skip_to_token() is not none {
    if input.eat("@prefix") {
      document.directive(edit input)
    } else if input.eat("@base") {
      input.expect_token("<")
      document.base = absolute_iri_body(edit input)
    } else {
      document.statement(edit input)
    }

    input.expect_token(".")
  }

  document
}

// Whether the text can follow a prefix's colon as it is. It may be empty.
pub fn is_local_name(text: Str) -> Bool {
  trial = read("@prefix p: <e:> . p:{text} a <e:T> .") catch _ { return false }
  trial.triples[0].subject == :iri("e:{text}")
}

fn Document.directive(edit self, edit input: Scanner) {
  _ = input.skip_to_token()
  name = name_part(edit input, is_base_char, is_name_char)
  if not input.eat(":") or @namespaces.has(name) { fail input.error("expected a new prefix") }
  input.expect_token("<")
  @namespaces[name] = absolute_iri_body(edit input)
}

fn Document.statement(edit self, edit input: Scanner) {
  // The brackets of a subject are closed by the time that its facts begin.
  subject = @object(edit input, -1)
  if subject is not :iri(_) | :blank(_) { fail input.error("expected a subject") }
  @properties(edit input, subject, 0)
}

fn Document.properties(edit self, edit input: Scanner, subject: Term, depth: Int) {
  loop {
    predicate = if input.eat_token("a ") { "{rdf}type" } else { @iri(edit input) }
    loop {
      object = @object(edit input, depth)
      @triples.push(Triple { subject, predicate, object })
      if not input.eat_token(",") { break }
    }

    if not input.eat_token(";") { return }
  }
}

fn Document.object(edit self, edit input: Scanner, depth: Int) -> Term {
  if input.eat_token("(") { return @collection(edit input, depth + 1) }
  if input.eat("[") {
    node = @unlabeled(depth + 1)
    if input.eat_token("]") { return node }
    @properties(edit input, node, depth + 1)
    input.expect_token("]")
    return node
  }

  if input.eat("_:") {
    label = name_part(edit input, c => is_base_char(c) or c is '_' | '0'..='9', is_name_char)
    if label.is_empty() { fail input.error("expected a label") }
    return :blank(label)
  }

  start = input.offset()
  if input.eat("\"") {
    text = if input.eat(`""`) { long_string_body(edit input) } else { string_body(edit input) }
    @strings.push((text, input.text_since(start)))
    if input.eat("@") { return :tagged(text, language(edit input)) }
    return if input.eat("^^") { :typed(text, @iri(edit input)) } else { :string(text) }
  }

  if input.peek() is some('0'..='9' | '+' | '-' | '.') { return number(edit input) }

  var ahead = copy input
  word = name_part(edit ahead, is_base_char, is_name_char)
  if (word == "true" or word == "false") and not ahead.eat(":") {
    input = ahead
    return :typed(word, "{xsd}boolean")
  }

  :iri(@iri(edit input))
}

fn Document.unlabeled(edit self, depth: Int) -> Term {
  @unlabeled_count += 1
  node: Term = :blank("#{@unlabeled_count}")
  @depths[node] = depth
  node
}

fn Document.collection(edit self, edit input: Scanner, depth: Int) -> Term {
  var items = List<Term>(), rest: Term = :iri("{rdf}nil")
  while not input.eat_token(")") { items.push(@object(edit input, depth)) }
  for item in reverse items {
    cell = @unlabeled(depth)
    @cells.add(cell)
    @triples.push(Triple { subject: cell, predicate: "{rdf}first", object: item })
    @triples.push(Triple { subject: cell, predicate: "{rdf}rest", object: rest })
    rest = cell
  }

  rest
}

fn Document.iri(edit self, edit input: Scanner) -> Text {
  _ = input.skip_to_token()
  start = input.offset()
  iri = if input.eat("<") { @reference(edit input) } else { @prefixed_name(edit input) }
  @spellings.push((iri, input.text_since(start)))
  iri
}

// This reader doesn't know where the document came from, so it has no base but the document's.
fn Document.reference(edit self, edit input: Scanner) -> Text {
  reference = iri_body(edit input)
  if references.has_scheme(reference) {
    @full_iris.push(reference)
    return reference
  }

  base = @base else fail input.error("the base isn't declared")
  references.resolve(base, reference)
}

fn Document.prefixed_name(edit self, edit input: Scanner) -> Text {
  prefix = name_part(edit input, is_base_char, is_name_char)
  if not input.eat(":") { fail input.error("expected an IRI") }
  namespace = @namespaces.get(prefix) else fail input.error("the prefix isn't declared")
  local = name_part(
    edit input,
    c => is_base_char(c) or c is '_' | ':' | '%' | '0'..='9',
    c => is_name_char(c) or c is ':' | '%',
  )

  if has_stray_percent(local) { fail input.error("expected two hex digits after %") }
  @savings.get_or_insert(prefix, 0) += "<{namespace}{local}>".size - "{prefix}:{local}".size
  namespace + local
}

fn iri_body(edit input: Scanner) -> Text {
  iri = input.eat_chars_while(c => c > ' ' and not "<>\"\{}|^`\\".char_list().has(c))
  if not input.eat(">") { fail input.error("expected >") }
  iri
}

fn absolute_iri_body(edit input: Scanner) -> Text {
  iri = iri_body(edit input)
  if not references.has_scheme(iri) { fail input.error("expected an IRI in full") }
  iri
}

fn has_stray_percent(local: Str) -> Bool {
  local.split('%')
    .list()[1..]
    .any(after => after.size < 2 or after.bytes[..2].any(c => c.to_digit(16) is none))
}

// Reads the longest name that doesn't end in a dot, which may be empty.
fn name_part(
  edit input: Scanner,
  may_start: fn(Char) -> Bool,
  may_follow: fn(Char) -> Bool,
) -> Text {
  if not (input.peek() is some(first) and may_start(first)) { return "" }
  var ahead = copy input
  name: Text = ahead.eat_chars_while(c => c == '.' or may_follow(c)).trim_end_chars(".")
  _ = input.eat(name)
  name
}

// PN_CHARS_BASE
fn is_base_char(c: Char) -> Bool {
  Int(c) is 0x41..=0x5a | 0x61..=0x7a | 0xc0..=0xd6 | 0xd8..=0xf6 | 0xf8..=0x2ff | 0x370..=0x37d
    or Int(c) is 0x37f..=0x1fff | 0x200c..=0x200d | 0x2070..=0x218f | 0x2c00..=0x2fef
    or Int(c) is 0x3001..=0xd7ff | 0xf900..=0xfdcf | 0xfdf0..=0xfffd | 0x10000..=0xeffff
}

// PN_CHARS
fn is_name_char(c: Char) -> Bool {
  is_base_char(c) or c is '_' | '-' | '0'..='9' or Int(c) is 0xb7 | 0x300..=0x36f | 0x203f..=0x2040
}

fn string_body(edit input: Scanner) -> Text {
  var text = ""
  loop {
    text.add(input.eat_chars_while(c => c is not '"' | '\\' | '\n' | '\r'))
    if input.eat("\"") { return text }
    if not input.eat("\\") { fail input.error("the string doesn't end on its line") }
    text.push_char(escaped_char(edit input) else fail input.error("expected an escape"))
  }
}

// STRING_LITERAL_LONG_QUOTE after its opening: (('"' | '""')? ([^"\] | ECHAR | UCHAR))* '"""'
fn long_string_body(edit input: Scanner) -> Text {
  var text = ""
  while not input.eat(`"""`) {
    text.add(input.eat_chars_while(c => c == '"'))
    next = if input.eat("\\") { escaped_char(edit input) } else { input.next() }
    text.push_char(next else fail input.error("expected a character or an escape"))
  }

  text
}

fn escaped_char(edit input: Scanner) -> Char? {
  match try input.next() {
    't' => '\t'
    'n' => '\n'
    'r' => '\r'
    '"' => '"'
    '\\' => '\\'
    'u' => {
      var code = 0
      for _ in 0..4 { code = code * 16 + (try (try input.next()).to_digit(16)) }
      Char.of(u32(code))
    }
    else => none
  }
}

fn language(edit input: Scanner) -> Text {
  start = input.offset()
  var part: Text = input.eat_while(letters)
  while not part.is_empty() and input.eat("-") { part = input.eat_while(alphanumerics) }
  if part.is_empty() { fail input.error("expected a language tag") }
  tag: Text = input.text_since(start)

  // A reader that cuts its tokens before it parses doesn't know that a tag comes next.
  if keywords.has("@{tag}") {
    fail input.error("expected a language tag, and not a keyword")
  }

  tag
}

fn number(edit input: Scanner) -> Term {
  start = input.offset()
  _ = input.eat("+") or input.eat("-")
  whole_size = input.eat_while(digits).size
  has_point = input.eat(".")
  fraction_size = input.eat_while(digits).size
  if whole_size + fraction_size == 0 { fail input.error("expected a digit") }
  if input.eat("e") or input.eat("E") {
    _ = input.eat("+") or input.eat("-")
    if input.eat_while(digits).is_empty() { fail input.error("expected an exponent") }
    return :typed(input.text_since(start), "{xsd}double")
  }

  if has_point and fraction_size == 0 { fail input.error("expected a fraction") }
  :typed(input.text_since(start), if has_point { "{xsd}decimal" } else { "{xsd}integer" })
}

test "the reader understands nesting, lists, prefixes and bare values" {
  document = read(`@prefix e: <e:> . e:s a [ e:p ( 1.5 ), "\u0041\n"@en ] ; e:p.q true .`)
  expect document.triples == [
    Triple {
      subject: :blank("#2"),
      predicate: "{rdf}first",
      object: :typed("1.5", "{xsd}decimal"),
    },
    Triple { subject: :blank("#2"), predicate: "{rdf}rest", object: :iri("{rdf}nil") },
    Triple { subject: :blank("#1"), predicate: "e:p", object: :blank("#2") },
    Triple { subject: :blank("#1"), predicate: "e:p", object: :tagged("A\n", "en") },
    Triple { subject: :iri("e:s"), predicate: "{rdf}type", object: :blank("#1") },
    Triple { subject: :iri("e:s"), predicate: "e:p.q", object: :typed("true", "{xsd}boolean") },
  ]
}

test "the reader rejects what isn't Turtle" {
  object =
    each("f:a", "e:-a", "e:a.", "e:%4", "<a b>", "_:", "_:-", `"\x"`, "\"\n\"", `""@`, "1e", "(")
  expect read("@prefix e: <e:> . e:s e:p {object} .") fails
  expect read("( 1 ) .") fails
}

test "the reader resolves an IRI only against a base that the document declares" {
  expect read("@base <e://h/a/b> . <> <c> <../d#e> .").triples
    == [Triple { subject: :iri("e://h/a/b"), predicate: "e://h/a/c", object: :iri("e://h/d#e") }]
  expect read(each("<e:s> <e:p> <o> .", "@base <a/> .", "@prefix e: <a/> .")) fails
}

test "the reader ends a long string at the first three bare quotation marks" {
  document = read(`<e:s> <e:p> """"a""⏎""\"\""""@en, """""", "" .`.replace("⏎", "\n"))
  expect document.triples.map(triple => triple.object)
    == [:tagged("\"a\"\"\n\"\"\"\"", "en"), :string(""), :string("")]

  object = each(`"""a""""`, `"""a"""b"""`, `"""a\"""`, `"""a""`, `"""\x"""`)
  expect read("<e:s> <e:p> {object} .") fails
}
