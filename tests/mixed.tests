// Generates graphs of up to some hundreds of triples, in which chains, cycles and lists run into
// each other, and are made of awkward terms from namespaces that want the same prefix.

import random { Rng }
import turtle { Depth, Term }
import ./checks { expect_round_trip }
import ./generated_styles { style_for }
import ./graphs { graph_of }
import ./reader { Document, Triple, rdf, xsd }
import ./style_rules { Model }

// Labels and strings are joined from these.
const fragments: List<Text> = [
  "",
  "a",
  "-",
  "_",
  ".",
  "x.0",
  "2d",
  " ",
  "é",
  "🐢",
  "\"",
  "\\",
  "\n",
  "\0",
  "#",
  " ] .",
  "> <",
  "_:",
  "\u{85}",
  "\u{202e}",
]

const values: List<Text> = [
  "1", "01", "-1", "--1", "+1", "1.", "1.0", ".5", "1e0", "1.e0", "e1", "true", "True", "1 .", "",
]

const local_names: List<Text> = [
  "a", "b", "true", "1", "a.b", "é", "%20", "first", "nil", "type", "", "a.", "-a", "%2", "a,b",
]

const namespaces: List<Text> = [
  rdf,
  xsd,
  "http://schema.org/",
  "https://schema.org/",
  "http://a.example/schema#",
  "http://a.example/rdf/",
  "http://a.example/myrdf/",
  "http://a.example/true/",
  "http://10.0.0.1/",
  "http://a.example/bibliography/",
  "http://a.example/bibliographies/",
  "urn:book:",
  "e:",
  "http://",
]

type Shape = chain | cycle | list | ring | lists_in_lists | stray_fact | catalog

type Maker { rng: Rng, blanks: List<Term> = [], triples: List<Triple> = [] }

fn generated(seed: u64) -> List<Triple> {
  var maker = Maker { rng: random.new(seed) }
  for _ in 0..maker.rng.between(1, 20) { maker.add_shape(maker.one_of(Shape.all)) }

  // Lose a few triples, which breaks their shapes, and repeat a few others.
  var triples = List<Triple>()
  for triple in copy maker.triples { triples.grow_by(maker.copies(), triple) }
  triples
}

fn Maker.copies(edit self) -> Size {
  match @rng.below(40) {
    0 => 0
    1 => 2
    else => 1
  }
}

fn Maker.add_shape(edit self, shape: Shape) {
  if shape == :stray_fact { return @add(@node(), @predicate(), @object()) }

  size = @rng.between(1, if @rng.chance(0.1) { 40 } else { 6 })
  nodes = List.filled_by(size, _ => @new_blank())
  end: Term = if shape is :cycle | :ring { nodes[0] } else { :iri("{rdf}nil") }
  if @rng.chance(if shape is :cycle | :ring { 0.2 } else { 0.9 }) {
    @add(@node(), @predicate(), nodes[0])
  }

  for index, node in nodes {
    next = nodes.get(index + 1) else end
    match shape {
      :list | :ring => @add_cell(node, @object(), next)
      :lists_in_lists => @add_cell(node, next, end)
      :cycle if @rng.chance(0.4) => @add_cell(node, next, :iri("{rdf}nil"))
      :cycle if @rng.chance(0.4) => @add_cell(node, @object(), next)
      :catalog => {
        // These namespaces all want one name, and are used about as often as it takes to earn it.
        for n in 0..@rng.between(1, 5) {
          @add(nodes[0], "e:has", :iri("http://{index}.example/book/{n}"))
        }
      }
      else => @add(node, @predicate(), next)
    }
  }
}

fn Maker.add(edit self, take subject: Term, take predicate: Text, take object: Term) {
  @triples.push(Triple { subject, predicate, object })
}

fn Maker.add_cell(edit self, cell: Term, item: Term, rest: Term) {
  @add(cell, "{rdf}first", item)
  @add(cell, "{rdf}rest", rest)
}

fn Maker.one_of<T: Copy>(edit self, choices: [T]) -> T { choices[@rng.below(choices.size)] }

fn Maker.awkward_text(edit self) -> Text { @one_of(fragments) + @one_of(fragments) }

fn Maker.new_blank(edit self) -> Term {
  var label = if @rng.chance(0.5) { @awkward_text() } else { "n{@rng.below(1000)}" }
  while @blanks.has(:blank(label)) { label += @one_of(fragments) }
  @blanks.push(:blank(label))
  :blank(label)
}

fn Maker.iri(edit self) -> Text { @one_of(namespaces) + @one_of(local_names) }

fn Maker.predicate(edit self) -> Text {
  if @rng.chance(0.2) { rdf + @one_of(["first", "rest", "type", "nil"]) } else { @iri() }
}

fn Maker.node(edit self) -> Term {
  match @rng.below(5) {
    0..=2 if not @blanks.is_empty() => @one_of(@blanks)
    3 => @new_blank()
    else => :iri(@predicate())
  }
}

fn Maker.object(edit self) -> Term {
  match @rng.below(6) {
    0 => :string(@awkward_text())
    1 => :tagged(@awkward_text(), @one_of(["en", "en-GB", "en-gb"]))
    2 => :typed(@awkward_text(), @iri())
    3 => :typed(
      @one_of(values),
      xsd + @one_of(["integer", "decimal", "double", "boolean", "string"]),
    )
    else => @node()
  }
}

test "a large graph of mixed shapes and awkward terms reads back the same" (seed: u64) {
  triples = generated(seed)
  for depth_limit in [Depth(seed % 6), 32] { expect_round_trip(triples, depth_limit) }
}

test "such a graph reads back the same in any style, with the same order and layout" (seed: u64) {
  triples = generated(seed)
  model = style_for(triples, seed)
  expect_round_trip(triples, model: model)

  plain = reader.read(graph_of(triples).to_turtle())
  styled = reader.read(graph_of(triples).to_turtle(style: model.style()))
  expect styled.triples == plain.triples and styled.cells == plain.cells
}

test "long strings change no declaration, order, nesting or list" (seed: u64) {
  triples =
    generated(seed).map(triple => Triple { ..triple, object: with_more_lines(triple.object) })
  off = style_for(triples, seed)
  on = Model { ..off, writes_long_strings: true }
  expect_round_trip(triples, model: on)

  short = reader.read(graph_of(triples).to_turtle(style: off.style()))
  long = reader.read(graph_of(triples).to_turtle(style: on.style()))
  expect Document { ..long, strings: short.strings } == short
}

// Few of the generated texts have a line feed, so this gives one to about half of them.
fn with_more_lines(term: Term) -> Term {
  match term {
    :string(text) if text.size % 2 == 0 => :string("{text}\n{text}")
    :tagged(text, tag) if text.size % 2 == 0 => :tagged("{text}\n{text}", tag)
    :typed(text, datatype) if text.size % 2 == 0 => :typed("{text}\n{text}", datatype)
    else => term
  }
}

test "the generated graphs have what they're meant to mix" {
  texts = List.filled_by(20, seed => graph_of(generated(u64(seed))).to_turtle())
  for part in [
    "( ",
    "(\n",
    "[\n",
    "\n[] ",
    "\n_:x.0",
    "\n_:n",
    "rdf:rest",
    "@prefix book10:",
    `\"`,
  ] {
    expect texts.any(text => text.contains(part))
  }

  expect texts.any(text => reader.read(text).unlabeled_count > 50)
}
