// How anonymous nodes are laid out.

import turtle { Depth, Graph, Term }
import ./checks { states_exactly }
import ./graphs { add_list, graph_of, with_objects }
import ./reader { Triple, rdf, xsd }

// Writes triples such as "s p _a", where a name that begins with _ is an anonymous node. The result
// has its IRIs cut down to those names again.
fn written(lines: Str, depth_limit: Depth = 32) -> Text {
  triples = lines.split(',').map(line => {
    [subject, predicate, object] = line.words().list() else panic("a triple has three words")
    Triple { subject: term(subject), predicate: iri(predicate), object: term(object) }
  })

  text = graph_of(triples).to_turtle(depth_limit)
  expect states_exactly(text, triples)
  statements = text.trim_prefix("@prefix rdf: <{rdf}> .\n\n")
  statements.replace("<e:", "").replace("<{rdf}", "").replace("rdf:", "").replace(">", "")
}

fn term(name: Str) -> Term {
  if name.strip_prefix("_") is some(label) { :blank(label) } else { :iri(iri(name)) }
}

fn iri(name: Str) -> Text {
  if name is "first" | "rest" | "nil" | "type" { rdf + name } else { "e:{name}" }
}

fn on_one_line(lines: Str, depth_limit: Depth = 32) -> Text {
  written(lines, depth_limit).words().list().join(" ")
}

test "a node is nested only if one triple refers to it" {
  expect on_one_line("s p _a") == "s p [] ."
  expect on_one_line("s p _a, _a q o") == "s p [ q o ] ."
  expect on_one_line("s p _a, s p _a, _a q o") == "s p [ q o ] ."
  expect on_one_line("s p _a, t p _a, _a q o") == "s p _:a . t p _:a . _:a q o ."
  expect on_one_line("s p _a, s q _a") == "s p _:a ; q _:a ."
  expect on_one_line("s p _a, s q _a, s r _a") == "s p _:a ; q _:a ; r _:a ."
  expect on_one_line("_a p _b, _b q o") == "[] p [ q o ] ."
  expect on_one_line("s p t, t q o") == "s p t . t q o ."
}

test "one node of each cycle keeps its label" {
  expect on_one_line("_a p _a") == "_:a p _:a ."
  expect on_one_line("_c p _a, _b p _c, _a p _b") == "_:a p [ p [ p _:a ] ] ."
  expect on_one_line("_a p _b, _b p _a, _c p _d, _d p _c") == "_:a p [ p _:a ] . _:c p [ p _:c ] ."
  expect on_one_line("s p _a, _a p s") == "s p [ p s ] ."
  expect on_one_line("s p _b, _b p _a, _a p _b") == "s p _:b . _:b p [ p _:b ] ."
}

test "a node that hangs off a cycle is nested, even if its label sorts first" {
  expect on_one_line("_c p _b, _b p _c, _c q _a, _a r o") == "_:b p [ p _:b ; q [ r o ] ] ."
}

test "a node that would be too deep starts a statement of its own" {
  chain = "s p _a, _a p _b, _b p _c, _c p _d, _d p o"
  expect on_one_line(chain, 4) == "s p [ p [ p [ p [ p o ] ] ] ] ."
  expect on_one_line(chain, 2) == "s p [ p [ p _:c ] ] . _:c p [ p o ] ."
  expect on_one_line(chain, 0) == "s p _:a . _:a p _:b . _:b p _:c . _:c p _:d . _:d p o ."
}

test "brackets are indented, unless they hold one simple fact" {
  expect written("s p _a, s p _b, s q o, _a p o, _a q _c, _c p o, _b p _d") == """
    s p [
        p o ;
        q [ p o ]
      ], [
        p []
      ] ;
      q o .

    """
}

// The list ( x y ), with _a as its head.
const pair = "_a first x, _a rest _b, _b first y, _b rest nil"

test "a clean chain becomes a list" {
  expect on_one_line("s p nil") == "s p () ."
  expect on_one_line("s p _a, {pair}") == "s p ( x y ) ."
  expect on_one_line("s p _b, _b first x, _b rest _a, _a first x, _a rest nil") == "s p ( x x ) ."
  expect on_one_line("s p _c, _c first _a, _c rest _d, _d first nil, _d rest nil, {pair}")
    == "s p ( ( x y ) () ) ."
}

test "a cell with another fact is written out, and so are the cells before it" {
  expect on_one_line("s p _a, {pair}, _a q o") == "s p [ q o ; first x ; rest ( y ) ] ."
  expect on_one_line("s p _a, {pair}, _a type T") == "s p [ a T ; first x ; rest ( y ) ] ."
  expect on_one_line("s p _a, {pair}, _a first z") == "s p [ first x, z ; rest ( y ) ] ."
  expect on_one_line("s p _a, {pair}, _a rest nil") == "s p [ first x ; rest (), ( y ) ] ."
  expect on_one_line("s p _a, {pair}, _b q o")
    == "s p [ first x ; rest [ q o ; first y ; rest () ] ] ."
}

test "a cell that's shared, named or never referenced is written out" {
  expect on_one_line("s p _a, t p _a, {pair}") == "s p _:a . t p _:a . _:a first x ; rest ( y ) ."
  expect on_one_line("s p _a, t p _b, {pair}")
    == "s p [ first x ; rest _:b ] . t p _:b . _:b first y ; rest () ."
  expect on_one_line("s p c, c first x, c rest nil") == "c first x ; rest () . s p c ."
  expect on_one_line(pair) == "[] first x ; rest ( y ) ."
}

test "a chain that doesn't end in nil isn't a list" {
  expect on_one_line("s p _a, _a first x, _a rest o") == "s p [ first x ; rest o ] ."
  expect on_one_line("s p _a, _a first x") == "s p [ first x ] ."
  expect on_one_line("s p _a, _a rest nil, _a q x") == "s p [ q x ; rest () ] ."
  expect on_one_line("_a first x, _a rest _a") == "_:a first x ; rest _:a ."
}

test "facts about nil are kept, and don't lengthen a list" {
  expect on_one_line("nil first z, nil rest _a, {pair}") == "nil first z ; rest ( x y ) ."
}

test "a cycle through a list keeps the list if it can" {
  expect on_one_line("_z p _a, _a first _z, _a rest nil") == "_:z p ( _:z ) ."
  expect on_one_line("_a first _a, _a rest nil") == "_:a first _:a ; rest () ."
}

test "a cycle of nothing but cells keeps as much of its list as it can" {
  // _a sorts first, but it's the last cell, so a label on it would spoil the ones before it.
  expect on_one_line("_z first x, _z rest _b, _b first y, _b rest _a, _a first _z, _a rest nil")
    == "_:z first x ; rest ( y _:z ) ."

  // _z looks like a cell, but is in no list.
  expect on_one_line("_z first _a, _z rest o, _a first _z, _a rest nil")
    == "_:z first ( _:z ) ; rest o ."
}

test "a list is one level deep, however long it is" {
  expect on_one_line("s p _a, {pair}", 1) == "s p ( x y ) ."
  expect on_one_line("s p _c, _c p _a, {pair}", 1) == "s p [ p _:a ] . _:a first x ; rest ( y ) ."
  expect on_one_line("s p _a, _a first _b, _a rest nil, _b q o", 1) == "s p ( _:b ) . _:b q o ."
}

test "an empty list, or a subject's empty brackets, adds no depth" {
  expect on_one_line("_a p nil", 0) == "[] p () ."
}

test "a list with a nested item has a line for each" {
  expect written("s q o, s r _a, _a first x, _a rest _b, _b first _c, _b rest nil, _c p o, _c q o")
    == """
      s q o ;
        r (
          x
          [
            p o ;
            q o
          ]
        ) .

      """
}

test "a run of objects moves to a new line rather than pass 100 characters" {
  for (size, separator) in [(78, " "), (79, "\n    ")] {
    long = "é".repeat(size)
    graph = with_objects([:string("a"), :string(long)], term("s"), iri("pp"))
    expect graph.to_turtle() == "<e:s> <e:pp> \"a\",{separator}\"{long}\" .\n"
  }
}

test "brackets count toward a line's 100 characters" {
  for (size, separator) in [(78, " "), (79, "\n    ")] {
    long = "e:" + "x".repeat(size)
    last = with_objects([:iri(long), :blank("a")], term("s"), iri("p"))
    expect last.to_turtle() == "<e:s> <e:p> <{long}>,{separator}[] .\n"

    first = with_objects([:blank("a"), :string(long)], term("s"), iri("p"))
    expect first.to_turtle() == "<e:s> <e:p> [],{separator}\"{long}\" .\n"
  }
}

test "a long list fills its lines" {
  var graph = Graph.new()
  numbers = List.filled_by(40, n => Term.typed("{1000 + n}", xsd + "integer"))
  add_list(edit graph, term("s"), iri("p"), numbers)
  expect graph.to_turtle() == """
    <e:s> <e:p> ( 1000 1001 1002 1003 1004 1005 1006 1007 1008 1009 1010 1011 1012 1013 1014 1015 1016
        1017 1018 1019 1020 1021 1022 1023 1024 1025 1026 1027 1028 1029 1030 1031 1032 1033 1034 1035
        1036 1037 1038 1039 ) .

    """
}
