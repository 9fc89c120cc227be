// Checks that a large registry is quick to add and loses nothing, whichever order its names and its
// namespaces come in.

import random
import turtle { Graph, Style }

// The slowest rate that's allowed.
const prefixes_per_second = 50_000

const seventh_document = """
  @prefix p000007: <http://e.org/000007/> .

  p000007:a p000007:b p000007:c .

  """

type Order = rising | falling | shuffled | toward_the_middle | from_the_middle

data TooSlow { count: Int, time: Duration }
data WrongDocument { start: Text }

fn numbers(order: Order, count: Size) -> List<Int> {
  is_two_sided = order is :toward_the_middle | :from_the_middle
  var rng = random.new(1)
  var list = List.filled_by(count, n => if is_two_sided { from_either_end(n, count) } else { n })
  if order is :falling | :from_the_middle { list.reverse() }
  if order == :shuffled { rng.shuffle(edit list) }
  list
}

fn from_either_end(n: Int, count: Int) -> Int {
  if n % 2 == 0 { n / 2 } else { count - 1 - n / 2 }
}

fn name(n: Int) -> Text { "p{n.zero_pad(6)}" }

fn namespace(n: Int) -> Text { "http://e.org/{n.zero_pad(6)}/" }

fn load(count: Size, name_order: Order, namespace_order: Order) -> Style {
  (names, namespaces) = (numbers(name_order, count), numbers(namespace_order, count))
  var style = Style.new(), graph = Graph.new(), lines = List<Text>()
  start = Clock.monotonic()
  for at in 0..count { style.add_prefix(name(names[at]), namespace(namespaces[at])) }
  time = Clock.monotonic() - start
  Console.print("{count} with names {name_order} and namespaces {namespace_order}: {time}")
  if time >= 1s * count / prefixes_per_second { fail TooSlow { count, time } }

  for at in 0..count {
    graph.add(:iri("e:s"), "e:p", :iri(namespace(at)))
    lines.push("@prefix {name(names[at])}: <{namespace(namespaces[at])}> .\n")
  }

  text = graph.to_turtle(style: style)
  if not text.starts_with(lines.sorted().join("")) {
    fail WrongDocument { start: text.first_bytes(200) }
  }

  style
}

fn main() {
  var graph = Graph.new()
  graph.add(:iri(namespace(7) + "a"), namespace(7) + "b", :iri(namespace(7) + "c"))
  for name_order in Order.all {
    for namespace_order in Order.all {
      text = graph.to_turtle(style: load(50_000, name_order, namespace_order))
      if name_order == namespace_order and text != seventh_document {
        fail WrongDocument { start: text }
      }
    }
  }

  // A time that grows with the square of the count could pass above, on a fast machine.
  for order in Order.all { _ = load(400_000, order, order) }
}
