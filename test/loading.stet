// Checks that a large registry is quick to add in falling order.

import turtle { Graph, Style }

const prefix_count = 50_000
const time_limit = 1s

const expected = """
  @prefix p000007: <http://e.org/000007/> .

  p000007:a p000007:b p000007:c .

  """

type Order = rising | falling

data TooSlow { order: Order }
data WrongDocument { text: Text }

fn numbers(order: Order) -> List<Int> {
  rising = List.filled_by(prefix_count, n => n)
  match order {
    :rising => rising
    :falling => rising.reversed()
  }
}

fn namespace(n: Int) -> Text { "http://e.org/{n.zero_pad(6)}/" }

fn load(order: Order) -> Style {
  var style = Style.new()
  start = Clock.monotonic()
  for n in numbers(order) { style.add_prefix("p{n.zero_pad(6)}", namespace(n)) }
  time = Clock.monotonic() - start
  Console.print("{order}: {time}")
  if time >= time_limit { fail TooSlow { order } }
  style
}

fn main() {
  var graph = Graph.new()
  graph.add(:iri(namespace(7) + "a"), namespace(7) + "b", :iri(namespace(7) + "c"))
  for order in Order.all {
    text = graph.to_turtle(style: load(order))
    if text != expected { fail WrongDocument { text } }
  }
}
