// Asking which orders are certain, as a caller sees it.

import random
import ../overlaps { UnknownNode, arrange_named_with_orders, arrange_with_orders }
import ./graphs { Pairs, each_graph, random_overlaps, star }
import ./order_judge { judged_fit }
import ./order_model { OrderModel }
import ./sites { has_timeline, random_orders, timeline_of }

test "a question about an unknown node is an error" {
  (a, b) = each((1, 5), (5, 1), (5, 5), (-1, 0), (0, -1))
  expect timeline_of(5, star, [(3, 1), (1, 2)]).verdict(a, b) fails UnknownNode {}
}

test "a timeline of no nodes knows none, and a lone node only overlaps itself" {
  empty = timeline_of(0, [], [])
  expect empty.intervals().is_empty()
  expect empty.verdict(0, 0) fails UnknownNode {}
  expect empty.verdicts(0) fails UnknownNode {}
  expect timeline_of(1, [], []).verdicts(0) == [:overlap]
}

test "one node is compared with all, by number or by name" {
  orders = [(3, 1), (1, 2)]
  timeline = timeline_of(5, star, orders)
  expect timeline.verdicts(1) == [:overlap, :overlap, :before, :after, :open]
  expect timeline.verdicts(each(5, -1)) fails UnknownNode {}

  names = ["oak", "elm", "ash", "yew", "fir"]
  named_pairs = star.map(((a, b)) => (names[a], names[b]))
  answer = arrange_named_with_orders(names, named_pairs, [("yew", "elm"), ("elm", "ash")])
  :timeline(named) = answer else panic("refused")
  expect named.verdicts("elm") == [:overlap, :overlap, :before, :after, :open]
  expect named.verdicts("box") fails UnknownNode {}
}

fn expect_right_verdicts(size: Size, pairs: [(Int, Int)], orders: [(Int, Int)]) {
  :timeline(timeline) = arrange_with_orders(size, pairs, orders) else return
  model = OrderModel.new(size, pairs)
  for a in 0..size {
    expected = List.filled_by(size, b => model.verdict(orders, a, b))
    for b in 0..size { expect timeline.verdict(a, b) == expected[b] }
    expect timeline.verdicts(a) == expected
  }
}

test "every graph of five nodes gets right verdicts, with and without orders" {
  orders: Pairs = each([], [(1, 0)], [(1, 0), (3, 2)], [(1, 0), (0, 2)])
  each_graph(5, pairs => expect_right_verdicts(5, pairs, orders))
}

test "real overlaps with a few orders get right verdicts" (seed: u64) {
  var rng = random.new(seed)
  size = 6 + rng.below(6)
  pairs = random_overlaps(edit rng, size)
  model = OrderModel.new(size, pairs)
  orders = random_orders(edit rng, size, 10, drawn => model.can_keep(drawn))
  expect judged_fit(size, pairs, orders)
  expect_right_verdicts(size, pairs, orders)
}

test "on a site of 60 nodes, asking about all gives the verdicts of asking about each" (seed: u64) {
  var rng = random.new(seed)
  pairs = random_overlaps(edit rng, 60)
  orders = random_orders(edit rng, 60, 40, drawn => has_timeline(60, pairs, drawn))
  timeline = timeline_of(60, pairs, orders)
  for a in 0..60 {
    expect timeline.verdicts(a) == List.filled_by(60, b => timeline.verdict(a, b))
  }
}
