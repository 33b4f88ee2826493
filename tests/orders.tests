// Known orders, as a caller sees them.

import random { Rng }
import ../overlaps {
  Interval, OrderError, Timeline, UnknownNode, arrange, arrange_named, arrange_named_with_orders,
  arrange_with_orders,
}
import ./graphs {
  FewNode, Pairs, chain, each_graph, few, has_link, plain_pairs, random_overlaps, ring, spider,
}
import ./intervals { ends_of }
import ./model { Model }
import ./order_model { OrderModel }
import ./plain { is_plain_arrangement }
import ./sites { has_timeline, pottery_timeline, random_orders, timeline_of }

fn keeps(intervals: [Interval], orders: [(Int, Int)]) -> Bool {
  orders.all(((a, b)) => intervals[a].last < intervals[b].first)
}

// Holds the answer to each rule in NOTES.md, and returns whether it's a timeline.
fn judged_fit(size: Size, pairs: [(Int, Int)], orders: [(Int, Int)]) -> Bool {
  model = OrderModel.new(size, pairs)
  unordered = arrange(size, pairs)
  answer = arrange_with_orders(size, pairs, orders)
  match answer {
    :timeline(timeline) => {
      intervals = timeline.intervals()
      expect is_plain_arrangement(size, pairs, intervals) and keeps(intervals, orders)
      expect Model.new(size, pairs).has_a_point_for_each_group(:intervals(copy intervals))
      expect unordered is :intervals(plain) and (plain == intervals) == keeps(plain, orders)
    }
    :conflict(positions) => {
      expect unordered is :intervals(_) and model.is_conflict(orders, positions)
      if orders.find_where(((a, b)) => a == b or has_link(pairs, a, b)) is some(at) {
        expect positions == [at]
      }
    }
    :bare_loop(nodes) => expect unordered == :bare_loop(nodes)
    :triple(triple) => expect unordered == :triple(triple)
  }

  answer is :timeline(_)
}

const star: Pairs = [(0, 1), (0, 2), (0, 3), (0, 4)]

test "one order turns a whole chain, so that another can't turn it back" {
  timeline = timeline_of(6, chain(5), [(0, 2), (5, 0)])
  expect ends_of(timeline.intervals()) == [(1, 1), (1, 2), (2, 3), (3, 4), (4, 4), (0, 0)]
  expect timeline.verdict(1, 4) == :before and timeline.verdict(4, 5) == :after
  expect arrange_with_orders(6, chain(5), [(0, 2), (5, 0), (4, 2)]) is :conflict([0, 2])
}

test "a conflict can go round several pieces, and a repeated order goes by its first position" {
  orders = [(0, 2), (3, 4), (0, 2), (5, 1)]
  expect arrange_with_orders(6, [(0, 1), (2, 3), (4, 5)], orders) is :conflict([0, 1, 3])
}

test "nodes under one long one can go in any order" {
  timeline = timeline_of(5, star, [(3, 1), (1, 2)])
  expect ends_of(timeline.intervals())[0] == (0, 3)
  expect timeline.verdict(3, 2) == :before and timeline.verdict(4, 1) == :open
  expect timeline.verdict(0, 4) == :overlap and timeline.verdict(4, 4) == :overlap
}

test "a question about an unknown node is an error" {
  (a, b) = each((1, 5), (5, 1), (5, 5), (-1, 0), (0, -1))
  expect timeline_of(5, star, [(3, 1), (1, 2)]).verdict(a, b) fails UnknownNode {}
}

test "a timeline of no nodes knows none, and a lone node only overlaps itself" {
  empty = timeline_of(0, [], [])
  expect empty.intervals().is_empty()
  expect empty.verdict(0, 0) fails UnknownNode {}
  expect empty.verdicts(0) fails UnknownNode {}
  expect timeline_of(1, [], []).verdicts(0) == [:overlap]
}

test "one node is compared with all, by number or by name" {
  orders = [(3, 1), (1, 2)]
  timeline = timeline_of(5, star, orders)
  expect timeline.verdicts(1) == [:overlap, :overlap, :before, :after, :open]
  expect timeline.verdicts(each(5, -1)) fails UnknownNode {}

  names = ["oak", "elm", "ash", "yew", "fir"]
  named_pairs = star.map(((a, b)) => (names[a], names[b]))
  answer = arrange_named_with_orders(names, named_pairs, [("yew", "elm"), ("elm", "ash")])
  :timeline(named) = answer else panic("refused")
  expect named.verdicts("elm") == [:overlap, :overlap, :before, :after, :open]
  expect named.verdicts("box") fails UnknownNode {}
}

test "a chain under a long node moves as one, and turns by itself" {
  pairs = star + [(1, 2), (2, 3)]
  free = timeline_of(5, pairs, [(4, 1)])
  expect free.verdict(4, 3) == :before and free.verdict(1, 3) == :open

  turned = timeline_of(5, pairs, [(4, 1), (3, 1)])
  expect ends_of(turned.intervals()) == [(0, 2), (2, 2), (1, 2), (1, 1), (0, 0)]
}

test "an order between linked nodes, or a node and itself, is a conflict by itself" {
  expect arrange_with_orders(3, [(0, 1)], [(2, 0), (1, 0)]) is :conflict([1])
  expect arrange_with_orders(3, [(0, 1)], [(2, 2)]) is :conflict([0])
}

test "the first order between linked nodes is the conflict, though earlier ones conflict too" {
  expect arrange_with_orders(3, [(0, 1)], [(0, 2), (2, 0), (1, 0), (2, 2)]) is :conflict([2])
}

test "pairs that can't fit get the same evidence whatever the orders say" {
  (size, pairs) = each((4, ring(4)), (7, spider(2)))
  expect not judged_fit(size, pairs, [(0, 1)])
}

test "a pair's unknown node is reported first, then an order's, and then the size" {
  size = each(4, (1 << 30) + 1)
  orders = [(0, 2), (0, size + 5), (-1, 0)]
  expect arrange_with_orders(size, ring(4), orders) fails :unknown_in_order(1)
  expect arrange_with_orders(size, ring(4) + [(0, size + 3)], orders) fails :unknown_node(4)
  expect arrange_with_orders((1 << 30) + 1, ring(4), [(0, 2)]) fails :too_large
}

test "every count that's out of range gets the same error, with or without orders" {
  count = each(-1, 1_073_741_825, Int.min_value(), Int.max_value())
  expect arrange(count, []) fails :too_large
  expect arrange_with_orders(count, [], []) fails :too_large
}

test "an unknown node is reported before a negative count" {
  count = each(-1, Int.min_value())
  expect arrange(count, [(0, 1)]) fails :unknown_node(0)
  expect arrange_with_orders(count, [(0, 1)], [(0, 1)]) fails :unknown_node(0)
  expect arrange_with_orders(count, [], [(0, 1)]) fails :unknown_in_order(0)
}

expect judged_fit(0, [], [])
expect "{OrderError.unknown_in_order(3)}" == "the order at index 3 names a node that doesn't exist"
expect "{OrderError.too_many_orders}" == "there are more than 1073741824 orders"

test "every graph of four nodes gets a right answer with every two orders" {
  possible = List.filled_by(16, at => (at / 4, at % 4))
  each_graph(4, pairs => {
    for first in possible {
      for second in possible { _ = judged_fit(4, pairs, [first, second]) }
    }
  })
}

test "any pairs and orders get a right answer" (
  pairs: List<(FewNode, FewNode)>,
  orders: List<(FewNode, FewNode)>,
) {
  _ = judged_fit(few, plain_pairs(pairs), plain_pairs(orders))
}

// An order that causes a conflict is taken back, so that later conflicts can be longer.
test "orders that are added one at a time to real overlaps each get a right answer" (seed: u64) {
  var rng = random.new(seed), orders = Pairs()
  size = 5 + rng.below(8)
  pairs = random_overlaps(edit rng, size)
  for _ in 0..12 {
    (a, b) = (rng.below(size), rng.below(size))
    if a == b or has_link(pairs, a, b) { continue }
    at = rng.below(orders.size + 1)
    orders.insert(at, (a, b))
    if not judged_fit(size, pairs, orders) { _ = orders.remove(at) }
  }
}

fn expect_right_verdicts(size: Size, pairs: [(Int, Int)], orders: [(Int, Int)]) {
  :timeline(timeline) = arrange_with_orders(size, pairs, orders) else return
  model = OrderModel.new(size, pairs)
  for a in 0..size {
    expected = List.filled_by(size, b => model.verdict(orders, a, b))
    for b in 0..size { expect timeline.verdict(a, b) == expected[b] }
    expect timeline.verdicts(a) == expected
  }
}

test "every graph of five nodes gets right verdicts, with and without orders" {
  orders: Pairs = each([], [(1, 0)], [(1, 0), (3, 2)], [(1, 0), (0, 2)])
  each_graph(5, pairs => expect_right_verdicts(5, pairs, orders))
}

test "real overlaps with a few orders get right verdicts" (seed: u64) {
  var rng = random.new(seed)
  size = 6 + rng.below(6)
  pairs = random_overlaps(edit rng, size)
  model = OrderModel.new(size, pairs)
  orders = random_orders(edit rng, size, 10, drawn => model.can_keep(drawn))
  expect judged_fit(size, pairs, orders)
  expect_right_verdicts(size, pairs, orders)
}

test "on a site of 60 nodes, asking about all gives the verdicts of asking about each" (seed: u64) {
  var rng = random.new(seed)
  pairs = random_overlaps(edit rng, 60)
  orders = random_orders(edit rng, 60, 40, drawn => has_timeline(60, pairs, drawn))
  timeline = timeline_of(60, pairs, orders)
  for a in 0..60 {
    expect timeline.verdicts(a) == List.filled_by(60, b => timeline.verdict(a, b))
  }
}

test "one order says which way time runs" {
  known = pottery_timeline([("glazed", "plain")])
  expect ends_of(known.intervals()) == [(1, 1), (0, 1), (0, 0)]
  expect known.verdict("plain", "glazed") == :after
  expect known.verdict("plain", "corded") == :overlap

  free = pottery_timeline([])
  expect ends_of(free.intervals()) == [(0, 0), (0, 1), (1, 1)]
  expect free.verdict("plain", "glazed") == :open

  (a, b) = each(("plain", "Glazed"), ("", "plain"), ("combed", "combed"))
  expect free.verdict(a, b) fails UnknownNode {}
}

test "a repeated name is reported first, then a pair's unknown name, and then an order's" {
  pairs = [("ash", "oak")]
  orders = [("ash", "elm"), ("ash", "yew"), ("fir", "ash")]
  expect arrange_named_with_orders(["ash", "elm", "ash"], pairs, orders) fails :repeated_node(2)
  expect arrange_named_with_orders(["ash", "elm"], pairs, orders) fails :unknown_node(0)
  expect arrange_named_with_orders(["ash", "elm", "oak"], pairs, orders) fails :unknown_in_order(1)
}

test "names that are Ints are never taken for positions" {
  names = [9_000_000_000, -7, 42, 0]
  pairs = [(9_000_000_000, -7), (-7, 42)]
  orders = [(42, 9_000_000_000), (-7, 0)]
  :timeline(timeline) = arrange_named_with_orders(names, pairs, orders) else panic("refused")
  expect ends_of(timeline.intervals()) == [(1, 1), (0, 1), (0, 0), (2, 2)]
  expect timeline.verdicts(9_000_000_000) == [:overlap, :overlap, :after, :before]
  expect timeline.verdicts(1) fails UnknownNode {}
  expect timeline.verdict(1, 0) fails UnknownNode {}
}

data Sample { site: Text, number: Int }

test "names of a caller's own type get the answer and the verdicts of their positions" (seed: u64) {
  var rng = random.new(seed)
  pairs = each(random_overlaps(edit rng, 7), ring(7), spider(2))
  orders = List.filled_by(rng.below(4), _ => (rng.below(7), rng.below(7)))
  names = List.filled_by(7, at => Sample { site: "trench {at % 3}", number: 7 - at })
  named_pairs = pairs.map(((a, b)) => (names[a], names[b]))
  named_orders = orders.map(((a, b)) => (names[a], names[b]))
  match arrange_named_with_orders(names, named_pairs, named_orders) {
    :timeline(named) => {
      numbered = timeline_of(7, pairs, orders)
      expect named.intervals() == numbered.intervals()
      for a in 0..7 {
        expect named.verdicts(names[a]) == numbered.verdicts(a)
        for b in 0..7 {
          expect named.verdict(names[a], names[b]) == numbered.verdict(a, b)
        }
      }
    }
    :conflict(positions) => {
      expect arrange_with_orders(7, pairs, orders) is :conflict(same) and same == positions
    }
    :bare_loop(nodes) => expect arrange_named(names, named_pairs) == :bare_loop(nodes)
    :triple(triple) => expect arrange_named(names, named_pairs) == :triple(triple)
  }
}
