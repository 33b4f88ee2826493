// Keeping known orders, or showing which of them conflict, as a caller sees it.

import random
import ../overlaps { UnknownNode, arrange_named, arrange_named_with_orders, arrange_with_orders }
import ./graphs {
  FewNode, Pairs, chain, each_graph, few, has_link, plain_pairs, random_overlaps, ring, spider,
  star,
}
import ./intervals { ends_of }
import ./order_judge { judged_fit }
import ./sites { pottery_timeline, timeline_of }

test "one order turns a whole chain, so that another can't turn it back" {
  timeline = timeline_of(6, chain(5), [(0, 2), (5, 0)])
  expect ends_of(timeline.intervals()) == [(1, 1), (1, 2), (2, 3), (3, 4), (4, 4), (0, 0)]
  expect timeline.verdict(1, 4) == :before and timeline.verdict(4, 5) == :after
  expect arrange_with_orders(6, chain(5), [(0, 2), (5, 0), (4, 2)]) is :conflict([0, 2])
}

test "a conflict can go round several pieces, and a repeated order goes by its first position" {
  orders = [(0, 2), (3, 4), (0, 2), (5, 1)]
  expect arrange_with_orders(6, [(0, 1), (2, 3), (4, 5)], orders) is :conflict([0, 1, 3])
}

test "nodes under one long one can go in any order" {
  timeline = timeline_of(5, star, [(3, 1), (1, 2)])
  expect ends_of(timeline.intervals())[0] == (0, 3)
  expect timeline.verdict(3, 2) == :before and timeline.verdict(4, 1) == :open
  expect timeline.verdict(0, 4) == :overlap and timeline.verdict(4, 4) == :overlap
}

test "a chain under a long node moves as one, and turns by itself" {
  pairs = star + [(1, 2), (2, 3)]
  free = timeline_of(5, pairs, [(4, 1)])
  expect free.verdict(4, 3) == :before and free.verdict(1, 3) == :open

  turned = timeline_of(5, pairs, [(4, 1), (3, 1)])
  expect ends_of(turned.intervals()) == [(0, 2), (2, 2), (1, 2), (1, 1), (0, 0)]
}

test "an order between linked nodes, or a node and itself, is a conflict by itself" {
  expect arrange_with_orders(3, [(0, 1)], [(2, 0), (1, 0)]) is :conflict([1])
  expect arrange_with_orders(3, [(0, 1)], [(2, 2)]) is :conflict([0])
}

test "the first order between linked nodes is the conflict, though earlier ones conflict too" {
  expect arrange_with_orders(3, [(0, 1)], [(0, 2), (2, 0), (1, 0), (2, 2)]) is :conflict([2])
}

test "pairs that can't fit get the same evidence whatever the orders say" {
  (size, pairs) = each((4, ring(4)), (7, spider(2)))
  expect not judged_fit(size, pairs, [(0, 1)])
}

expect judged_fit(0, [], [])

test "every graph of four nodes gets a right answer with every two orders" {
  possible = List.filled_by(16, at => (at / 4, at % 4))
  each_graph(4, pairs => {
    for first in possible {
      for second in possible { _ = judged_fit(4, pairs, [first, second]) }
    }
  })
}

test "any pairs and orders get a right answer" (
  pairs: List<(FewNode, FewNode)>,
  orders: List<(FewNode, FewNode)>,
) {
  _ = judged_fit(few, plain_pairs(pairs), plain_pairs(orders))
}

// An order that causes a conflict is taken back, so that later conflicts can be longer.
test "orders that are added one at a time to real overlaps each get a right answer" (seed: u64) {
  var rng = random.new(seed), orders = Pairs()
  size = 5 + rng.below(8)
  pairs = random_overlaps(edit rng, size)
  for _ in 0..12 {
    (a, b) = (rng.below(size), rng.below(size))
    if a == b or has_link(pairs, a, b) { continue }
    at = rng.below(orders.size + 1)
    orders.insert(at, (a, b))
    if not judged_fit(size, pairs, orders) { _ = orders.remove(at) }
  }
}

test "one order says which way time runs" {
  known = pottery_timeline([("glazed", "plain")])
  expect ends_of(known.intervals()) == [(1, 1), (0, 1), (0, 0)]
  expect known.verdict("plain", "glazed") == :after
  expect known.verdict("plain", "corded") == :overlap

  free = pottery_timeline([])
  expect ends_of(free.intervals()) == [(0, 0), (0, 1), (1, 1)]
  expect free.verdict("plain", "glazed") == :open

  (a, b) = each(("plain", "Glazed"), ("", "plain"), ("combed", "combed"))
  expect free.verdict(a, b) fails UnknownNode {}
}

test "names that are Ints are never taken for positions" {
  names = [9_000_000_000, -7, 42, 0]
  pairs = [(9_000_000_000, -7), (-7, 42)]
  orders = [(42, 9_000_000_000), (-7, 0)]
  :timeline(timeline) = arrange_named_with_orders(names, pairs, orders) else panic("refused")
  expect ends_of(timeline.intervals()) == [(1, 1), (0, 1), (0, 0), (2, 2)]
  expect timeline.verdicts(9_000_000_000) == [:overlap, :overlap, :after, :before]
  expect timeline.verdicts(1) fails UnknownNode {}
  expect timeline.verdict(1, 0) fails UnknownNode {}
}

data Sample { site: Text, number: Int }

test "names of a caller's own type get the answer and the verdicts of their positions" (seed: u64) {
  var rng = random.new(seed)
  pairs = each(random_overlaps(edit rng, 7), ring(7), spider(2))
  orders = List.filled_by(rng.below(4), _ => (rng.below(7), rng.below(7)))
  names = List.filled_by(7, at => Sample { site: "trench {at % 3}", number: 7 - at })
  named_pairs = pairs.map(((a, b)) => (names[a], names[b]))
  named_orders = orders.map(((a, b)) => (names[a], names[b]))
  match arrange_named_with_orders(names, named_pairs, named_orders) {
    :timeline(named) => {
      numbered = timeline_of(7, pairs, orders)
      expect named.intervals() == numbered.intervals()
      for a in 0..7 {
        expect named.verdicts(names[a]) == numbered.verdicts(a)
        for b in 0..7 {
          expect named.verdict(names[a], names[b]) == numbered.verdict(a, b)
        }
      }
    }
    :conflict(positions) => {
      expect arrange_with_orders(7, pairs, orders) is :conflict(same) and same == positions
    }
    :bare_loop(nodes) => expect arrange_named(names, named_pairs) == :bare_loop(nodes)
    :triple(triple) => expect arrange_named(names, named_pairs) == :triple(triple)
  }
}
