// What an answer or an error means when some orders are known. The order (a, b) says that a ended
// before b began.

pub module

import ./rules { Interval, Triple, are_in_range, are_linked, is_arrangement, max_size }

// A conflict holds the positions, ascending, of orders that can't all hold, with none to spare. A
// loop or a triple means that the pairs alone can't fit.
pub type Outcome<Node, Timeline> =
  | timeline(Timeline)
  | conflict(List<Int>)
  | bare_loop(List<Node>)
  | triple(Triple<Node>)

// How two nodes lie in all the arrangements that fit the pairs and keep the orders. `overlap` means
// that they're linked or the same node, and `open` that some have it one way and some the other.
pub type Verdict = overlap | before | after | open

// `unknown_in_order` holds the position of the first order that names a node that doesn't exist.
// These aren't cases of InputError, since a caller's `match` on that would no longer build.
pub type OrderError = unknown_in_order(Int) | too_many_orders

OrderError is Shown {
  fn text(self) -> Text {
    match self {
      :unknown_in_order(at) => "the order at index {at} names a node that doesn't exist"
      :too_many_orders => "there are more than {max_size} orders"
    }
  }
}

// A question was about a node that doesn't exist.
pub data UnknownNode {}

UnknownNode is Shown {
  fn text(self) -> Text { "the question names a node that doesn't exist" }
}

pub spec fn keeps_orders(intervals: [Interval], orders: [(Int, Int)]) -> Bool {
  are_in_range(intervals.size, orders)
    and every order in orders { intervals[order.0].last < intervals[order.1].first }
}

// The intervals fit the pairs and keep every order.
pub spec fn is_solution(
  node_count: Int,
  pairs: [(Int, Int)],
  orders: [(Int, Int)],
  intervals: [Interval],
) -> Bool {
  is_arrangement(node_count, pairs, intervals) and keeps_orders(intervals, orders)
}

pub spec fn can_keep(node_count: Int, pairs: [(Int, Int)], orders: [(Int, Int)]) -> Bool {
  opaque
  any intervals: List<Interval> { is_solution(node_count, pairs, orders, intervals) }
}

// The orders at these positions can't all be kept, but without any one of them the rest can.
pub spec fn is_conflict(
  node_count: Int,
  pairs: [(Int, Int)],
  orders: [(Int, Int)],
  positions: [Int],
) -> Bool {
  are_first_positions(orders, positions)
    and not can_keep(node_count, pairs, picked(orders, positions))
    and every i in 0..positions.size {
      can_keep(node_count, pairs, picked(orders, positions).without(i))
    }
}

// The positions ascend, and each is the first that its order has in the list.
pub spec fn are_first_positions<Node: Exact + Equal>(
  orders: [(Node, Node)],
  positions: [Int],
) -> Bool {
  (every j in 0..positions.size {
    every i in 0..j { positions[i] < positions[j] }
  })
    and every at in positions {
      0 <= at < orders.size and every sooner in 0..at { orders[sooner] != orders[at] }
    }
}

pub spec fn picked<Node: Exact>(orders: [(Node, Node)], positions: [Int]) -> [(Node, Node)] {
  require every at in positions { 0 <= at < orders.size }

  positions.map(at => orders[at])
}

pub spec fn is_always_before(
  node_count: Int,
  pairs: [(Int, Int)],
  orders: [(Int, Int)],
  a: Int,
  b: Int,
) -> Bool {
  opaque
  0 <= a < node_count and 0 <= b < node_count and every intervals: List<Interval> {
    if is_solution(node_count, pairs, orders, intervals) { intervals[a].last < intervals[b].first }
  }
}

pub spec fn is_right_verdict(
  node_count: Int,
  pairs: [(Int, Int)],
  orders: [(Int, Int)],
  a: Int,
  b: Int,
  verdict: Verdict,
) -> Bool {
  (verdict is :overlap) == (a == b or are_linked(pairs, a, b))
    and (verdict is :before) == is_always_before(node_count, pairs, orders, a, b)
    and (verdict is :after) == is_always_before(node_count, pairs, orders, b, a)
}

// A pair's unknown node is reported before an order's, and both before any size.
pub spec fn is_right_order_error(
  node_count: Int,
  pairs: [(Int, Int)],
  orders: [(Int, Int)],
  error: OrderError,
) -> Bool {
  are_in_range(node_count, pairs) and match error {
    :unknown_in_order(at) => 0 <= at < orders.size
      and are_in_range(node_count, orders[..at])
      and not (0 <= orders[at].0 < node_count and 0 <= orders[at].1 < node_count)
    :too_many_orders => are_in_range(node_count, orders) and orders.size > max_size
  }
}
