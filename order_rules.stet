// What an answer or an error means when some orders are known. The order (a, b) says that a ended
// before b began.

pub module

import ./links { max_size }
import ./rules { Triple }

// A conflict holds the positions, ascending, of orders that can't all hold, with none to spare. A
// loop or a triple means that the pairs alone can't fit.
pub type Outcome<Node, Timeline> =
  | timeline(Timeline)
  | conflict(List<Int>)
  | bare_loop(List<Node>)
  | triple(Triple<Node>)

// How two nodes lie in all the arrangements that fit the pairs and keep the orders. `overlap` means
// that they're linked or the same node, and `open` that some have it one way and some the other.
pub type Verdict = overlap | before | after | open

// `unknown_in_order` holds the position of the first order that names a node that doesn't exist.
// These aren't cases of InputError, since a caller's `match` on that would no longer build.
pub type OrderError = unknown_in_order(Int) | too_many_orders

OrderError is Shown {
  fn text(self) -> Text {
    match self {
      :unknown_in_order(at) => "the order at index {at} names a node that doesn't exist"
      :too_many_orders => "there are more than {max_size} orders"
    }
  }
}

// A question was about a node that doesn't exist.
pub data UnknownNode {}

UnknownNode is Shown {
  fn text(self) -> Text { "the question names a node that doesn't exist" }
}

// The positions ascend, and each is the first that its order has in the list.
pub spec fn are_first_positions<Node: Exact + Equal>(
  orders: [(Node, Node)],
  positions: [Int],
) -> Bool {
  (every j in 0..positions.size {
    every i in 0..j { positions[i] < positions[j] }
  })
    and every at in positions {
      0 <= at < orders.size and every sooner in 0..at { orders[sooner] != orders[at] }
    }
}

pub spec fn picked<Node: Exact>(orders: [(Node, Node)], positions: [Int]) -> [(Node, Node)] {
  require every at in positions { 0 <= at < orders.size }

  positions.map(at => orders[at])
}
