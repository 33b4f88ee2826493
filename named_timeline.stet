// Lets a caller ask a timeline about nodes by their names.

import ./names { are_numbers_of, by_position }
import ./order_rules { UnknownNode, Verdict, is_right_verdict }
import ./orders/timeline { Timeline }
import ./rules { Interval }

// A Timeline whose nodes have names or other keys. It has no claim of its own, which each caller's
// release would have to prove again for its type of names.
pub type NamedTimeline<Node: Key> { numbered: Timeline, numbers: Map<Node, Int> }

internal fn NamedTimeline.new(
  take numbered: Timeline,
  take numbers: Map<Node, Int>,
) -> NamedTimeline<Node> {
  NamedTimeline { numbered, numbers }
}

// An interval for each node, in the order that the names were listed.
pub fn NamedTimeline.intervals(self) -> [Interval] { @numbered.intervals() }

// Like `Timeline.verdict`.
pub fn NamedTimeline.verdict(self, a: Node, b: Node) -> Verdict fails UnknownNode {
  claim succeeds == (@knows(a) and @knows(b))
  claim if succeeds {
    is_right_verdict(
      @intervals().size,
      @numbered.pairs,
      @numbered.orders,
      @numbers[a],
      @numbers[b],
      result,
    )
  }

  claim never panics
  claim terminates

  first = @numbers.get(a) else fail UnknownNode {}
  second = @numbers.get(b) else fail UnknownNode {}
  @numbered.verdict(first, second)
}

// Like `Timeline.verdicts`. They come in the order that the names were listed.
pub fn NamedTimeline.verdicts(self, a: Node) -> List<Verdict> fails UnknownNode {
  claim succeeds == @knows(a)
  claim if succeeds {
    result.size == @intervals().size and every b, verdict in result {
      is_right_verdict(result.size, @numbered.pairs, @numbered.orders, @numbers[a], b, verdict)
    }
  }

  claim never panics
  claim terminates

  number = @numbers.get(a) else fail UnknownNode {}
  @numbered.verdicts(number)
}

pub spec fn NamedTimeline.knows(self, name: Node) -> Bool {
  @numbers.get(name) is some(at) and 0 <= at < @intervals().size
}

// With each name taken as its position, this is a timeline for these pairs and orders.
pub spec fn NamedTimeline.is_for(
  self,
  nodes: [Node],
  pairs: [(Node, Node)],
  orders: [(Node, Node)],
) -> Bool {
  are_numbers_of(nodes, @numbers)
    and @numbered.is_for(nodes.size, by_position(nodes, pairs), by_position(nodes, orders))
}
