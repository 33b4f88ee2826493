// Lets a caller ask a timeline about nodes by their names.

import ./named_rules { are_distinct, is_bare_loop_by_name, is_triple_by_name }
import ./names {
  are_named, are_numbers_of, by_position, is_named_triple, is_numbering, loop_carries_over,
  named_triple, triple_carries_over,
}
import ./order_rules { Outcome, UnknownNode, Verdict, is_right_verdict }
import ./orders/timeline { Timeline }
import ./rules { Interval, is_bare_loop, is_triple }

// A Timeline whose nodes have names or other keys. It has no claim of its own, which each caller's
// release would have to prove again for its type of names.
pub type NamedTimeline<Node: Key> { numbered: Timeline, numbers: Map<Node, Int> }

// An interval for each node, in the order that the names were listed.
pub fn NamedTimeline.intervals(self) -> [Interval] { @numbered.intervals() }

// Like `Timeline.verdict`.
pub fn NamedTimeline.verdict(self, a: Node, b: Node) -> Verdict fails UnknownNode {
  claim succeeds == (@knows(a) and @knows(b))
  claim if succeeds {
    is_right_verdict(
      @intervals().size,
      @numbered.pairs,
      @numbered.orders,
      @numbers[a],
      @numbers[b],
      result,
    )
  }

  claim never panics
  claim terminates

  first = @numbers.get(a) else fail UnknownNode {}
  second = @numbers.get(b) else fail UnknownNode {}
  @numbered.verdict(first, second)
}

// Like `Timeline.verdicts`. They come in the order that the names were listed.
pub fn NamedTimeline.verdicts(self, a: Node) -> List<Verdict> fails UnknownNode {
  claim succeeds == @knows(a)
  claim if succeeds {
    result.size == @intervals().size and every b, verdict in result {
      is_right_verdict(result.size, @numbered.pairs, @numbered.orders, @numbers[a], b, verdict)
    }
  }

  claim never panics
  claim terminates

  number = @numbers.get(a) else fail UnknownNode {}
  @numbered.verdicts(number)
}

pub fn named_outcome<Node: Key + Copy>(
  nodes: [Node],
  take numbers: Map<Node, Int>,
  take outcome: Outcome<Int, Timeline>,
) -> Outcome<Node, NamedTimeline<Node>> {
  claim if are_numbers_of(nodes, old numbers) { is_translation(nodes, old outcome, result) }

  match take outcome {
    :timeline(numbered) => :timeline(NamedTimeline { numbered, numbers })
    :conflict(positions) => :conflict(positions)
    :bare_loop(around) => :bare_loop(around.map(at => nodes[at]))
    :triple(triple) => :triple(named_triple(nodes, triple))
  }
}

pub spec fn NamedTimeline.knows(self, name: Node) -> Bool {
  @numbers.get(name) is some(at) and 0 <= at < @intervals().size
}

// With each name taken as its position, this is a timeline for these pairs and orders.
pub spec fn NamedTimeline.is_for(
  self,
  nodes: [Node],
  pairs: [(Node, Node)],
  orders: [(Node, Node)],
) -> Bool {
  are_numbers_of(nodes, @numbers)
    and @numbered.is_for(nodes.size, by_position(nodes, pairs), by_position(nodes, orders))
}

spec fn is_translation<Node: Key>(
  nodes: [Node],
  outcome: Outcome<Int, Timeline>,
  named: Outcome<Node, NamedTimeline<Node>>,
) -> Bool {
  match outcome {
    :timeline(numbered) => named is :timeline(found)
      and identical(found.numbered, numbered)
      and are_numbers_of(nodes, found.numbers)
    :conflict(positions) => named is :conflict(same) and same == positions
    :bare_loop(around) => named is :bare_loop(names) and are_named(nodes, around, names)
    :triple(triple) => named is :triple(by_name) and is_named_triple(nodes, triple, by_name)
  }
}

pub proof fn evidence_carries_over<Node: Key>(
  nodes: [Node],
  pairs: [(Node, Node)],
  numbered: [(Int, Int)],
  outcome: Outcome<Int, Timeline>,
  named: Outcome<Node, NamedTimeline<Node>>,
) {
  require are_distinct(nodes),
    is_numbering(nodes, pairs, numbered),
    is_translation(nodes, outcome, named)
  require if outcome is :bare_loop(around) { is_bare_loop(nodes.size, numbered, around) }
  require if outcome is :triple(triple) { is_triple(nodes.size, numbered, triple) }
  claim if named is :bare_loop(names) { is_bare_loop_by_name(nodes, pairs, names) }
  claim if named is :triple(triple) { is_triple_by_name(nodes, pairs, triple) }

  if outcome is :bare_loop(around) and named is :bare_loop(names) {
    // Each kind of evidence carries over as it does without orders.
    loop_carries_over(nodes, pairs, numbered, around, names)
  }

  if outcome is :triple(triple) and named is :triple(by_name) {
    triple_carries_over(nodes, pairs, numbered, triple, by_name)
  }
}
