// Lets a caller ask a timeline about nodes by their names.

import ./names { named_triple }
import ./order_rules { Outcome, UnknownNode, Verdict }
import ./orders/timeline { Timeline }
import ./rules { Interval }

// A Timeline whose nodes have names or other keys.
pub type NamedTimeline<Node: Key> { numbered: Timeline, numbers: Map<Node, Int> }

// An interval for each node, in the order that the names were listed.
pub fn NamedTimeline.intervals(self) -> [Interval] { @numbered.intervals() }

// Like `Timeline.verdict`.
pub fn NamedTimeline.verdict(self, a: Node, b: Node) -> Verdict fails UnknownNode {
  first = @numbers.get(a) else fail UnknownNode {}
  second = @numbers.get(b) else fail UnknownNode {}
  @numbered.verdict(first, second)
}

pub fn named_outcome<Node: Key + Copy>(
  nodes: [Node],
  take numbers: Map<Node, Int>,
  take outcome: Outcome<Int, Timeline>,
) -> Outcome<Node, NamedTimeline<Node>> {
  match take outcome {
    :timeline(numbered) => :timeline(NamedTimeline { numbered, numbers })
    :conflict(positions) => :conflict(positions)
    :bare_loop(around) => :bare_loop(around.map(at => nodes[at]))
    :triple(triple) => :triple(named_triple(nodes, triple))
  }
}
