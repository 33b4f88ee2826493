// Shows that true orders are never refused, and that a verdict never goes against the true history.
// It also shows that asking about all the nodes gives the verdicts of asking about each.

part of proved

// The pairs and the orders came from the `real` intervals, whatever those were.
pub fn ask_of_real_history(
  real: [Interval],
  pairs: [(Int, Int)],
  orders: [(Int, Int)],
  a: Int,
  b: Int,
) -> Verdict? {
  proved require is_solution(real.size, pairs, orders, real)
  claim if succeeds {
    result is some(verdict) and is_true_of(real[a], real[b], verdict)
  }

  match arrange_with_orders(real.size, pairs, orders) {
    :timeline(timeline) => return timeline.verdict(a, b)
    :conflict(positions) => {
      proof conflict_rules_out(pairs, orders, positions, real)
    }
    :bare_loop(nodes) => {
      proof loop_rules_out(real.size, pairs, nodes, real)
    }
    :triple(triple) => {
      proof triple_rules_out(real.size, pairs, triple, real)
    }
  }

  none
}

pub fn ask_of_real_named_history<Node: Key + Copy>(
  nodes: [Node],
  real: [Interval],
  pairs: [(Node, Node)],
  orders: [(Node, Node)],
  a: Node,
  b: Node,
) -> Verdict? {
  claim if succeeds
      and is_solution(nodes.size, by_position(nodes, pairs), by_position(nodes, orders), real) {
    result is some(verdict)
      and is_true_of(real[position(nodes, a)], real[position(nodes, b)], verdict)
  }

  spec numbered = by_position(nodes, pairs)
  spec numbered_orders = by_position(nodes, orders)
  answer = arrange_named_with_orders(nodes, pairs, orders)
  match answer {
    :timeline(timeline) => return timeline.verdict(a, b)
    :conflict(positions) => {
      proof conflict_rules_out(numbered, numbered_orders, positions, real)
    }
    :bare_loop(names) => {
      proof named_loop_rules_out(nodes, pairs, names, real)
    }
    :triple(triple) => {
      proof named_triple_rules_out(nodes, pairs, triple, real)
    }
  }

  none
}

pub fn ask_both_ways(timeline: Timeline, a: Int, b: Int) -> (Verdict, Verdict) {
  claim succeeds == (0 <= a < timeline.intervals().size and 0 <= b < timeline.intervals().size)
  claim if succeeds { result.0 == result.1 }
  claim never panics

  (timeline.verdict(a, b), timeline.verdicts(a)[b])
}

pub fn ask_both_ways_by_name<Node: Key + Copy>(
  nodes: [Node],
  pairs: [(Node, Node)],
  orders: [(Node, Node)],
  a: Node,
  b: Int,
) -> (Verdict, Verdict)? {
  require 0 <= b < nodes.size
  claim if succeeds and result is some(both) { nodes.has(a) and both.0 == both.1 }
  claim if fails UnknownNode(_) { not nodes.has(a) }
  claim never panics

  :timeline(timeline) = arrange_named_with_orders(nodes, pairs, orders) else return none
  (timeline.verdicts(a)[b], timeline.verdict(a, nodes[b]))
}

spec fn is_true_of(a: Interval, b: Interval, verdict: Verdict) -> Bool {
  match verdict {
    :overlap => overlap(a, b)
    :before => a.last < b.first
    :after => b.last < a.first
    :open => not overlap(a, b)
  }
}

proof fn conflict_rules_out(
  pairs: [(Int, Int)],
  orders: [(Int, Int)],
  positions: [Int],
  real: [Interval],
) {
  require real.size <= max_list_size
  claim not (is_conflict(real.size, pairs, orders, positions)
    and is_solution(real.size, pairs, orders, real))
}
