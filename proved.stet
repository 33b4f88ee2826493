// This file is only here for its proofs, which show that a refusal is a real one. The definitions
// in rules.stet say what evidence looks like, and these say that it rules out every arrangement.

part proofs/charts, proofs/kinds, proofs/named, proofs/numbers, proofs/orders

import ./chart_rules { are_on_line, count_points, shares_evenly }
import ./named_rules {
  are_distinct, are_known, has_bare_loop_by_name, is_right_by_name, is_arrangement_by_name,
  is_bare_loop_by_name, is_triple_by_name,
}
import ./names { by_position, links_match, position }
import ./order_rules { is_conflict, is_solution }
import ./overlaps {
  ChartError, InputError, Timeline, UnknownNode, Verdict, arrange, arrange_named,
  arrange_named_with_orders, arrange_with_orders, fit_to_width,
}
import ./rules {
  Answer, Interval, Triple, are_in_range, are_linked, avoids, has_bare_loop, is_right,
  is_arrangement, is_bare_loop, is_path, is_triple, max_list_size, overlap,
}

// Pairs that came from real intervals are never refused, whatever those intervals were.
pub fn arrange_real_overlaps(real: [Interval], pairs: [(Int, Int)]) -> Answer<Int> {
  proved require is_arrangement(real.size, pairs, real)
  claim if succeeds { result is :intervals(_) }

  answer = arrange(real.size, pairs)
  if answer is :bare_loop(nodes) {
    proof loop_rules_out(real.size, pairs, nodes, real)
  }

  if answer is :triple(triple) {
    proof triple_rules_out(real.size, pairs, triple, real)
  }

  answer
}

pub proof fn loop_rules_out(
  node_count: Int,
  pairs: [(Int, Int)],
  nodes: [Int],
  intervals: [Interval],
) {
  require is_bare_loop(node_count, pairs, nodes)
  claim not is_arrangement(node_count, pairs, intervals)

  if not is_arrangement(node_count, pairs, intervals) { return }

  // Both neighbors of the interval that ends first hold that end, so they'd be a shortcut.
  at = first_to_end(nodes.map(node => intervals[node]))
  before = nodes[if at == 0 { nodes.size - 1 } else { at - 1 }]
  after = nodes[if at == nodes.size - 1 { 0 } else { at + 1 }]
  prove overlap(intervals[before], intervals[nodes[at]])
  prove overlap(intervals[after], intervals[nodes[at]])
  prove overlap(intervals[before], intervals[after])  // This is the shortcut.
}

spec fn first_to_end(intervals: [Interval]) -> Int {
  claim if intervals.size > 0 {
    0 <= result < intervals.size and every each in intervals { intervals[result].last <= each.last }
  }

  if intervals.size <= 1 { return 0 }
  newest = intervals.size - 1
  best = first_to_end(intervals[..newest])
  if intervals[newest].last < intervals[best].last { newest } else { best }
}

pub proof fn triple_rules_out(
  node_count: Int,
  pairs: [(Int, Int)],
  triple: Triple<Int>,
  intervals: [Interval],
) {
  require is_triple(node_count, pairs, triple)
  claim not is_arrangement(node_count, pairs, intervals)

  if not is_arrangement(node_count, pairs, intervals) { return }

  // None of the three lies between the other two, but one of any three separate intervals does.
  stays_on_one_side(pairs, intervals, triple.a_to_b, triple.a, triple.b, triple.c)
  stays_on_one_side(pairs, intervals, triple.b_to_c, triple.b, triple.c, triple.a)
  stays_on_one_side(pairs, intervals, triple.c_to_a, triple.c, triple.a, triple.b)
}

// A path can't get past an interval that it never touches.
proof fn stays_on_one_side(
  pairs: [(Int, Int)],
  intervals: [Interval],
  path: [Int],
  from: Int,
  to: Int,
  third: Int,
) {
  require is_arrangement(intervals.size, pairs, intervals), 0 <= third < intervals.size
  require is_path(intervals.size, pairs, path, from, to), avoids(pairs, path, third)
  decreases path.size
  claim (intervals[from].last < intervals[third].first)
    == (intervals[to].last < intervals[third].first)

  if path.size > 1 {
    stays_on_one_side(pairs, intervals, path[1..], path[1], to, third)
  }
}
