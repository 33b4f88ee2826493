// Looks for a loop, then for an order of the groups, and if there's neither, for a triple.

// This line covers the whole search. It doesn't belong in overlaps.stet, where it would also make
// each caller's release prove `arrange_named` for its own type of names.
must not panic

// In this folder, a function with a `proved require` is `internal` and not `pub`. Otherwise even
// a caller with no claims would have to prove the whole search again in its release.

import ../links { Links }
import ../rules {
  Answer, Interval, are_linked, has_bare_loop, has_no_spare_points, has_shortest_paths,
  is_bare_loop, is_right, overlap,
}
import ./line { line_up }
import ./loops { find_loop, groups_rule_out_loop }
import ./shapes { joins }
import ./sweep { Sweep }
import ./triples { find_triple }

pub fn search(given: Links) -> Answer<Int> {
  claim never panics
  claim terminates
  claim is_right(given.graph.node_count, given.pairs, result)
  claim has_shortest_paths(given.graph.node_count, given.pairs, result)
  claim result is :bare_loop(_) or not has_bare_loop(given.graph.node_count, given.pairs)
  claim if result is :intervals(intervals) { has_no_spare_points(intervals) }

  prove every a in 0..given.graph.node_count {
    every b in 0..given.graph.node_count {
      joins(given.graph, a, b) == are_linked(given.pairs, a, b)
    }
  }

  order = Sweep.new(given.graph)
  if find_loop(given.graph, order) is some(nodes) { return :bare_loop(nodes) }
  prove every nodes: List<Int> { not is_bare_loop(given.graph.node_count, given.pairs, nodes) } by {
    groups_rule_out_loop(given.graph, order, nodes)
  }

  by_rank = line_up(order.earlier) else return :triple(find_triple(given.graph, order))

  var intervals = copy by_rank
  for rank, node in order.nodes {
    invariant intervals.size == by_rank.size
      and every each in 0..rank { intervals[order.nodes[each]] == by_rank[each] }

    intervals[node] = by_rank[rank]
  }

  prove every node, interval in intervals { interval == by_rank[order.rank_of(node)] }
  prove every a in 0..intervals.size {
    every b in 0..intervals.size {
      a == b or overlap(intervals[a], intervals[b]) == joins(given.graph, a, b)
    }
  }

  prove every rank, interval in by_rank { intervals[order.nodes[rank]] == interval }
  proof same_intervals_have_same_points(by_rank, intervals)
  :intervals(intervals)
}

proof fn same_intervals_have_same_points(these: [Interval], those: [Interval]) {
  require every interval in these { those.has(interval) }
  require every interval in those { these.has(interval) }
  require has_no_spare_points(these)
  claim has_no_spare_points(those)

  proof unfold has_no_spare_points(these)
  proof unfold has_no_spare_points(those)
}
