// Shows that the search for a triple always finds one.

part of triples

spec fn keeps_only(links: Graph, is_kept: [Bool], kept: Graph) -> Bool {
  is_kept.size == links.node_count
    and kept.node_count == links.node_count
    and every a in 0..links.node_count {
      every b in 0..links.node_count {
        joins(kept, a, b) == (is_kept[a] and is_kept[b] and joins(links, a, b))
      }
    }
}

// A loop among the nodes that are kept would be a loop of the whole graph.
proof fn still_has_no_loop(links: Graph, sweep: Sweep, is_kept: [Bool], kept: Graph, again: Sweep) {
  require sweep.is_of(links),
    is_swept(sweep.earlier),
    keeps_only(links, is_kept, kept),
    again.is_of(kept)
  claim is_swept(again.earlier)

  prove every nodes: List<Int> { not is_loop(kept, nodes) } by {
    prove every at in 0..nodes.size { is_kept[nodes[at]] } by {
      prove joins(kept, nodes[max(at - 1, 0)], nodes[max(at, 1)])
    }

    prove is_loop(links, nodes)
    groups_rule_out_loop(links, sweep, nodes)
  }

  no_loop_leaves_groups(kept, again)
}
