// Shows that the search for a triple always finds one.

part of triples

spec fn keeps_only(links: Graph, is_kept: [Bool], kept: Graph) -> Bool {
  is_kept.size == links.node_count
    and kept.node_count == links.node_count
    and every a in 0..links.node_count {
      every b in 0..links.node_count {
        joins(kept, a, b) == (is_kept[a] and is_kept[b] and joins(links, a, b))
      }
    }
}

// A loop among the nodes that are kept would be a loop of the whole graph.
proof fn still_has_no_loop(links: Graph, sweep: Sweep, is_kept: [Bool], kept: Graph, again: Sweep) {
  require sweep.is_of(links),
    is_swept(sweep.earlier),
    keeps_only(links, is_kept, kept),
    again.is_of(kept)
  claim is_swept(again.earlier)

  prove every nodes: List<Int> { not is_loop(kept, nodes) } by {
    prove every at in 0..nodes.size { is_kept[nodes[at]] }

    groups_rule_out_loop(links, sweep, nodes)
  }

  no_loop_leaves_groups(kept, again)
}

spec fn flags_first(nodes: [u32], count: Int, flags: [Bool]) -> Bool {
  flags.size == nodes.size
    and every rank, node in nodes { node < flags.size and flags[node] == (rank < count) }
}

spec fn stops_fitting_at(earlier: Graph, rank: Int, given: [Int]) -> Bool {
  0 < rank < earlier.node_count
    and fits(earlier, piece_set(earlier, rank, given))
    and not fits(earlier, piece_set(earlier, rank + 1, given))
}

spec fn can_bypass(links: Graph, from: Int, to: Int, third: Int) -> Bool {
  0 <= from < links.node_count
    and 0 <= to < links.node_count
    and 0 <= third < links.node_count
    and is_away(links, from, third)
    and is_away(links, to, third)
    and is_reachable(links, from, to, third)
}

// The first `count` ranks are different nodes, and are linked as those are in the whole graph.
spec fn mirrors(links: Graph, nodes: [u32], earlier: Graph, count: Int) -> Bool {
  earlier.node_count == nodes.size
    and count <= nodes.size
    and (every node in nodes { node < links.node_count })
    and every a in 0..count {
      every b in 0..count {
        a == b
          or (nodes[a] != nodes[b] and is_link(earlier, a, b) == joins(links, nodes[a], nodes[b]))
      }
    }
}

spec fn first_dropped(nodes: [u32], is_kept: [Bool]) -> Int {
  claim 0 <= result <= nodes.size and every rank in 0..result { is_kept.get(nodes[rank]) == true }
  claim result == nodes.size or is_kept.get(nodes[result]) != true

  nodes.find_where(node => is_kept.get(node) != true) else nodes.size
}

// Rank 0 is a tip of the first `count` ranks, which only fit without it.
spec fn needs_first(earlier: Graph, count: Int) -> Bool {
  set = piece_set(earlier, count, [])
  is_tip(earlier, set, 0) and not fits(earlier, set) and fits(earlier, without(set, 0))
}

// The second sweep meets the misfit before it meets any node that was dropped.
proof fn begins_with_tip(
  links: Graph,
  sweep: Sweep,
  a_rank: Int,
  is_kept: [Bool],
  kept: Graph,
  again: Sweep,
) {
  require sweep.is_of(links), is_swept(sweep.earlier), stops_fitting_at(sweep.earlier, a_rank, [])
  require flags_first(sweep.nodes, a_rank + 1, is_kept), keeps_only(links, is_kept, kept)
  require again.is_of(kept), is_swept(again.earlier), again.nodes[0] == sweep.nodes[a_rank]

  spec count = first_dropped(again.nodes, is_kept)
  claim count <= a_rank + 1,
    mirrors(links, again.nodes, again.earlier, count),
    needs_first(again.earlier, count)

  earlier = again.earlier
  size = links.node_count
  set = again.nodes.map(node => is_kept[node])
  image = again.nodes.map(node => sweep.rank_of(node))
  prove every rank in 0..size {
    0 <= image[rank] < size
      and sweep.nodes[image[rank]] == again.nodes[rank]
      and set[rank] == (image[rank] <= a_rank)
  }

  prove image[0] == a_rank and every a in 0..size {
    every b in 0..size { a == b or image[a] != image[b] }
  }

  ranks_mirror_nodes(links, sweep)
  ranks_mirror_nodes(kept, again)
  prove every a in 0..size {
    every b in 0..size {
      a == b
        or is_link(earlier, a, b)
          == (set[a] and set[b] and is_link(sweep.earlier, image[a], image[b]))
    }
  }

  prove every rank in 0..=a_rank {
    any a in 0..size { set[a] and image[a] == rank }
  } by {
    prove image[again.rank_of(sweep.nodes[rank])] == rank
  }

  copies_fit_alike(earlier, set, image, sweep.earlier, piece_set(sweep.earlier, a_rank + 1, []))
  fits_if_host_does(
    earlier,
    without(set, 0),
    image,
    sweep.earlier,
    piece_set(sweep.earlier, a_rank, []),
  )
  last_is_tip(sweep.earlier, piece_set(sweep.earlier, a_rank + 1, []), a_rank)
  prove is_tip(earlier, set, 0)
  pigeonhole_in_range(image[..count], rank => rank, 0, a_rank + 1)
  rest_is_apart(earlier, set, count)
}

proof fn ranks_mirror_nodes(links: Graph, sweep: Sweep) {
  require sweep.is_of(links)
  claim mirrors(links, sweep.nodes, sweep.earlier, links.node_count)
}

proof fn last_is_tip(earlier: Graph, set: [Bool], rank: Int) {
  require is_swept(earlier), set.size == earlier.node_count, 0 <= rank < set.size, set[rank]
  require every later in rank + 1..set.size { not (set[later] and joins(earlier, later, rank)) }
  claim is_tip(earlier, set, rank)
}

// Once a sweep takes a node with no earlier neighbors, it's done with all that came before. So what
// follows can be laid out beside that.
proof fn rest_is_apart(earlier: Graph, set: [Bool], count: Int) {
  require is_swept(earlier),
    is_tip(earlier, set, 0),
    not fits(earlier, set),
    fits(earlier, without(set, 0))
  require 0 < count <= set.size,
    every rank in 0..count { set[rank] and not is_link(earlier, count, rank) }
  claim needs_first(earlier, count)

  front = piece_set(earlier, count, [])
  fewer_fit(earlier, without(front, 0), without(set, 0))
  prove every high in count..set.size {
    every low in 0..count { not is_link(earlier, high, low) }
  } by {
    prove lead_below(earlier, low, count, high) < low
  }

  unfold fits(earlier, without(set, 0))
  prove every a: Layout {
    every b: Layout {
      not (lays_out(earlier, front, a.spans) and lays_out(earlier, without(set, 0), b.spans))
    }
  } by {
    shift = extent(a.spans) + extent(b.spans) + 1
    shows_fit(earlier, set, range_list(0, set.size).map(rank => if rank < count {
      a.spans[rank]
    } else {
      Span { first: b.spans[rank].first + shift, last: b.spans[rank].last + shift }
    }))
  }
}

// The last piece only fits without one of the three nodes, and each is a tip of it.
proof fn finds_tips(
  links: Graph,
  nodes: [u32],
  earlier: Graph,
  count: Int,
  b: Int,
  ancestors: [Int],
  c: Int,
) {
  require is_undirected(links),
    is_swept(earlier),
    mirrors(links, nodes, earlier, count),
    needs_first(earlier, count)
  require stops_fitting_at(earlier, b, []),
    is_lineage(earlier, ancestors),
    ancestors.has(b),
    every rank in ancestors { rank <= b }
  require c < b, stops_fitting_at(earlier, c, ancestors)
  claim can_bypass(links, nodes[0], nodes[b], nodes[c]),
    can_bypass(links, nodes[b], nodes[c], nodes[0]),
    can_bypass(links, nodes[c], nodes[0], nodes[b])

  set = piece_set(earlier, c + 1, ancestors)
  if b >= count {
    fewer_fit(earlier, piece_set(earlier, count, []), piece_set(earlier, b, []))
  }

  prove b < count and not ancestors.has(c)
  fewer_fit(earlier, without(set, 0), without(piece_set(earlier, count, []), 0))
  fewer_fit(earlier, without(set, b), piece_set(earlier, b, []))
  fewer_fit(earlier, without(set, c), piece_set(earlier, c, ancestors))
  prove is_tip(earlier, set, 0)
  last_is_tip(earlier, set, b)
  last_is_tip(earlier, set, c)
  tips_can_bypass(links, nodes, earlier, count, set, 0, b, c)
  tips_can_bypass(links, nodes, earlier, count, set, b, c, 0)
  tips_can_bypass(links, nodes, earlier, count, set, c, 0, b)
}

proof fn tips_can_bypass(
  links: Graph,
  nodes: [u32],
  earlier: Graph,
  count: Int,
  set: [Bool],
  from: Int,
  to: Int,
  third: Int,
) {
  require is_undirected(links),
    mirrors(links, nodes, earlier, count),
    every rank, flag in set { not flag or rank < count }
  require is_tip(earlier, set, from),
    is_tip(earlier, set, to),
    is_tip(earlier, set, third),
    from != third,
    to != third
  require not fits(earlier, set),
    fits(earlier, without(set, from)),
    fits(earlier, without(set, to)),
    fits(earlier, without(set, third))
  claim can_bypass(links, nodes[from], nodes[to], nodes[third])

  twins_fit(earlier, set, third, from)  // Neither end is linked to the third.
  twins_fit(earlier, set, third, to)
  prove every rank in 0..set.size {
    if is_far(earlier, set, third, rank) { is_away(links, nodes[rank], nodes[third]) }
  }

  prove every is_reached: List<Bool> {
    not cuts_off(links, is_reached, nodes[from], nodes[to], nodes[third])
  } by {
    sides = nodes.map(node => is_reached[node])
    divided_set_fits(earlier, set, third, from, to, sides)
  }
}
