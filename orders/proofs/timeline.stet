// Shows that some orders can be kept exactly when their edges can.

part of timeline

spec fn are_blocks_for(pairs: [(Int, Int)], blocks: Blocks) -> Bool {
  blocks.intervals.size <= max_list_size
    and is_arrangement(blocks.intervals.size, pairs, blocks.intervals)
    and every point in 0..blocks.of_point.size - 1 {
      one_ends_at(blocks.intervals, point) and one_begins_at(blocks.intervals, point + 1)
    }
}

spec fn is_edge_of(blocks: Blocks, a: Interval, b: Interval, edge: (Int, Int)) -> Bool {
  if overlap(a, b) { return edge.0 == 0 and edge.1 == 0 }
  edge.0 == blocks.decider(a.first, b.first) and edge.1 == blocks.decider(b.first, a.first)
}

spec fn are_edges_of(blocks: Blocks, orders: [(Int, Int)], edges: [(Int, Int)]) -> Bool {
  are_in_range(blocks.intervals.size, orders)
    and are_in_range(blocks.all.size, edges)
    and edges.size == orders.size
    and every at, order in orders {
      is_edge_of(blocks, blocks.intervals[order.0], blocks.intervals[order.1], edges[at])
    }
}

// Two arrangements of the same pairs.
spec fn overlap_alike(these: [Interval], those: [Interval]) -> Bool {
  these.size == those.size
    and (every each in those { each.first <= each.last })
    and every a in 0..these.size {
      every b in 0..these.size { overlap(these[a], these[b]) == overlap(those[a], those[b]) }
    }
}

spec fn covers(interval: Interval, point: Int) -> Bool { interval.first <= point <= interval.last }

// Where a point of `found` is in another arrangement. That's where the last of its nodes begins.
spec fn place_in(found: [Interval], other: [Interval], point: Int, count: Int) -> Int {
  opaque

  require 0 <= count <= found.size, other.size == found.size
  decreases count
  claim Int.min_value() <= result <= Int.max_value()
  claim every node in 0..count {
    if covers(found[node], point) { other[node].first <= result }
  }

  claim result == Int.min_value()
    or any node in 0..count { covers(found[node], point) and other[node].first == result }

  if count == 0 { return Int.min_value() }
  rest = place_in(found, other, point, count - 1)
  if covers(found[count - 1], point) { max(rest, other[count - 1].first) } else { rest }
}

// Each point's place has just the nodes that the point has.
spec fn are_places_in(blocks: Blocks, other: [Interval], places: [Int]) -> Bool {
  places.size == blocks.of_point.size
    and other.size == blocks.intervals.size
    and every node, each in blocks.intervals {
      every point, place in places { covers(other[node], place) == covers(each, point) }
    }
}

spec fn places_in(blocks: Blocks, pairs: [(Int, Int)], other: [Interval]) -> [Int] {
  opaque

  require are_blocks_for(pairs, blocks), overlap_alike(blocks.intervals, other)
  claim are_places_in(blocks, other, result)
  claim every place in result { Int.min_value() <= place <= Int.max_value() }

  found = blocks.intervals
  places =
    range_list(0, blocks.of_point.size).map(point => place_in(found, other, point, found.size))
  prove every node, each in found {
    every point, place in places {
      if covers(each, point) { covers(other[node], place) }
    }
  }

  // A node that misses a point also misses one of the nodes there.
  prove every node, each in found {
    every point, place in places {
      if not covers(each, point) { not covers(other[node], place) }
    }
  } by {
    apart = stopping_at(blocks, pairs, point, each.first)
    prove not overlap(found[apart], found[node]) and covers(other[apart], places[point])
  }

  places
}

// A node that has this point, and no more on the side where the other is.
spec fn stopping_at(blocks: Blocks, pairs: [(Int, Int)], point: Int, other: Int) -> Int {
  opaque

  require are_blocks_for(pairs, blocks), blocks.are_two_points(point, other)
  claim 0 <= result < blocks.intervals.size
    and point
      == if other < point { blocks.intervals[result].first } else { blocks.intervals[result].last }

  if other < point {
    prove one_ends_at(blocks.intervals, point - 1) and one_begins_at(blocks.intervals, point)
    return blocks.intervals.find_where(each => each.first == point) else 0
  }

  prove one_ends_at(blocks.intervals, point)
  blocks.intervals.find_where(each => each.last == point) else 0
}

proof fn places_keep_runs(blocks: Blocks, pairs: [(Int, Int)], other: [Interval], places: [Int]) {
  require are_blocks_for(pairs, blocks), are_places_in(blocks, other, places)
  claim keeps_runs(blocks.intervals, places)
}

// An arrangement on as many points as the first has a different one of the first's groups at each.
proof fn every_point_is_filled(blocks: Blocks, pairs: [(Int, Int)], other: [Interval]) {
  require are_blocks_for(pairs, blocks), overlap_alike(blocks.intervals, other)
  require lie_within(other, blocks.of_point.size)
  claim has_no_spare_points(other)

  count = blocks.of_point.size
  proof unfold has_no_spare_points(other)
  if count <= 1 { return }

  places = places_in(blocks, pairs, other)
  places_keep_runs(blocks, pairs, other, places)
  proof unfold keeps_runs(blocks.intervals, places)
  prove every point, place in places { 0 <= place < count } by {
    node = stopping_at(blocks, pairs, point, if point == 0 { 1 } else { 0 })
    prove covers(other[node], place)
  }

  pigeonhole_in_range(places, place => place, 0, count)
  prove every place in 0..count - 1 {
    one_ends_at(other, place) and one_begins_at(other, place + 1)
  } by {
    prove places.has(place) and places.has(place + 1)
    here = places.find(place) else 0
    next = places.find(place + 1) else 0
    ending = other[stopping_at(blocks, pairs, here, next)]
    beginning = other[stopping_at(blocks, pairs, next, here)]
    prove covers(ending, places[here]) and not covers(ending, places[next])
    prove covers(beginning, places[next]) and not covers(beginning, places[here])
  }
}

// Each block is ranked by where the solution puts its first point.
proof fn solution_gives_ranking(
  blocks: Blocks,
  pairs: [(Int, Int)],
  orders: [(Int, Int)],
  edges: [(Int, Int)],
  other: [Interval],
) {
  require are_blocks_for(pairs, blocks), are_edges_of(blocks, orders, edges)
  require is_solution(blocks.intervals.size, pairs, orders, other)
  claim can_rank(blocks.all.size, edges)

  places = places_in(blocks, pairs, other)
  places_keep_runs(blocks, pairs, other, places)
  ranks = blocks.all.map(block => places[block.first])
  prove every at, order in orders { ranks[edges[at].0] < ranks[edges[at].1] } by {
    a = blocks.intervals[order.0]
    b = blocks.intervals[order.1]
    prove not overlap(a, b) and places[a.first] < places[b.first]
    deciders_decide(blocks, places, a.first, b.first)
  }
}

proof fn layout_is_solution(
  blocks: Blocks,
  pairs: [(Int, Int)],
  orders: [(Int, Int)],
  edges: [(Int, Int)],
  ranks: [Int],
  placed: [Interval],
) {
  require are_blocks_for(pairs, blocks),
    are_edges_of(blocks, orders, edges),
    keeps_edges(ranks, edges)
  claim if is_laid_out(blocks, ranks, placed) {
    is_solution(blocks.intervals.size, pairs, orders, placed)
  }
}

proof fn orders_match_edges(
  blocks: Blocks,
  pairs: [(Int, Int)],
  orders: [(Int, Int)],
  edges: [(Int, Int)],
) {
  require are_blocks_for(pairs, blocks), are_edges_of(blocks, orders, edges)
  claim can_keep(blocks.intervals.size, pairs, orders) == can_rank(blocks.all.size, edges)

  count = blocks.intervals.size
  prove every other: List<Interval> {
    if is_solution(count, pairs, orders, other) { can_rank(blocks.all.size, edges) }
  } by {
    solution_gives_ranking(blocks, pairs, orders, edges, other)
  }

  prove every ranks: List<Int> {
    if ranks.size == blocks.all.size and keeps_edges(ranks, edges) {
      can_keep(count, pairs, orders)
    }
  } by {
    layout_is_solution(blocks, pairs, orders, edges, ranks, layout_for(blocks, ranks))
    unfold can_keep(count, pairs, orders)
  }

  proof unfold can_keep(count, pairs, orders)
  proof unfold can_rank(blocks.all.size, edges)
}

proof fn circle_is_conflict(
  blocks: Blocks,
  pairs: [(Int, Int)],
  orders: [(Int, Int)],
  edges: [(Int, Int)],
  positions: [Int],
) {
  require are_blocks_for(pairs, blocks),
    are_edges_of(blocks, orders, edges),
    is_circle(blocks.all.size, edges, positions)
  claim is_conflict(blocks.intervals.size, pairs, orders, positions)

  conflict = picked(orders, positions)
  circle = picked(edges, positions)
  orders_match_edges(blocks, pairs, conflict, circle)
  prove every i in 0..positions.size {
    can_keep(blocks.intervals.size, pairs, conflict.without(i))
  } by {
    orders_match_edges(blocks, pairs, conflict.without(i), circle.without(i))
  }
}

// Two nodes that aren't linked are always in one order just when the other order can't be added.
proof fn always_is_never_after(
  count: Int,
  pairs: [(Int, Int)],
  orders: [(Int, Int)],
  a: Int,
  b: Int,
) {
  require 0 <= a < count, 0 <= b < count, a != b, not are_linked(pairs, a, b)
  claim is_always_before(count, pairs, orders, a, b)
    == not can_keep(count, pairs, orders + [(b, a)])
}

proof fn certain_if_led(timeline: Timeline, a: Int, b: Int, from: Int, to: Int) {
  require 0 <= a < timeline.found.size,
    0 <= b < timeline.found.size,
    not overlap(timeline.found[a], timeline.found[b])
  require is_edge_of(timeline.blocks, timeline.found[a], timeline.found[b], (from, to))
  claim from != to
  claim is_always_before(timeline.found.size, timeline.pairs, timeline.orders, a, b)
    == not can_rank(timeline.blocks.all.size, timeline.ranking.edges + [(to, from)])

  deciders_differ(timeline.blocks, timeline.found[a].first, timeline.found[b].first)
  always_is_never_after(timeline.found.size, timeline.pairs, timeline.orders, a, b)
  orders_match_edges(
    timeline.blocks,
    timeline.pairs,
    timeline.orders + [(b, a)],
    timeline.ranking.edges + [(to, from)],
  )
}

proof fn edges_share_anchors(timeline: Timeline, point: Int, anchors: [Int]) {
  require are_anchors(timeline.blocks.all, point, anchors)
  claim keeps_apart(timeline.blocks.all.size, timeline.ranking.edges, anchors)

  prove every at, edge in timeline.ranking.edges { anchors[edge.0] == anchors[edge.1] } by {
    a = timeline.found[timeline.orders[at].0]
    b = timeline.found[timeline.orders[at].1]
    if not overlap(a, b) {
      deciders_share_anchor(timeline.blocks, point, anchors, a.first, b.first)
    }
  }
}
