// Shows that a circle has no edge to spare, and that only a chain of edges makes an order certain.

part of ranking

spec fn lists_edges(earlier: [List<Int>], edges: [(Int, Int)]) -> Bool {
  are_in_range(earlier.size, edges)
    and (every edge in edges { earlier[edge.1].has(edge.0) })
    and every to, items in earlier {
      every from in items { 0 <= from < earlier.size and edges.has((from, to)) }
    }
}

// The search only passes an edge that comes from a ranked item, and ranks an item after all its
// edges.
spec fn is_underway(earlier: [List<Int>], ranks: [Int], row: [Int], passed: [Int]) -> Bool {
  ranks.size == earlier.size
    and passed.size == earlier.size
    and (every at, item in row { 0 <= item < ranks.size and ranks[item] == at })
    and (every item, at in ranks {
      unseen <= at < row.size
        and (at < 0 or (row[at] == item and passed[item] == earlier[item].size))
    })
    and every item, count in passed {
      0 <= count <= earlier[item].size and every i in 0..count {
        0 <= earlier[item][i] < ranks.size
          and 0 <= ranks[earlier[item][i]]
          and (ranks[item] < 0 or ranks[earlier[item][i]] < ranks[item])
      }
    }
}

// The path has each item that's marked as on it, once, and each has an edge from the next.
spec fn is_climb(earlier: [List<Int>], ranks: [Int], path: [Int]) -> Bool {
  ranks.size == earlier.size
    and (every item in path { 0 <= item < ranks.size and ranks[item] == on_path })
    and (every item, at in ranks { at != on_path or path.has(item) })
    and path.all_distinct(item => item)
    and every at in 1..path.size { earlier[path[at - 1]].has(path[at]) }
}

spec fn edges_left(earlier: [List<Int>], passed: [Int], path: [Int]) -> Int {
  item = path.last() else return 0
  if 0 <= item < min(earlier.size, passed.size) { earlier[item].size - passed[item] } else { 0 }
}

proof fn inverses_have_one_size(ranks: [Int], row: [Int]) {
  require every item, at in ranks { 0 <= at < row.size and row[at] == item }
  require every at, item in row { 0 <= item < ranks.size and ranks[item] == at }
  claim ranks.size == row.size

  pigeonhole_in_range(ranks, at => at, 0, row.size)
  pigeonhole_in_range(row, item => item, 0, ranks.size)
}

spec fn is_round(size: Int, items: [Int]) -> Bool {
  size <= max_list_size
    and 0 < items.size <= max_list_size
    and items.all_distinct(item => item)
    and every item in items { 0 <= item < size }
}

// The edge to the item at this position from the next one round.
spec fn step(items: [Int], at: Int) -> (Int, Int) {
  require 0 <= at < items.size

  (items[if at + 1 < items.size { at + 1 } else { 0 }], items[at])
}

spec fn is_step(items: [Int], edge: (Int, Int)) -> Bool {
  any at in 0..items.size { edge == step(items, at) }
}

spec fn is_picked(edges: [(Int, Int)], positions: [Int], edge: (Int, Int)) -> Bool {
  any at in positions { 0 <= at < edges.size and edges[at] == edge }
}

proof fn shows_ranking(ranks: [Int], edges: [(Int, Int)]) {
  require ranks.size <= max_list_size,
    every at in ranks { Int.min_value() <= at <= Int.max_value() }
  claim if keeps_edges(ranks, edges) { can_rank(ranks.size, edges) }
}

proof fn steps_make_circle(size: Int, edges: [(Int, Int)], items: [Int], positions: [Int]) {
  require is_round(size, items), are_first_positions(edges, positions)
  require every at in positions { is_step(items, edges[at]) }
  require every at in 0..items.size { is_picked(edges, positions, step(items, at)) }
  claim is_circle(size, edges, positions)

  circle = picked(edges, positions)
  prove every ranks: List<Int> {
    if ranks.size == size { not keeps_edges(ranks, circle) }
  } by {
    if keeps_edges(ranks, circle) { ranks_fall(ranks, circle, items, items.size - 1) }
  }

  prove every i in 0..positions.size { can_rank(size, circle.without(i)) } by {
    prove is_step(items, circle[i])
    gap = range_list(0, items.size).find_where(at => circle[i] == step(items, at)) else 0
    broken_circle_has_ranking(size, circle.without(i), items, gap)
  }
}

proof fn ranks_fall(ranks: [Int], circle: [(Int, Int)], items: [Int], at: Int) {
  require is_round(ranks.size, items), keeps_edges(ranks, circle), 0 <= at < items.size
  require every i in 0..items.size { circle.has(step(items, i)) }
  decreases at
  claim ranks[items[at]] <= ranks[items[0]]

  if at == 0 { return }
  ranks_fall(ranks, circle, items, at - 1)
}

// The items are ranked by how far round they are from the missing edge.
proof fn broken_circle_has_ranking(size: Int, edges: [(Int, Int)], items: [Int], gap: Int) {
  require is_round(size, items), 0 <= gap < items.size
  require every edge in edges { is_step(items, edge) and edge != step(items, gap) }
  claim can_rank(size, edges)

  ranks = range_list(0, size).map(item => steps_back(items.size, gap, items.find(item) else 0))
  prove every at, item in items { ranks[item] == steps_back(items.size, gap, at) }
}

spec fn steps_back(count: Int, from: Int, to: Int) -> Int {
  if to <= from { from - to } else { from - to + count }
}

spec fn must_precede(size: Int, edges: [(Int, Int)], from: Int, to: Int) -> Bool {
  opaque
  0 <= from < size and 0 <= to < size and every ranks: List<Int> {
    if ranks.size == size and keeps_edges(ranks, edges) { ranks[from] < ranks[to] }
  }
}

// `from`, and all after it that weren't reached, move to the end of the row.
proof fn reached_can_go_first(
  ranks: [Int],
  edges: [(Int, Int)],
  is_reached: [Bool],
  from: Int,
  to: Int,
) {
  require keeps_edges(ranks, edges), is_reached.size == ranks.size, ranks.size <= max_list_size
  require every at in ranks { 0 <= at < ranks.size }
  require 0 <= from < ranks.size, 0 <= to < ranks.size, is_reached[to], not is_reached[from]
  require every item, at in ranks { item == from or at != ranks[from] }
  require every edge in edges {
    if is_reached[edge.1] and ranks[edge.1] > ranks[from] { is_reached[edge.0] }
  }

  claim can_rank(ranks.size, edges + [(to, from)])

  moved = range_list(0, ranks.size).map(item => if is_reached[item] or ranks[item] < ranks[from] {
    ranks[item]
  } else {
    ranks[item] + ranks.size
  })

  prove keeps_edges(moved, edges) and moved[to] < moved[from]
  shows_ranking(moved, edges + [(to, from)])
}
