// Puts numbered items in a row so that each edge (a, b) has a before b, or finds edges that go
// round in a circle. The graph library can do both, but claims nothing of the circle that it finds.

part proofs/ranking

import ../order_rules { are_first_positions, picked }
import ../rules { are_in_range, max_list_size }

// `ranks` has each item's position in `row`, and `earlier` the items that an edge puts before it.
pub type Ranking {
  pub readonly ranks: List<Int>,
  row: List<Int>,
  earlier: List<List<Int>>,
  pub readonly edges: ProofOnly<List<(Int, Int)>>,
}
  claim @row.size == @ranks.size, @earlier.size == @ranks.size
  claim every item, at in @ranks { 0 <= at < @row.size and @row[at] == item }
  claim every at, item in @row { 0 <= item < @ranks.size and @ranks[item] == at }
  claim lists_edges(@earlier, @edges), keeps_edges(@ranks, @edges)

// A circle holds the positions of its edges, ascending. A repeated edge goes by its first position.
pub type Ranked = ranking(Ranking) | circle(List<Int>)

// These stand in for the rank of an item that has none yet.
const unseen = -2
const on_path = -1

// Each item in turn is ranked as soon as all that must come before it are, which a depth-first
// search sees to. So items keep their order as far as the edges let them.
internal fn rank(size: Size, edges: [(Int, Int)]) -> Ranked {
  proved require are_in_range(size, edges), size <= max_list_size
  claim never panics
  claim terminates
  claim if result is :ranking(found) { found.ranks.size == size and found.edges == edges }
  claim if result is :circle(positions) { is_circle(size, edges, positions) }

  earlier = earlier_of(size, edges)
  var ranks = List.filled(size, unseen), row = List<Int>()
  var path = List<Int>(), passed = List.filled(size, 0)
  for start in 0..size {
    invariant path.is_empty(),
      is_underway(earlier, ranks, row, passed),
      is_climb(earlier, ranks, path)

    if ranks[start] != unseen { continue }
    ranks[start] = on_path
    path.push(start)
    while not path.is_empty() {
      invariant is_underway(earlier, ranks, row, passed), is_climb(earlier, ranks, path)
      invariant every item in 0..=start { ranks[item] != unseen }
      decreases (ranks.count(at => at == unseen), path.size, edges_left(earlier, passed, path))

      item = path[path.size - 1]
      if passed[item] == earlier[item].size {
        ranks[item] = row.size
        row.push(item)
        _ = path.pop()
        continue
      }

      other = earlier[item][passed[item]]
      if ranks[other] == unseen {
        ranks[other] = on_path
        path.push(other)
      } else if ranks[other] == on_path and path.find(other) is some(at) {
        return :circle(edges_around(size, edges, path[at..]))
      } else {
        passed[item] += 1
      }
    }
  }

  proof inverses_have_one_size(ranks, row)
  :ranking(Ranking { ranks, row, earlier, edges: proof_only(edges) })
}

// Repeats are dropped, since every question would pay for them again.
fn earlier_of(size: Size, edges: [(Int, Int)]) -> List<List<Int>> {
  proved require are_in_range(size, edges)
  claim never panics
  claim result.size == size, lists_edges(result, edges)

  var earlier = List.filled(size, List<Int>())
  for at, (from, to) in edges {
    invariant earlier.size == size, lists_edges(earlier, edges[..at])

    earlier[to].push(from)
  }

  spec listed = earlier
  for item in 0..size {
    invariant every to, items in earlier {
      every from: Int { items.has(from) == listed[to].has(from) }
    }

    earlier[item].sort()
    earlier[item].dedup()
  }

  earlier
}

// The positions of the edges that lead to each of these items from the next, and to the last from
// the first.
fn edges_around(size: Size, edges: [(Int, Int)], items: [Int]) -> List<Int> {
  proved require are_in_range(size, edges), is_round(size, items)
  proved require every at in 0..items.size { edges.has(step(items, at)) }
  claim never panics
  claim is_circle(size, edges, result)

  var wanted = List<Int?>.filled(size, none)
  for at, item in items {
    wanted[item] = items[if at + 1 < items.size { at + 1 } else { 0 }]
  }

  var positions = List<Int>()
  for at, (from, to) in edges {
    invariant every item, source in wanted { source is none or items.has(item) }
    invariant every i, item in items {
      if wanted[item] is some(source) {
        source == step(items, i).0 and not edges[..at].has(step(items, i))
      } else {
        is_picked(edges, positions, step(items, i))
      }
    }

    if wanted[to] != from { continue }
    wanted[to] = none
    positions.push(at)
  }

  proof steps_make_circle(size, edges, items, positions)
  positions
}

// Whether a chain of edges leads from one item to another. It can only pass those ranked between.
internal fn Ranking.leads(self, from: Int, to: Int) -> Bool {
  proved require 0 <= from < @ranks.size, 0 <= to < @ranks.size, from != to
  claim never panics
  claim result == not can_rank(@ranks.size, @edges + [(to, from)])

  if @ranks[from] >= @ranks[to] { return false }

  var is_reached = List.filled(@ranks.size, false)
  is_reached[to] = true
  for at in reverse @ranks[from] + 1..@ranks[to] + 1 {
    invariant every item, flag in is_reached {
      if flag and item != to { must_precede(@ranks.size, @edges, item, to) }
    }

    invariant every edge in @edges {
      if is_reached[edge.1] and @ranks[edge.1] >= at { is_reached[edge.0] }
    }

    if not is_reached[@row[at]] { continue }

    mark(@earlier[@row[at]], edit is_reached)
    if is_reached[from] { return true }
  }

  proof reached_can_go_first(@ranks, @edges, is_reached, from, to)
  false
}

// For each item, whether it's its own anchor or `leads` to it. The caller picks each item's anchor,
// as `Blocks.anchors` does. One pass serves them all, since no edge joins items whose anchors
// differ.
internal fn Ranking.leads_to_anchor(self, anchors: [Int]) -> List<Bool> {
  proved require keeps_apart(@ranks.size, @edges, anchors)
  claim never panics
  claim result.size == anchors.size and every item, anchor in anchors {
    if anchors[anchor] == anchor {
      result[item] == (item == anchor or not can_rank(@ranks.size, @edges + [(anchor, item)]))
    }
  }

  var is_reached = List.filled_by(anchors.size, item => anchors[item] == item)
  for at in reverse 0..@row.size {
    invariant is_reached.size == anchors.size and every item, flag in is_reached {
      if anchors[item] == item {
        flag
      } else {
        not flag or must_precede(@ranks.size, @edges, item, anchors[item])
      }
    }

    invariant every edge in @edges {
      if is_reached[edge.1] and @ranks[edge.1] >= at { is_reached[edge.0] }
    }

    if is_reached[@row[at]] { mark(@earlier[@row[at]], edit is_reached) }
  }

  prove every item, anchor in anchors {
    if anchors[anchor] == anchor and not is_reached[item] {
      can_rank(@ranks.size, @edges + [(anchor, item)])
    }
  } by {
    reached_can_go_first(@ranks, @edges, is_reached, item, anchor)
  }

  is_reached
}

// Like `leads_to_anchor`, for chains that lead from an item's anchor to it.
internal fn Ranking.is_led_from_anchor(self, anchors: [Int]) -> List<Bool> {
  proved require keeps_apart(@ranks.size, @edges, anchors)
  claim never panics
  claim result.size == anchors.size and every item, anchor in anchors {
    if anchors[anchor] == anchor {
      result[item] == (item == anchor or not can_rank(@ranks.size, @edges + [(item, anchor)]))
    }
  }

  var is_reached = List.filled_by(anchors.size, item => anchors[item] == item)
  for at, item in @row {
    invariant is_reached.size == anchors.size and every each, flag in is_reached {
      if anchors[each] == each {
        flag
      } else {
        not flag or must_precede(@ranks.size, @edges, anchors[each], each)
      }
    }

    invariant every edge in @edges {
      if is_reached[edge.0] and @ranks[edge.1] < at { is_reached[edge.1] }
    }

    if @earlier[item].any(other => is_reached[other]) { is_reached[item] = true }
  }

  prove every item, anchor in anchors {
    if anchors[anchor] == anchor and not is_reached[item] {
      can_rank(@ranks.size, @edges + [(item, anchor)])
    }
  } by {
    reached_can_go_first(@ranks, @edges, is_reached.map(flag => not flag), anchor, item)
  }

  is_reached
}

fn mark(items: [Int], edit flags: [Bool]) {
  proved require every item in items { 0 <= item < flags.size }
  claim never panics
  claim every item, flag in flags { flag == ((old flags)[item] or items.has(item)) }

  for item in items { flags[item] = true }
}

pub spec fn keeps_edges(ranks: [Int], edges: [(Int, Int)]) -> Bool {
  are_in_range(ranks.size, edges) and every edge in edges { ranks[edge.0] < ranks[edge.1] }
}

// Each item has an anchor, and no edge joins two whose anchors differ.
pub spec fn keeps_apart(size: Int, edges: [(Int, Int)], anchors: [Int]) -> Bool {
  anchors.size == size
    and are_in_range(size, edges)
    and (every anchor in anchors { 0 <= anchor < size })
    and every edge in edges { anchors[edge.0] == anchors[edge.1] }
}

pub spec fn can_rank(size: Int, edges: [(Int, Int)]) -> Bool {
  opaque
  any ranks: List<Int> { ranks.size == size and keeps_edges(ranks, edges) }
}

// These edges can't all be kept, but without any one of them the rest can.
pub spec fn is_circle(size: Int, edges: [(Int, Int)], positions: [Int]) -> Bool {
  are_first_positions(edges, positions)
    and not can_rank(size, picked(edges, positions))
    and every i in 0..positions.size { can_rank(size, picked(edges, positions).without(i)) }
}
