// Shows that comparing the sizes of rows is enough to find every group.

part of groups

// Whether `latest` is this rank's parent, and has fewer earlier neighbors.
spec fn extends(earlier: Graph, rank: Int, latest: Int) -> Bool {
  0 <= latest < rank < earlier.node_count
    and parent(earlier, rank) == latest
    and earlier.successors(rank).size > earlier.successors(latest).size
}

// The rest of a row is all in its parent's, so the sizes say whether it holds the parent's too.
proof fn sizes_decide(earlier: Graph, rank: Int, latest: Int) {
  require is_swept(earlier), 0 <= rank < earlier.node_count, parent(earlier, rank) == latest
  claim extends(earlier, rank, latest) == holds_row(earlier, rank, latest)

  row = earlier.successors(rank)
  rest = row[..row.size - 1]
  above = earlier.successors(latest)
  prove every other in rest { other < latest and above.has(other) }
  pigeonhole(rest, other => other, above)
  if holds_row(earlier, rank, latest) {
    prove every other in above { joins(earlier, latest, other) and rest.has(other) }
    pigeonhole(above, other => other, rest)
  }
}

// If a later rank holds this one's row, then so does one of its children.
spec fn child_holding(earlier: Graph, holder: Int, rank: Int) -> Int {
  require is_swept(earlier),
    0 <= rank < holder < earlier.node_count,
    holds_row(earlier, holder, rank)
  decreases holder
  claim extends(earlier, result, rank)

  latest = parent(earlier, holder) else 0
  proof sizes_decide(earlier, holder, latest)
  if latest == rank { holder } else { child_holding(earlier, latest, rank) }
}

// A rank that completes a group, and holds this one's row.
spec fn top_holding(earlier: Graph, rank: Int) -> Int {
  require is_swept(earlier), 0 <= rank < earlier.node_count
  decreases earlier.node_count - rank
  claim rank <= result < earlier.node_count and holds_row(earlier, result, rank)
  claim every other in 0..earlier.node_count { not extends(earlier, other, result) }

  child = range_list(0, earlier.node_count).find_where(other => extends(earlier, other, rank))
    else return rank
  proof sizes_decide(earlier, child, rank)
  prove rank < child < earlier.node_count and holds_row(earlier, child, rank)
  top = top_holding(earlier, child)
  prove holds_row(earlier, top, rank)
  top
}

proof fn tops_make_groups(earlier: Graph, groups: Groups, tops: [Int]) {
  require is_swept(earlier), groups.of_rank.size == earlier.node_count, tops.size == groups.count
  require every j in 0..tops.size {
    0 <= tops[j] < earlier.node_count and every i in 0..j { tops[i] < tops[j] }
  }

  require every top in 0..earlier.node_count {
    tops.has(top) == every rank in 0..earlier.node_count { not extends(earlier, rank, top) }
  }

  require every group, top in tops {
    groups.members.successors(group) == earlier.successors(top) + [u32(top)]
  }

  claim groups.are_of(earlier)

  prove every group, top in tops { groups.top(group) == top }
  prove every top in tops {
    every later in top + 1..earlier.node_count { not holds_row(earlier, later, top) }
  } by {
    prove extends(earlier, child_holding(earlier, later, top), top)
  }

  prove every rank in 0..earlier.node_count { groups.hold_row_of(earlier, rank) } by {
    prove tops.has(top_holding(earlier, rank))
  }
}

pub proof fn members_are_linked(earlier: Graph, groups: Groups, group: Int, low: Int, high: Int) {
  require is_swept(earlier), groups.are_of(earlier), groups.has(group, low), groups.has(group, high)
  claim if low < high { joins(earlier, high, low) }
}

// No group is part of another.
pub spec fn member_outside(earlier: Graph, groups: Groups, group: Int, other: Int) -> Int {
  opaque

  require is_swept(earlier), groups.are_of(earlier)
  require 0 <= group < groups.count, 0 <= other < groups.count, group != other
  claim 0 <= result < earlier.node_count
    and groups.has(group, result)
    and not groups.has(other, result)

  top = groups.top(group)
  proof group_is_row_of_top(earlier, groups, group, top)
  proof group_is_row_of_top(earlier, groups, other, top)
  if not groups.has(other, top) { return top }

  proof tops_differ(earlier, groups, group, other)
  rank = rank_outside_row(earlier, top, groups.top(other))
  proof group_is_row_of_top(earlier, groups, group, rank)
  proof group_is_row_of_top(earlier, groups, other, rank)
  rank
}

proof fn group_is_row_of_top(earlier: Graph, groups: Groups, group: Int, rank: Int) {
  require groups.are_of(earlier), 0 <= group < groups.count

  spec top = groups.top(group)
  claim 0 <= top < earlier.node_count, is_top(earlier, top)
  claim if 0 <= rank < earlier.node_count {
    groups.has(group, rank) == (rank == top or joins(earlier, top, rank))
  }

  proof unfold groups.are_of(earlier)
}

proof fn tops_differ(earlier: Graph, groups: Groups, a: Int, b: Int) {
  require groups.are_of(earlier), 0 <= a < groups.count, 0 <= b < groups.count, a != b
  claim groups.top(a) != groups.top(b)

  proof unfold groups.are_of(earlier)
}

spec fn rank_outside_row(earlier: Graph, top: Int, later: Int) -> Int {
  opaque

  require leads_back(earlier), is_top(earlier, top), joins(earlier, later, top)
  claim 0 <= result < top
    and top < later
    and joins(earlier, top, result)
    and not joins(earlier, later, result)

  prove 0 <= top < later and not holds_row(earlier, later, top)

  range_list(0, top)
      .find_where(rank => joins(earlier, top, rank) and not joins(earlier, later, rank))
    else 0
}
