// Finds the groups of mutually linked nodes that no other node could join (the maximal cliques).

part proofs/groups

import graph { Graph }
import ../rules { max_size }
import ./columns { Columns, has_sorted_rows }
import ./shapes { add_row, is_finished, is_rising, is_swept, joins, leads_back }
import ./sweep { parent }

// Groups are numbered in the order that the sweep completed them.
pub type Groups {
  pub readonly count: Size,
  pub readonly members: Graph,
  pub readonly of_rank: Columns,
}
  claim @count == @members.node_count and has_sorted_rows(@members, @of_rank.size)
  claim @of_rank.are_of(@members) and @of_rank.size <= max_size

// `earlier` has to come from a sweep that found no loop.
internal fn Groups.new(earlier: Graph) -> Groups {
  proved require is_swept(earlier)
  claim never panics
  claim result.are_of(earlier)

  completes_group = find_tops(earlier)
  var members = Graph.new(), row = List<u32>()
  spec var tops = List<Int>()
  for rank in 0..earlier.node_count {
    invariant is_finished(members), members.node_count == tops.size, tops.size <= rank
    invariant every j in 0..tops.size {
      0 <= tops[j] < rank and completes_group[tops[j]] and every i in 0..j { tops[i] < tops[j] }
    }

    invariant every top in 0..rank {
      if completes_group[top] { tops.has(top) }
    }

    invariant every group, top in tops {
      members.successors(group) == earlier.successors(top) + [u32(top)]
    }

    if not completes_group[rank] { continue }
    row.clear()
    row.extend(earlier.successors(rank))
    row.push(u32(rank))
    add_row(edit members, row)
    spec tops = tops + [rank]
  }

  groups = Groups {
    count: members.node_count,
    of_rank: Columns.new(members, earlier.node_count),
    members,
  }

  proof tops_make_groups(earlier, groups, tops)
  groups
}

// A node and its earlier neighbors are all linked. They're a whole group unless some later node has
// just those as its own earlier neighbors.
fn find_tops(earlier: Graph) -> List<Bool> {
  proved require is_swept(earlier)
  claim never panics
  claim result.size == earlier.node_count
  claim every top, flag in result {
    flag == every rank in 0..earlier.node_count { not extends(earlier, rank, top) }
  }

  var completes_group = List.filled(earlier.node_count, true)
  for rank in 0..earlier.node_count {
    latest = parent(earlier, rank) else continue
    if earlier.successors(rank).size > earlier.successors(latest).size {
      completes_group[latest] = false
    }
  }

  completes_group
}

pub spec fn Groups.has(self, group: Int, rank: Int) -> Bool { joins(@members, group, rank) }

// The rank that completed a group.
pub spec fn Groups.top(self, group: Int) -> Int {
  if 0 <= group < @count { Int(@members.successors(group).last() else 0) } else { 0 }
}

// Whether these are all the groups, in order.
pub spec fn Groups.are_of(self, earlier: Graph) -> Bool {
  opaque
  @of_rank.size == earlier.node_count
    and (every group in 0..@count {
      0 <= @top(group) < earlier.node_count and is_top(earlier, @top(group))
    })
    and (every b in 0..@count {
      every a in 0..b { @top(a) < @top(b) }
    })
    and (every group in 0..@count {
      every rank in 0..earlier.node_count {
        @has(group, rank) == (rank == @top(group) or joins(earlier, @top(group), rank))
      }
    })
    and every rank in 0..earlier.node_count { @hold_row_of(earlier, rank) }
}

spec fn Groups.hold_row_of(self, earlier: Graph, rank: Int) -> Bool {
  any group in 0..@count { holds_row(earlier, @top(group), rank) }
}

// A group that has this rank and all its earlier neighbors.
pub spec fn Groups.holding(self, earlier: Graph, rank: Int) -> Int {
  require @are_of(earlier), 0 <= rank < earlier.node_count
  claim @has(result, rank) and every other in 0..rank {
    if joins(earlier, rank, other) { @has(result, other) }
  }

  prove @hold_row_of(earlier, rank)

  range_list(0, @count).find_where(group => holds_row(earlier, @top(group), rank)) else 0
}

// No later rank is linked to this one and to all its earlier neighbors.
pub spec fn is_top(earlier: Graph, rank: Int) -> Bool {
  every later in rank + 1..earlier.node_count { not holds_row(earlier, later, rank) }
}

// Whether `holder` is this rank, or else lists it and all that it lists.
pub spec fn holds_row(earlier: Graph, holder: Int, rank: Int) -> Bool {
  holder == rank
    or (joins(earlier, holder, rank) and every other in 0..rank {
      if joins(earlier, rank, other) { joins(earlier, holder, other) }
    })
}
