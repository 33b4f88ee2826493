// Shows that the group that a sweep completes last can go at the end of the line. Only proofs use
// this. It's stated for any set of groups that can be rearranged by itself, as a part's can.
//
// An order of groups is given by a key for each, and a set of groups by a flag for each.

import graph { Graph }
import ./groups { Groups, holds_row, is_top, members_are_linked }
import ./shapes { is_swept, joins, lead_below }

// The keys put a set's groups in an order where each node's are consecutive.
pub spec fn lines_up(groups: Groups, set: [Bool], keys: [Int]) -> Bool {
  opaque
  set.size == groups.count
    and keys.size == set.size
    and (every a in 0..set.size {
      every b in 0..set.size {
        if set[a] and set[b] and a != b { keys[a] != keys[b] }
      }
    })
    and every rank in 0..groups.of_rank.size {
      every b in 0..set.size { not skips(groups, set, keys, rank, b) }
    }
}

// Whether a node is missing from a group that lies between two of its own.
pub spec fn skips(groups: Groups, set: [Bool], keys: [Int], rank: Int, b: Int) -> Bool {
  set.size == keys.size
    and 0 <= b < set.size
    and set[b]
    and not groups.has(b, rank)
    and (any a in 0..set.size { set[a] and groups.has(a, rank) and keys[a] < keys[b] })
    and any c in 0..set.size { set[c] and groups.has(c, rank) and keys[b] < keys[c] }
}

// A node that has groups both in the set and outside it is in all of the set's.
pub spec fn stands_apart(groups: Groups, set: [Bool]) -> Bool {
  opaque
  set.size == groups.count and every rank in 0..groups.of_rank.size {
    every b in 0..set.size {
      if set[b] and crosses(groups, set, rank) { groups.has(b, rank) }
    }
  }
}

pub spec fn crosses(groups: Groups, set: [Bool], rank: Int) -> Bool {
  (any a in 0..set.size { set[a] and groups.has(a, rank) })
    and any c in 0..set.size { not set[c] and groups.has(c, rank) }
}

// Rearranges a set so that its last group comes at the end. If there are groups on both sides of
// that one, then on the side that the sweep entered second, they all belong to a smaller set that
// stands apart. That can be moved to the end, and rearranged in turn.
pub spec fn with_last_at_end(
  earlier: Graph,
  groups: Groups,
  set: [Bool],
  keys: [Int],
  last: Int,
  low: Int,
) -> [Int] {
  require is_swept(earlier),
    groups.are_of(earlier),
    lines_up(groups, set, keys),
    stands_apart(groups, set)
  require 0 <= last < set.size, set[last]
  require every group, flag in set { not flag or (group <= last and low <= groups.top(group)) }
  decreases earlier.node_count - low
  claim lines_up(groups, set, result)
  claim every group, flag in set { not flag or group == last or result[group] < result[last] }

  prove every group in 0..last { not is_within(groups, group, last) } by {
    none_is_within(earlier, groups, group, last)
  }

  (first_rank, first_group) = first_outside(groups, set, last) else return keys
  turned = if keys[first_group] < keys[last] { keys } else { mirrored(groups, set, keys) }
  prove lines_up(groups, set, turned) and turned[first_group] < turned[last]
  beyond = range_list(0, set.size).map(group => set[group] and turned[group] > turned[last])
  prove every group, flag in beyond { flag == (set[group] and turned[group] > turned[last]) }
  if every flag in beyond { not flag } { return turned }
  (entry, entry_group) = first_outside(groups, beyond, last) else never

  prove not skips(groups, set, turned, entry, last)
  prove first_rank < entry
  proof entry_is_tied(earlier, groups, set, turned, last, entry, entry_group)
  rest = range_list(0, set.size).map(group => set[group] and groups.top(group) >= entry)
  prove every group, flag in rest { flag == (set[group] and groups.top(group) >= entry) }
  prove entry <= groups.top(entry_group) and rest[last]
  prove every group in 0..set.size {
    every rank in 0..entry {
      if rest[group] { groups.has(group, rank) == groups.has(last, rank) }
    }
  } by {
    ties_last(earlier, entry, groups.top(group), groups.top(last), entry)
  }

  prove not rest[first_group] and low < entry
  prove every group, flag in beyond { not flag or rest[group] } by {
    prove not is_within(groups, group, last)
  }

  prove is_tail(groups, set, turned, last, rest, entry)
  proof tail_stands_apart(groups, set, turned, last, rest, entry)
  rest_keys = with_last_at_end(earlier, groups, rest, turned, last, entry)
  with_tail_at_end(groups, set, turned, last, rest, entry, rest_keys)
}

spec fn is_within(groups: Groups, group: Int, other: Int) -> Bool {
  every rank in 0..groups.of_rank.size {
    if groups.has(group, rank) { groups.has(other, rank) }
  }
}

proof fn none_is_within(earlier: Graph, groups: Groups, group: Int, later: Int) {
  require is_swept(earlier), groups.are_of(earlier), 0 <= group < later < groups.count
  claim not is_within(groups, group, later)

  prove not holds_row(earlier, groups.top(later), groups.top(group))
}

// The lowest rank that's in one of the set's groups but not in `last`, along with such a group.
spec fn first_outside(groups: Groups, set: [Bool], last: Int) -> (Int, Int)? {
  claim if result is some((rank, group)) {
    0 <= group < set.size
      and set[group]
      and 0 <= rank < groups.of_rank.size
      and groups.has(group, rank)
      and not groups.has(last, rank)
  }

  claim every rank in 0..(if result is some(found) { found.0 } else { groups.of_rank.size }) {
    every group in 0..set.size {
      if set[group] and groups.has(group, rank) { groups.has(last, rank) }
    }
  }

  claim result is not none
    or every group, flag in set { not flag or is_within(groups, group, last) }

  for rank in 0..groups.of_rank.size {
    invariant every lower in 0..rank {
      every group in 0..set.size {
        if set[group] and groups.has(group, lower) { groups.has(last, lower) }
      }
    }

    if groups.has(last, rank) { continue }
    if range_list(0, set.size).find_where(group => set[group] and groups.has(group, rank))
        is some(group) {
      return (rank, group)
    }
  }

  none
}

spec fn mirrored(groups: Groups, set: [Bool], keys: [Int]) -> [Int] {
  require lines_up(groups, set, keys)
  claim lines_up(groups, set, result) and every group, key in result { key == -keys[group] }

  negated = keys.map(key => -key)
  prove every rank in 0..groups.of_rank.size {
    every b in 0..set.size {
      skips(groups, set, negated, rank, b) == skips(groups, set, keys, rank, b)
    }
  }

  negated
}

// The first rank that lies beyond `last` was reached only through nodes that `last` has.
proof fn entry_is_tied(
  earlier: Graph,
  groups: Groups,
  set: [Bool],
  keys: [Int],
  last: Int,
  entry: Int,
  home: Int,
) {
  require is_swept(earlier),
    groups.are_of(earlier),
    lines_up(groups, set, keys),
    stands_apart(groups, set)
  require 0 <= home < last < set.size, set[last], set[home], keys[home] > keys[last]
  require 0 <= entry < earlier.node_count, groups.has(home, entry), not groups.has(last, entry)
  require every rank in 0..entry {
    every group in 0..set.size {
      if set[group] and keys[group] > keys[last] and groups.has(group, rank) {
        groups.has(last, rank)
      }
    }
  }

  claim every rank in 0..entry {
    if joins(earlier, entry, rank) { joins(earlier, groups.top(last), rank) }
  }

  holder = groups.holding(earlier, entry)
  prove not crosses(groups, set, entry) and not skips(groups, set, keys, entry, last)
  prove set[holder] and keys[holder] > keys[last]
  prove entry <= groups.top(home) and groups.top(home) < groups.top(last)
}

// If a later rank has all of one's earlier neighbors, they were tied, and so were those between
// them.
proof fn ties_last(earlier: Graph, first: Int, middle: Int, last: Int, count: Int) {
  require is_swept(earlier), 0 <= count <= first, first <= middle <= last
  require every rank in 0..first {
    if joins(earlier, first, rank) { joins(earlier, last, rank) }
  }

  decreases count
  claim every rank in 0..count {
    joins(earlier, first, rank) == joins(earlier, middle, rank)
      and joins(earlier, middle, rank) == joins(earlier, last, rank)
  }

  if count == 0 { return }
  rank = count - 1
  ties_last(earlier, first, middle, last, rank)
}

// `tail` has `last` and all that lies beyond it. Its groups agree on the ranks below `entry`, and
// the set's other groups have no higher ones.
spec fn is_tail(
  groups: Groups,
  set: [Bool],
  keys: [Int],
  last: Int,
  tail: [Bool],
  entry: Int,
) -> Bool {
  tail.size == set.size
    and keys.size == set.size
    and 0 <= last < set.size
    and tail[last]
    and (every group, flag in tail {
      if flag { set[group] } else { not set[group] or keys[group] < keys[last] }
    })
    and every group in 0..set.size {
      every rank in 0..groups.of_rank.size {
        if tail[group] {
          rank >= entry or groups.has(group, rank) == groups.has(last, rank)
        } else {
          rank < entry or not (set[group] and groups.has(group, rank))
        }
      }
    }
}

proof fn tail_stands_apart(
  groups: Groups,
  set: [Bool],
  keys: [Int],
  last: Int,
  tail: [Bool],
  entry: Int,
) {
  require lines_up(groups, set, keys),
    stands_apart(groups, set),
    is_tail(groups, set, keys, last, tail, entry)
  claim lines_up(groups, tail, keys), stands_apart(groups, tail)
}

spec fn with_tail_at_end(
  groups: Groups,
  set: [Bool],
  keys: [Int],
  last: Int,
  tail: [Bool],
  entry: Int,
  tail_keys: [Int],
) -> [Int] {
  require lines_up(groups, set, keys),
    is_tail(groups, set, keys, last, tail, entry),
    lines_up(groups, tail, tail_keys)
  require every group, flag in tail {
    not flag or group == last or tail_keys[group] < tail_keys[last]
  }

  claim lines_up(groups, set, result)
  claim every group, flag in set { not flag or group == last or result[group] < result[last] }

  shift = keys[last] + reach(tail_keys)
  joined = range_list(0, set.size)
    .map(group => if tail[group] { tail_keys[group] + shift } else { keys[group] })
  prove every group, key in joined {
    if tail[group] {
      key == tail_keys[group] + shift and key >= keys[last]
    } else {
      key == keys[group]
    }
  }

  prove every rank in 0..groups.of_rank.size {
    every b in 0..set.size { not skips(groups, set, joined, rank, b) }
  } by {
    prove not skips(groups, set, keys, rank, b) and not skips(groups, tail, tail_keys, rank, b)
    cases tail[b], rank < entry
  }

  joined
}

// No number is further from 0 than this.
pub spec fn reach(numbers: [Int]) -> Int {
  claim result >= 0 and every number in numbers { -result <= number <= result }

  number = numbers.last() else return 0
  max(reach(numbers[..numbers.size - 1]), max(number, -number))
}
