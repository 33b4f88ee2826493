// Shows that the groups are lined up whenever they can be. Intervals that fit give a good order of
// the groups, and after each move some good order still agrees with all that has been settled.

part of line

spec data Keys { values: List<Int> }

// The keys line up all the groups, and keep the order of the parts.
spec fn suits(groups: Groups, starts: [Int], keys: [Int]) -> Bool {
  starts.size == groups.count
    and keys.size == groups.count
    and lines_up(groups, all_of(groups.members), keys)
    and every a in 0..starts.size {
      every b in 0..starts.size {
        if starts[a] < starts[b] { keys[a] < keys[b] }
      }
    }
}

spec fn can_line_up(groups: Groups, starts: [Int]) -> Bool {
  opaque
  any keys: Keys { suits(groups, starts, keys.values) }
}

proof fn shows_line_up(groups: Groups, starts: [Int], values: [Int]) {
  require suits(groups, starts, values)
  claim can_line_up(groups, starts)
}

proof fn has_between(groups: Groups, keys: [Int], rank: Int, a: Int, b: Int, c: Int) {
  require lines_up(groups, all_of(groups.members), keys), keys.size == groups.count
  require groups.has(a, rank), groups.has(c, rank), 0 <= b < groups.count
  claim if keys[a] <= keys[b] <= keys[c] { groups.has(b, rank) }

  unfold lines_up(groups, all_of(groups.members), keys)
}

// A group's key is the point where the last of its nodes begins.
proof fn fit_gives_order(earlier: Graph, groups: Groups, starts: [Int]) {
  require is_swept(earlier),
    groups.are_of(earlier),
    starts.size == groups.count,
    every start in starts { start == 0 }
  claim if fits(earlier, all_of(earlier)) { can_line_up(groups, starts) }

  unfold fits(earlier, all_of(earlier))
  prove every layout: Layout {
    if lays_out(earlier, all_of(earlier), layout.spans) { can_line_up(groups, starts) }
  } by {
    keys = range_list(0, groups.count).map(group => point_of(earlier, groups, layout.spans, group))
    prove every group in 0..groups.count {
      every rank in 0..earlier.node_count {
        groups.has(group, rank)
          == (layout.spans[rank].first <= keys[group] <= layout.spans[rank].last)
      }
    }

    prove every b in 0..groups.count {
      every a in 0..b { keys[a] != keys[b] }
    } by {
      prove groups.has(b, groups.top(b)) and not groups.has(a, groups.top(b))
    }

    unfold lines_up(groups, all_of(groups.members), keys)
    shows_line_up(groups, starts, keys)
  }
}

spec fn point_of(earlier: Graph, groups: Groups, spans: [Span], group: Int) -> Int {
  claim if is_swept(earlier)
      and groups.are_of(earlier)
      and lays_out(earlier, all_of(earlier), spans)
      and 0 <= group < groups.count {
    every rank, span in spans {
      groups.has(group, rank) == (span.first <= result <= span.last)
    }
  }

  if not (is_swept(earlier)
      and groups.are_of(earlier)
      and lays_out(earlier, all_of(earlier), spans)
      and 0 <= group < groups.count) {
    return 0
  }

  top = groups.top(group)
  prove 0 <= top < spans.size and groups.has(group, top) and is_top(earlier, top)
  var latest = top
  for rank in 0..spans.size {
    invariant 0 <= latest < spans.size and groups.has(group, latest)
    invariant every other in 0..rank {
      if groups.has(group, other) { spans[other].first <= spans[latest].first }
    }

    if groups.has(group, rank) and spans[rank].first > spans[latest].first { latest = rank }
  }

  point = spans[latest].first
  prove every rank, span in spans {
    if groups.has(group, rank) { point <= span.last }
  } by {
    members_are_linked(earlier, groups, group, min(rank, latest), max(rank, latest))
  }

  // Any other node at that point would be linked to the whole group.
  prove every rank, span in spans {
    if span.first <= point <= span.last { groups.has(group, rank) }
  } by {
    prove every other in 0..spans.size {
      if groups.has(group, other) { is_link(earlier, rank, other) }
    }

    prove rank > top and holds_row(earlier, rank, top)
  }

  point
}

// If a node has just some of a part's groups, it also has groups in parts on both sides of that
// one.
spec fn is_handled(groups: Groups, starts: [Int], rank: Int) -> Bool {
  opaque
  every a in 0..starts.size {
    every b in 0..starts.size {
      if starts[a] == starts[b] and groups.has(a, rank) and not groups.has(b, rank) {
        surrounds(groups, starts, rank, starts[a])
      }
    }
  }
}

spec fn are_waiting_or_handled(groups: Groups, starts: [Int], pivots: Pivots) -> Bool {
  every rank, flag in pivots.was_added {
    not flag or pivots.waiting.has(u32.wrap(rank)) or is_handled(groups, starts, rank)
  }
}

spec fn surrounds(groups: Groups, starts: [Int], rank: Int, start: Int) -> Bool {
  (any a in 0..starts.size { groups.has(a, rank) and starts[a] < start })
    and any c in 0..starts.size { groups.has(c, rank) and start < starts[c] }
}

spec fn refines(before: [Int], after: [Int]) -> Bool {
  after.size == before.size and every a in 0..before.size {
    every b in 0..before.size {
      if before[a] < before[b] { after[a] < after[b] }
    }
  }
}

// These groups are each a part by themselves.
spec fn are_alone(starts: [Int], from: Int) -> Bool {
  every a in max(from, 0)..starts.size {
    every b in 0..starts.size { a == b or starts[a] != starts[b] }
  }
}

proof fn moves_keep_handled(groups: Groups, before: [Int], after: [Int]) {
  require refines(before, after)
  claim every rank in 0..groups.of_rank.size {
    if is_handled(groups, before, rank) { is_handled(groups, after, rank) }
  }
}

// The groups at the ends of a node's span are in the first and last of its parts.
proof fn ends_are_outermost(groups: Groups, order: Partition, rank: Int, span: Interval) {
  require order.items.size == groups.count, 0 <= rank < groups.of_rank.size
  require 0 <= span.first <= span.last, span.last < groups.count
  require every group in groups.of_rank.of(rank) { span.first <= order.place(group) <= span.last }
  claim every group, start in order.starts() {
    if groups.has(group, rank) {
      order.starts()[order.items[span.first]] <= start <= order.starts()[order.items[span.last]]
    }
  }

  prove every group in 0..groups.count {
    if groups.has(group, rank) { span.first <= order.place(group) <= span.last }
  } by {
    prove if groups.has(group, rank) { groups.of_rank.of(rank).has(u32(group)) }
  }
}

proof fn two_moves_handle(
  groups: Groups,
  rank: Int,
  first: Int,
  last: Int,
  before: [Int],
  between: [Int],
  after: [Int],
) {
  require 0 <= rank < groups.of_rank.size,
    before.size == groups.count,
    is_spread(groups, before, rank)
  require is_move(before, between, groups.of_rank.of(rank), first, :back),
    is_move(between, after, groups.of_rank.of(rank), last, :front)
  require groups.has(first, rank), groups.has(last, rank)
  require every group, start in before {
    if groups.has(group, rank) { before[first] <= start <= before[last] }
  }

  claim is_handled(groups, after, rank), refines(before, after)
  claim if can_line_up(groups, before) { can_line_up(groups, after) }

  move_is_forced(groups, rank, first, last, :back, before, between)
  move_is_forced(groups, rank, last, first, :front, between, after)
}

// Any good order has a node's groups on the side of a part that faces its other groups.
proof fn move_is_forced(
  groups: Groups,
  rank: Int,
  anchor: Int,
  other: Int,
  side: Side,
  before: [Int],
  after: [Int],
) {
  require 0 <= rank < groups.of_rank.size, before.size == groups.count, groups.has(other, rank)
  require is_move(before, after, groups.of_rank.of(rank), anchor, side)
  require if side is :back {
    before[anchor] < before[other]
  } else {
    before[other] < before[anchor]
  }

  claim if can_line_up(groups, before) { can_line_up(groups, after) }

  prove every keys: Keys {
    if suits(groups, before, keys.values) { can_line_up(groups, after) }
  } by {
    prove every a in 0..groups.count {
      every b in 0..groups.count {
        if after[a] < after[b] { keys.values[a] < keys.values[b] }
      }
    } by {
      if side is :back {
        has_between(groups, keys.values, rank, b, a, other)
      } else {
        has_between(groups, keys.values, rank, other, b, a)
      }
    }
  }
}

proof fn choice_is_free(earlier: Graph, groups: Groups, last: Int, before: [Int], after: [Int]) {
  require is_swept(earlier),
    groups.are_of(earlier),
    before.size == groups.count,
    0 <= last < groups.count
  require is_move(before, after, [u32(last)], last, :back), are_alone(before, last + 1)
  require every rank in 0..groups.of_rank.size {
    if is_spread(groups, before, rank) { is_handled(groups, before, rank) }
  }

  claim if can_line_up(groups, before) { can_line_up(groups, after) }

  set = before.map(start => start == before[last])
  prove every keys: Keys {
    if suits(groups, before, keys.values) { can_line_up(groups, after) }
  } by {
    part_stands_apart(groups, before, keys.values, last, set)
    inside = with_last_at_end(earlier, groups, set, keys.values, last, 0)
    rearranged = with_part_rearranged(groups, before, keys.values, last, set, inside)
    shows_line_up(groups, after, rearranged)
  }
}

spec fn is_part(starts: [Int], member: Int, set: [Bool]) -> Bool {
  set.size == starts.size
    and 0 <= member < set.size
    and every group, flag in set { flag == (starts[group] == starts[member]) }
}

proof fn part_stands_apart(groups: Groups, starts: [Int], keys: [Int], member: Int, set: [Bool]) {
  require suits(groups, starts, keys), is_part(starts, member, set)
  require every rank in 0..groups.of_rank.size {
    if is_spread(groups, starts, rank) { is_handled(groups, starts, rank) }
  }

  claim stands_apart(groups, set), lines_up(groups, set, keys)

  prove every rank in 0..groups.of_rank.size {
    every b in 0..set.size {
      not skips(groups, set, keys, rank, b)
        and if set[b] and crosses(groups, set, rank) { groups.has(b, rank) }
    }
  } by {
    prove not skips(groups, all_of(groups.members), keys, rank, b)
    prove if set[b] and crosses(groups, set, rank) and not groups.has(b, rank) {
      surrounds(groups, starts, rank, starts[b])
    }
  }
}

// The other parts are pushed away on both sides, to make room for this one's new keys.
spec fn with_part_rearranged(
  groups: Groups,
  starts: [Int],
  keys: [Int],
  member: Int,
  set: [Bool],
  inside: [Int],
) -> [Int] {
  require suits(groups, starts, keys), is_part(starts, member, set), inside.size == set.size
  require stands_apart(groups, set), lines_up(groups, set, inside)
  claim suits(groups, starts, result)
    and every group, flag in set { not flag or result[group] == inside[group] }

  room = reach(keys) + reach(inside) + 1
  all = all_of(groups.members)
  joined = range_list(0, set.size).map(group => if set[group] {
    inside[group]
  } else if starts[group] < starts[member] {
    keys[group] - room
  } else {
    keys[group] + room
  })

  prove every group, flag in set { not flag or joined[group] == inside[group] }
  prove every a in 0..set.size {
    every b in 0..set.size {
      (set[a] and set[b]) or (joined[a] < joined[b]) == (keys[a] < keys[b])
    }
  }

  proof {
    unfold lines_up(groups, all, keys)
    unfold lines_up(groups, set, inside)
    unfold stands_apart(groups, set)
  }

  prove every rank in 0..groups.of_rank.size {
    every b in 0..set.size { not skips(groups, all, joined, rank, b) }
  } by {
    prove not skips(groups, all, keys, rank, b) and not skips(groups, set, inside, rank, b)
    cases set[b], crosses(groups, set, rank)
  }

  prove lines_up(groups, all, joined) by { unfold lines_up(groups, all, joined) }
  joined
}

// Once each group is alone, the only order that agrees with the parts is the row itself.
proof fn settled_order_has_runs(groups: Groups, order: Partition, rank: Int, span: Interval) {
  require order.items.size == groups.count, are_alone(order.starts(), 0)
  require 0 <= span.first <= span.last, span.last < groups.count
  require groups.has(order.items[span.first], rank), groups.has(order.items[span.last], rank)
  require 0 <= rank < groups.of_rank.size
  require every group in groups.of_rank.of(rank) { span.first <= order.place(group) <= span.last }
  claim if can_line_up(groups, order.starts()) { is_run(groups, order, rank, span) }

  // None of the node's groups is outside the span.
  prove every place, group in order.items {
    if groups.has(group, rank) { span.first <= place <= span.last }
  } by {
    prove if groups.has(group, rank) { groups.of_rank.of(rank).has(group) }
    prove order.place(group) == place
  }

  prove every keys: Keys {
    every place in span.first..=span.last {
      if suits(groups, order.starts(), keys.values) { groups.has(order.items[place], rank) }
    }
  } by {
    prove order.starts()[order.items[span.first]] <= order.starts()[order.items[place]]
    has_between(
      groups,
      keys.values,
      rank,
      order.items[span.first],
      order.items[place],
      order.items[span.last],
    )
  }
}
