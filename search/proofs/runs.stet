// Shows that if each node's groups are consecutive, their places make intervals that fit.

part of line

// A node's groups are just those whose places are in this span.
spec fn is_run(groups: Groups, order: Partition, rank: Int, span: Interval) -> Bool {
  order.items.size == groups.count
    and 0 <= span.first <= span.last
    and span.last < groups.count
    and every place, group in order.items {
      groups.has(group, rank) == (span.first <= place <= span.last)
    }
}

proof fn sizes_show_run(groups: Groups, order: Partition, rank: Int, span: Interval) {
  require order.items.size == groups.count,
    0 <= rank < groups.of_rank.size,
    0 <= span.first <= span.last,
    span.last < groups.count
  require every group in groups.of_rank.of(rank) { span.first <= order.place(group) <= span.last }
  claim is_run(groups, order, rank, span)
    == (span.last - span.first + 1 == groups.of_rank.of(rank).size)

  own = groups.of_rank.of(rank)
  between = order.items[span.first..=span.last]
  pigeonhole(own, group => group, between)
  if is_run(groups, order, rank, span) { pigeonhole(between, group => group, own) }
}

// Two nodes are linked exactly when they share a group.
proof fn runs_make_line(earlier: Graph, groups: Groups, order: Partition, intervals: [Interval]) {
  require is_swept(earlier), groups.are_of(earlier), intervals.size == earlier.node_count
  require every rank, span in intervals { is_run(groups, order, rank, span) }
  claim is_line(earlier, intervals)

  prove every rank in 0..intervals.size {
    every other in 0..rank {
      overlap(intervals[other], intervals[rank]) == joins(earlier, rank, other)
    }
  } by {
    if joins(earlier, rank, other) {
      place = order.place(groups.holding(earlier, rank))
      prove groups.has(order.items[place], rank) and groups.has(order.items[place], other)
    } else {
      members_are_linked(
        earlier,
        groups,
        order.items[max(intervals[other].first, intervals[rank].first)],
        other,
        rank,
      )
    }
  }
}

// Of two groups side by side, each has a member that the other lacks.
proof fn runs_leave_no_spare_points(
  earlier: Graph,
  groups: Groups,
  order: Partition,
  intervals: [Interval],
) {
  require is_swept(earlier), groups.are_of(earlier), intervals.size == earlier.node_count
  require every rank, span in intervals { is_run(groups, order, rank, span) }
  claim has_no_spare_points(intervals)

  proof unfold has_no_spare_points(intervals)

  if intervals.size == 0 { return }
  prove is_run(groups, order, 0, intervals[0])
  prove every point in 0..groups.count - 1 {
    one_ends_at(intervals, point) and one_begins_at(intervals, point + 1)
  } by {
    left: Int = order.items[point]
    right: Int = order.items[point + 1]
    prove intervals[member_outside(earlier, groups, left, right)].last == point
    prove intervals[member_outside(earlier, groups, right, left)].first == point + 1
  }
}
