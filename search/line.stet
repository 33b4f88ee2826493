// Lines up the groups of mutually linked nodes (the maximal cliques) so that each node's groups are
// consecutive. The method is that of Habib, McConnell, Paul and Viennot (2000).

part proofs/order, proofs/runs

import graph { Graph }
import ../rules { Interval, has_no_spare_points, one_begins_at, one_ends_at, overlap }
import ./ends { crosses, lines_up, reach, skips, stands_apart, with_last_at_end }
import ./spans { Layout, Span, all_of, fits, is_link, lays_out, shows_fit }
import ./groups { Groups, holds_row, is_top, member_outside, members_are_linked }
import ./partition { Partition, Side }
import ./pivots { Pivots, is_spread }
import ./shapes { is_swept, joins }

// Returns each rank's interval, which runs from the place of its first group to that of its last,
// or none if the groups can't be lined up. `earlier` has to come from a sweep that found no loop.
internal fn line_up(earlier: Graph) -> List<Interval>? {
  proved require is_swept(earlier)
  claim never panics
  claim terminates
  claim (result is not none) == fits(earlier, all_of(earlier))
  claim if result is some(intervals) { is_line(earlier, intervals) }
  claim if result is some(intervals) { has_no_spare_points(intervals) }

  groups = Groups.new(earlier)
  order = order_of(groups, proof_only(earlier))

  var intervals = List<Interval>()
  for rank in 0..earlier.node_count {
    invariant intervals.size == rank
      and every each, span in intervals { is_run(groups, order, each, span) }

    own = groups.of_rank.of(rank)
    prove groups.has(groups.holding(earlier, rank), rank)
    span = span_of(order, own)
    proof sizes_show_run(groups, order, rank, span)
    proof settled_order_has_runs(groups, order, rank, span)
    if span.last - span.first + 1 != own.size { return none }
    intervals.push(span)
  }

  proof runs_make_line(earlier, groups, order, intervals)
  proof runs_leave_no_spare_points(earlier, groups, order, intervals)
  proof shows_fit(
    earlier,
    all_of(earlier),
    intervals.map(each => Span { first: each.first, last: each.last }),
  )
  intervals
}

// Puts the groups in an order that keeps each node's together, if any order does.
fn order_of(groups: Groups, earlier: ProofOnly<Graph>) -> Partition {
  proved require is_swept(earlier), groups.are_of(earlier)
  claim never panics
  claim terminates
  claim result.items.size == groups.count, are_alone(result.starts(), 0)
  claim if fits(earlier, all_of(earlier)) { can_line_up(groups, result.starts()) }

  var order = Partition.new(groups.count), pivots = Pivots.new(groups.of_rank.size)
  proof fit_gives_order(earlier, groups, order.starts())
  for group in reverse 0..groups.count {
    invariant are_alone(order.starts(), group),
      pivots.waiting.is_empty(),
      are_waiting_or_handled(groups, order.starts(), pivots)

    // No move has ruled out the last order that would do.
    invariant if fits(earlier, all_of(earlier)) { can_line_up(groups, order.starts()) }

    // Nothing more is forced. Every later group is alone by now, so the sweep completed this one
    // last of those in its part, and such a group can always go at the part's end.
    spec before = order.starts()
    move(groups, [u32(group)], group, :back, edit order, edit pivots)
    proof choice_is_free(earlier, groups, group, before, order.starts())
    proof moves_keep_handled(groups, before, order.starts())

    make_forced_moves(groups, edit order, edit pivots)
  }

  order
}

// A node with groups in several parts forces its outermost ones to move toward the others.
fn make_forced_moves(groups: Groups, edit order: Partition, edit pivots: Pivots) {
  proved require order.has_no_picks(), pivots.are_of(groups, order.starts())
  proved require are_waiting_or_handled(groups, order.starts(), pivots)
  claim never panics
  claim terminates
  claim order.has_no_picks(), pivots.are_of(groups, order.starts())
  claim pivots.waiting.is_empty(), are_waiting_or_handled(groups, order.starts(), pivots)
  claim refines((old order).starts(), order.starts())
  claim if can_line_up(groups, (old order).starts()) { can_line_up(groups, order.starts()) }

  while pivots.next() is some(rank) {
    invariant order.has_no_picks(), pivots.are_of(groups, order.starts())
    invariant are_waiting_or_handled(groups, order.starts(), pivots),
      refines((old order).starts(), order.starts())
    invariant if can_line_up(groups, (old order).starts()) { can_line_up(groups, order.starts()) }
    decreases pivots.work_left()

    spec before = order.starts()
    gather(groups, rank, edit order, edit pivots)
    proof moves_keep_handled(groups, before, order.starts())
  }
}

// Moves a node's groups in its first part to the back, and those in its last part to the front.
fn gather(groups: Groups, rank: Int, edit order: Partition, edit pivots: Pivots) {
  proved require order.has_no_picks(), pivots.are_of(groups, order.starts())
  proved require 0 <= rank < groups.of_rank.size, is_spread(groups, order.starts(), rank)
  claim never panics
  claim terminates
  claim order.has_no_picks(), pivots.are_of(groups, order.starts()), pivots.follow(old pivots)
  claim is_handled(groups, order.starts(), rank), refines((old order).starts(), order.starts())
  claim if can_line_up(groups, (old order).starts()) { can_line_up(groups, order.starts()) }

  own = groups.of_rank.of(rank)
  span = span_of(order, own)
  first = order.items[span.first]
  last = order.items[span.last]
  proof ends_are_outermost(groups, order, rank, span)

  spec before = order.starts()
  move(groups, own, first, :back, edit order, edit pivots)
  spec between = order.starts()
  move(groups, own, last, :front, edit order, edit pivots)
  proof two_moves_handle(groups, rank, first, last, before, between, order.starts())
}

// Cuts the part that `anchor` is in, so that its chosen groups are on one side of the rest.
inline fn move(
  groups: Groups,
  chosen: [u32],
  anchor: Int,
  side: Side,
  edit order: Partition,
  edit pivots: Pivots,
) {
  proved require order.has_no_picks(), pivots.are_of(groups, order.starts())
  proved require 0 <= anchor < groups.count, every group in chosen { group < groups.count }
  claim never panics
  claim terminates
  claim order.has_no_picks(), pivots.are_of(groups, order.starts()), pivots.follow(old pivots)
  claim is_move((old order).starts(), order.starts(), chosen, anchor, side)

  spec before = order
  part = order.part(anchor)
  if order.parts[part].end - order.parts[part].start == 1 { return }
  for done, group in chosen {
    invariant order.items.size == groups.count
    invariant every each in 0..groups.count {
      order.part(each) == before.part(each)
        and order.part_of(each).start == before.part_of(each).start
        and order.part_of(each).end == before.part_of(each).end
        and order.is_picked(each, side)
          == (before.part(each) == part and chosen[..done].has(u32(each)))
    }

    if order.part(group) == part { order.pick(group, side) }
  }

  known = order.parts.size
  spec picked = order
  order.split(side)
  spec starts = order.starts()
  prove is_move(before.starts(), starts, chosen, anchor, side)
  prove every a in 0..groups.count {
    every b in 0..groups.count {
      if before.starts()[a] == before.starts()[b] and starts[a] != starts[b] {
        order.part(a) >= known or order.part(b) >= known
      }
    }
  }

  for number in known..order.parts.size {
    invariant pivots.follow(old pivots)
    invariant every rank, flag in pivots.was_added {
      if flag { is_spread(groups, starts, rank) }
    }

    invariant every rank, flag in pivots.was_added {
      flag or every a in 0..groups.count {
        every b in 0..groups.count {
          if groups.has(a, rank) and groups.has(b, rank) and known <= order.part(a) < number {
            starts[a] == starts[b]
          }
        }
      }
    }

    half = order.parts[number]
    items = order.items[half.start..half.end]
    prove every each in 0..groups.count { items.has(u32(each)) == (order.part(each) == number) }
    pivots.add_split_nodes(groups, items)
  }
}

// The first and last places of some groups.
fn span_of(order: Partition, groups: [u32]) -> Interval {
  proved require groups.size > 0, every group in groups { group < order.items.size }
  claim never panics
  claim 0 <= result.first <= result.last and result.last < order.items.size
  claim groups.has(order.items[result.first]) and groups.has(order.items[result.last])
  claim every group in groups { result.first <= order.place(group) <= result.last }

  var first = order.place(groups[0]), last = first
  for group in groups[1..] {
    first = min(first, order.place(group))
    last = max(last, order.place(group))
  }

  Interval { first, last }
}

// Each rank has an interval, and two overlap exactly when they're linked.
pub spec fn is_line(earlier: Graph, intervals: [Interval]) -> Bool {
  intervals.size == earlier.node_count and every rank, interval in intervals {
    interval.first <= interval.last and every other in 0..rank {
      overlap(intervals[other], interval) == joins(earlier, rank, other)
    }
  }
}

// The chosen groups of the anchor's part are now on one side of its others, and that's all that has
// changed.
spec fn is_move(before: [Int], after: [Int], chosen: [u32], anchor: Int, side: Side) -> Bool {
  after.size == before.size and 0 <= anchor < before.size and every a in 0..before.size {
    every b in 0..before.size {
      (after[a] < after[b])
        == (before[a] < before[b]
          or (before[a] == before[anchor]
            and before[b] == before[anchor]
            and chosen.has(u32.wrap(a)) == (side is :front)
            and chosen.has(u32.wrap(b)) == (side is :back)))
    }
  }
}
