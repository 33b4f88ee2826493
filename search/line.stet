// Lines up the groups of mutually linked nodes (the maximal cliques) so that each node's groups are
// consecutive. The method is that of Habib, McConnell, Paul and Viennot (2000).

import graph { Graph }
import ../rules { Interval }
import ./groups { Groups }
import ./partition { Partition, Side }
import ./shapes { is_swept }

// Returns each rank's interval, which runs from the place of its first group to that of its last,
// or none if the groups can't be lined up. `earlier` has to come from a sweep that found no loop.
pub fn line_up(earlier: Graph) -> List<Interval>? {
  proved require is_swept(earlier)

  groups = Groups.new(earlier)
  order = order_of(groups)

  var intervals = List<Interval>()
  for rank in 0..earlier.node_count {
    own = groups.of_rank.of(rank)
    span = span_of(order, own)
    if span.last - span.first + 1 != own.size { return none }
    intervals.push(span)
  }

  intervals
}

// Puts the groups in an order that keeps each node's together, if any order does.
fn order_of(groups: Groups) -> Partition {
  var order = Partition.new(groups.count), pivots = Pivots.new(groups.of_rank.size)
  for group in reverse 0..groups.count {
    // Nothing more is forced. Every later group is alone by now, so the sweep completed this one
    // last of those in its part, and such a group can always go at the part's end.
    order.pick(group, :back)
    order.split(:back, half => pivots.add_split_nodes(groups, half))

    // A node with groups in several parts forces its outermost ones to move toward the others.
    while pivots.waiting.pop() is some(rank) {
      own = groups.of_rank.of(rank)
      span = span_of(order, own)
      first_part = order.part(order.items[span.first])
      last_part = order.part(order.items[span.last])
      for (part, side) in [(first_part, Side.back), (last_part, Side.front)] {
        for each in own {
          if order.part(each) == part { order.pick(each, side) }
        }

        order.split(side, half => pivots.add_split_nodes(groups, half))
      }
    }
  }

  order
}

// The first and last places of some groups, of which there has to be at least one.
fn span_of(order: Partition, groups: [u32]) -> Interval {
  var first = order.place(groups[0]), last = first
  for group in groups[1..] {
    first = min(first, order.place(group))
    last = max(last, order.place(group))
  }

  Interval { first, last }
}

// The nodes whose groups have come to lie in more than one part. Each has to be handled just once,
// since its groups then fill whole parts.
type Pivots { waiting: List<u32>, was_added: List<Bool>, groups_in_half: List<u32> }

fn Pivots.new(size: Size) -> Pivots {
  Pivots {
    waiting: [],
    was_added: List.filled(size, false),
    groups_in_half: List.filled(size, u32(0)),
  }
}

// Adds the nodes that have a group in this half of a part that was just split, and one outside it.
fn Pivots.add_split_nodes(edit self, groups: Groups, half: [u32]) {
  for group in half {
    for rank in groups.members.successors(group) { @groups_in_half[rank] += 1 }
  }

  for group in half {
    for rank in groups.members.successors(group) {
      inside = replace(edit @groups_in_half[rank], 0)
      if not @was_added[rank] and 0 < inside < groups.of_rank.of(rank).size {
        @was_added[rank] = true
        @waiting.push(rank)
      }
    }
  }
}
