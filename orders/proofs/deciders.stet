// Shows that, however the points are placed, two of them are in the order of their deciding blocks.

part of blocks

// Each point has its own place, and none lands among those of an interval that it isn't in.
pub spec fn keeps_runs(intervals: [Interval], places: [Int]) -> Bool {
  opaque
  places.all_distinct(place => place) and every each in intervals { stays_whole(each, places) }
}

pub spec fn stays_whole(each: Interval, places: [Int]) -> Bool {
  0 <= each.first and each.last < places.size and every point in each.first..=each.last {
    every other in 0..places.size {
      each.first <= other <= each.last
        or (places[point] < places[other]) == (places[each.first] < places[other])
    }
  }
}

proof fn places_differ(intervals: [Interval], places: [Int]) {
  require keeps_runs(intervals, places)
  claim places.all_distinct(place => place)
}

// The smallest block that has both points.
pub spec fn Blocks.meeting(self, a: Int, b: Int) -> Int {
  require @are_two_points(a, b)

  @all[@side_of(a, b)].parent
}

pub proof fn wider_points_meet_there_too(blocks: Blocks, first: Int, a: Int, b: Int, last: Int) {
  require blocks.are_two_points(a, b), blocks.are_two_points(first, last), first <= a < b, b <= last
  require blocks.all[blocks.meeting(a, b)].has(first), blocks.all[blocks.meeting(a, b)].has(last)
  claim blocks.meeting(first, last) == blocks.meeting(a, b)
}

// An interval that crosses the stretch between two points widens it without changing its direction.
// In a rigid block, that goes on until the stretch is the whole block.
proof fn rigid_runs_one_way(blocks: Blocks, places: [Int], a: Int, b: Int) {
  require keeps_runs(blocks.intervals, places), places.size == blocks.of_point.size
  require blocks.are_two_points(a, b), a < b, blocks.all[blocks.meeting(a, b)].is_rigid
  decreases places.size - (b - a)

  spec around = blocks.all[blocks.meeting(a, b)]
  claim (places[a] < places[b]) == (places[around.first] < places[around.last])

  if blocks.intervals.find_where(each => crosses(each, a, b)) is some(at) {
    crossing = blocks.intervals[at]
    first = min(a, crossing.first)
    last = max(b, crossing.last)

    wider_points_meet_there_too(blocks, first, a, b, last)
    rigid_runs_one_way(blocks, places, first, last)
  } else {
    only_the_whole_turns(blocks.intervals, around, blocks.all[blocks.side_of(a, b)], a, b)
  }
}

proof fn only_the_whole_turns(intervals: [Interval], around: Block, child: Block, a: Int, b: Int) {
  require around.is_rigid,
    is_block(intervals, around),
    is_block(intervals, child),
    is_child(intervals, around, child)
  require around.holds(child),
    child.has(a),
    child.last < b <= around.last,
    can_turn(intervals, a, b)
  claim a == around.first, b == around.last

  // Two stretches that could turn, and that cross and cover the block, would leave a cut in it.
  prove a == around.first or is_cut(intervals, around.first, around.last, child.last + 1)
}

// Each gap in the child has an interval across it that stays inside the child.
proof fn child_moves_as_one(blocks: Blocks, places: [Int], at: Int, point: Int, other: Int) {
  require keeps_runs(blocks.intervals, places), places.size == blocks.of_point.size
  require is_side(blocks.all, point, other, at), not blocks.all[blocks.all[at].parent].is_rigid
  decreases point
  claim (places[point] < places[other]) == (places[blocks.all[at].first] < places[other])

  child = blocks.all[at]
  around = blocks.all[child.parent]
  if point == child.first { return }
  prove not is_cut(blocks.intervals, around.first, around.last, point)
  child_moves_as_one(blocks, places, at, point - 1, other)
}

pub proof fn deciders_decide(blocks: Blocks, places: [Int], a: Int, b: Int) {
  require keeps_runs(blocks.intervals, places),
    places.size == blocks.of_point.size,
    blocks.are_two_points(a, b)

  spec for_a = blocks.all[blocks.decider(a, b)].first
  spec for_b = blocks.all[blocks.decider(b, a)].first
  claim (places[a] < places[b]) == (places[for_a] < places[for_b])

  places_differ(blocks.intervals, places)
  sides_are_siblings(blocks, a, b)
  around = blocks.all[blocks.meeting(a, b)]
  if around.is_rigid {
    front = blocks.side_of(around.first, around.last)
    back = blocks.side_of(around.last, around.first)
    wider_points_meet_there_too(blocks, around.first, min(a, b), max(a, b), around.last)
    sides_are_siblings(blocks, around.first, around.last)
    side_is_unique(blocks, blocks.all[front].first, blocks.all[back].first, front)
    rigid_runs_one_way(blocks, places, blocks.all[front].first, blocks.all[back].first)
    rigid_runs_one_way(blocks, places, min(a, b), max(a, b))
  } else {
    // Each point in turn slides to the start of its child.
    child_moves_as_one(blocks, places, blocks.side_of(a, b), a, b)
    child_moves_as_one(blocks, places, blocks.side_of(b, a), b, for_a)
  }
}

// All the points of an interval have the same deciding blocks against a point outside it.
pub proof fn interval_shares_deciders(blocks: Blocks, each: Interval, point: Int, other: Int) {
  require blocks.intervals.has(each), each.first <= point <= each.last
  require 0 <= other < blocks.of_point.size, not (each.first <= other <= each.last)
  claim blocks.decider(point, other) == blocks.decider(each.first, other)
  claim blocks.decider(other, point) == blocks.decider(other, each.first)

  near = blocks.side_of(each.first, other)
  far = blocks.side_of(other, each.first)
  sides_are_siblings(blocks, each.first, other)
  sides_are_siblings(blocks, point, other)
  block_fits(blocks.intervals, blocks.all, near)
  block_fits(blocks.intervals, blocks.all, far)
  side_is_unique(blocks, other, point, far)
}

pub proof fn deciders_differ(blocks: Blocks, a: Int, b: Int) {
  require blocks.are_two_points(a, b)
  claim blocks.decider(a, b) != blocks.decider(b, a)

  sides_are_siblings(blocks, a, b)
}

// Whether this is the child that `Blocks.anchors` has to pick from among its siblings.
spec fn is_anchor(all: [Block], point: Int, at: Int) -> Bool {
  if not (0 < at < all.size and 0 <= all[at].parent < all.size) { return false }
  around = all[all[at].parent]
  all[at].has(if around.is_rigid { around.first } else { point })
}

pub spec fn are_anchors(all: [Block], point: Int, anchors: [Int]) -> Bool {
  anchors.size == all.size
    and (every at, anchor in anchors {
      0 <= anchor < all.size and if is_anchor(all, point, at) { anchor == at }
    })
    and every a in 0..all.size {
      every b in 0..all.size {
        if all[a].parent == all[b].parent { anchors[a] == anchors[b] }
      }
    }
}

pub proof fn deciders_share_anchor(blocks: Blocks, point: Int, anchors: [Int], a: Int, b: Int) {
  require are_anchors(blocks.all, point, anchors), blocks.are_two_points(a, b)

  spec for_a = blocks.decider(a, b)
  spec for_b = blocks.decider(b, a)
  claim anchors[for_a] == anchors[for_b]
  claim if a == point { anchors[for_a] == for_a or anchors[for_a] == for_b }

  sides_are_siblings(blocks, a, b)
  around = blocks.all[blocks.meeting(a, b)]
  if around.is_rigid {
    wider_points_meet_there_too(blocks, around.first, min(a, b), max(a, b), around.last)
    sides_are_siblings(blocks, around.first, around.last)
  }
}
