// Finds, in one arrangement, all the freedom that the pairs leave. The line is a block, and each
// block of several points is made of smaller ones, its children. Those of a rigid block can only
// run forward or backward, and those of any other can go in any order. Every arrangement comes from
// one such choice for each block. The usual name is a PQ-tree (Booth and Lueker, 1976).

part proofs/blocks, proofs/deciders

import ../rules { Interval, max_size }
import ./gaps { Gaps, can_turn, crosses, is_cut, lie_within }

// `skip` is a block around this one, by which a climb can pass many parents at once.
pub data Block { first: Int, last: Int, is_rigid: Bool, parent: Int, skip: Int, depth: Int }

// Block 0 is the whole line, and is its own parent. Each block is followed by those inside it, from
// left to right. `of_point` has the number of the block that's just that point.
pub type Blocks {
  pub readonly all: List<Block>,
  pub readonly of_point: List<Int>,
  pub readonly intervals: ProofOnly<List<Interval>>,
}
  claim lie_within(@intervals, @of_point.size), @of_point.size <= max_size
  claim is_tree(@all, @of_point.size),
    are_nested(@all),
    are_blocks_of(@intervals, @all),
    are_points(@all, @of_point)

internal fn Blocks.new(intervals: [Interval]) -> Blocks {
  proved require lie_within(intervals, max_size)
  claim never panics
  claim terminates
  claim result.intervals == intervals
  claim result.of_point.size == 1 or any each in intervals { each.last == result.of_point.size - 1 }

  last = intervals.map(interval => interval.last).max() else 0
  gaps = Gaps.new(intervals, last + 1)
  is_rigid = gaps.next_cut(0, last, 0) == last
  var all: List<Block> = [Block { first: 0, last, is_rigid, parent: 0, skip: 0, depth: 0 }]
  var of_point = List<Int>()
  for point in 0..last + 1 {
    invariant is_tree(all, last + 1), are_nested(all), are_blocks_of(intervals, all)
    invariant of_point.size == point, are_points(all, of_point)
    invariant if point == 0 { all.size == 1 } else { of_point[point - 1] == all.size - 1 }

    var around = lowest_around(all, point, proof_only(intervals))
    while all[around].first < all[around].last {
      invariant is_tree(all, last + 1), are_nested(all), are_blocks_of(intervals, all)
      invariant are_points(all, of_point), awaits_child(intervals, all, around, point)
      decreases all[around].last - all[around].first

      child = child_from(gaps, all, around, point)
      proof child_keeps_shape(intervals, all, child)
      all.push(child)
      around = all.size - 1
    }

    of_point.push(around)
  }

  Blocks { all, of_point, intervals: proof_only(intervals) }
}

// The smallest block so far that has the next point.
fn lowest_around(all: [Block], point: Int, intervals: ProofOnly<List<Interval>>) -> Int {
  proved require all.size > 0, is_tree(all, all[0].last + 1), 0 <= point <= all[0].last
  proved require are_nested(all), are_blocks_of(intervals, all)
  proved require if point == 0 { all.size == 1 } else { all[all.size - 1].last == point - 1 }
  claim never panics
  claim terminates
  claim awaits_child(intervals, all, result, point)

  var around = all.size - 1
  while all[around].last < point {
    invariant 0 <= around < all.size, all[around].first <= point <= all[around].last + 1
    decreases around

    around = all[around].parent
  }

  around
}

// The child of a block that begins at `first`.
fn child_from(gaps: Gaps, all: [Block], parent: Int, first: Int) -> Block {
  proved require is_tree(all, gaps.point_count()), are_blocks_of(gaps.intervals, all)
  proved require awaits_child(gaps.intervals, all, parent, first),
    all[parent].first < all[parent].last
  claim never panics
  claim result.first == first, result.parent == parent, hangs_from(all, all.size, result)
  claim result.last - result.first < all[parent].last - all[parent].first
  claim is_block(gaps.intervals, result), is_child(gaps.intervals, all[parent], result)

  around = all[parent]
  last = if around.is_rigid {
    gaps.longest_turn(first, if first == around.first { around.last - 1 } else { around.last })
  } else {
    gaps.next_cut(around.first, around.last, first)
  }

  is_rigid = gaps.next_cut(first, last, first) == last

  // Two skips of the same length join into one, so a climb takes logarithmic time (Myers, 1983).
  above = all[around.skip]
  can_join = around.depth - above.depth == above.depth - all[above.skip].depth
  skip = if can_join { above.skip } else { parent }
  Block { first, last, is_rigid, parent, skip, depth: around.depth + 1 }
}

pub fn Block.has(self, point: Int) -> Bool { @first <= point <= @last }

// Two children of one block, such that the point `from` comes before the point `to` exactly when
// the first child comes before the second. In a rigid block they're always its two outermost ones,
// so that all orders which settle its direction speak of the same two.
internal fn Blocks.deciding(self, from: Int, to: Int) -> (Int, Int) {
  proved require @are_two_points(from, to)
  claim never panics
  claim terminates
  claim result.0 == @decider(from, to), result.1 == @decider(to, from)

  proof sides_are_siblings(self, from, to)

  side = @side(from, to)
  around = @all[@all[side].parent]
  if not around.is_rigid { return (side, @side(to, from)) }

  front = @side(around.first, around.last)
  back = @side(around.last, around.first)
  if from < to { (front, back) } else { (back, front) }
}

// Picks one child of each block as the anchor of all its children. In a rigid block that's the
// first child, and in any other it's the child that has `point`. So whichever point `point` is
// compared with, one of the two deciding blocks is the other's anchor.
//
// The result has each block's anchor, which is itself or a sibling. If no sibling qualifies, none
// of them decides anything about `point`, and block 0 stands in.
internal fn Blocks.anchors(self, point: Int) -> List<Int> {
  claim never panics
  claim are_anchors(@all, point, result)

  var of_parent = List.filled(@all.size, 0)
  for at, block in @all {
    invariant of_parent.size == @all.size, every child in of_parent { 0 <= child < @all.size }
    invariant every each in 0..at {
      if is_anchor(@all, point, each) { of_parent[@all[each].parent] == each }
    }

    around = @all[block.parent]
    if at > 0 and block.has(if around.is_rigid { around.first } else { point }) {
      of_parent[block.parent] = at
    }
  }

  @all.map(block => of_parent[block.parent])
}

// The largest block that has `point` and not `other`.
internal fn Blocks.side(self, point: Int, other: Int) -> Int {
  proved require @are_two_points(point, other)
  claim never panics
  claim terminates
  claim result == @side_of(point, other)

  var at = @of_point[point]
  while not @all[@all[at].parent].has(other) {
    decreases at

    block = @all[at]
    at = if @all[block.skip].has(other) { block.parent } else { block.skip }
  }

  proof side_is_unique(self, point, other, at)
  at
}

pub spec fn Blocks.are_two_points(self, a: Int, b: Int) -> Bool {
  0 <= a < @of_point.size and 0 <= b < @of_point.size and a != b
}

pub spec fn Blocks.side_of(self, point: Int, other: Int) -> Int {
  opaque

  claim if @are_two_points(point, other) { is_side(@all, point, other, result) }

  if not @are_two_points(point, other) { return 0 }
  prove @all[@of_point[point]].has(point) and not @all[@of_point[point]].has(other)
  @all.find_where(block => block.has(point) and not block.has(other)) else 0
}

// The one of the two deciding blocks that stands for `point`.
pub spec fn Blocks.decider(self, point: Int, other: Int) -> Int {
  opaque

  claim if @are_two_points(point, other) { 0 < result < @all.size }

  if not @are_two_points(point, other) { return 0 }
  around = @all[@all[@side_of(point, other)].parent]
  if not around.is_rigid { return @side_of(point, other) }
  if point < other {
    @side_of(around.first, around.last)
  } else {
    @side_of(around.last, around.first)
  }
}
