// Finds, in one arrangement, all the freedom that the pairs leave. The line is a block, and each
// block of several points is made of smaller ones, its children. Those of a rigid block can only
// run forward or backward, and those of any other can go in any order. Every arrangement comes from
// one such choice for each block. The usual name is a PQ-tree (Booth and Lueker, 1976).

import ../rules { Interval }
import ./gaps { Gaps }

// `skip` is a block around this one, by which a climb can pass many parents at once.
pub data Block { first: Int, last: Int, is_rigid: Bool, parent: Int, skip: Int, depth: Int }

// Block 0 is the whole line, and is its own parent. Each block is followed by those inside it, from
// left to right. `of_point` has the number of the block that's just that point.
pub type Blocks { pub readonly all: List<Block>, pub readonly of_point: List<Int> }

internal fn Blocks.new(intervals: [Interval]) -> Blocks {
  last = intervals.map(interval => interval.last).max() else 0
  gaps = Gaps.new(intervals, last + 1)
  is_rigid = gaps.next_cut(0, last, 0) == last
  var all: List<Block> = [Block { first: 0, last, is_rigid, parent: 0, skip: 0, depth: 0 }]
  var of_point = List<Int>()
  for point in 0..last + 1 {
    var around = all.size - 1
    while all[around].last < point { around = all[around].parent }
    while all[around].first < all[around].last {
      all.push(child_from(gaps, all, around, point))
      around = all.size - 1
    }

    of_point.push(around)
  }

  Blocks { all, of_point }
}

// The child of a block that begins at `first`.
fn child_from(gaps: Gaps, all: [Block], parent: Int, first: Int) -> Block {
  around = all[parent]
  last = if around.is_rigid {
    gaps.longest_turn(first, if first == around.first { around.last - 1 } else { around.last })
  } else {
    gaps.next_cut(around.first, around.last, first)
  }

  is_rigid = gaps.next_cut(first, last, first) == last

  // Two skips of the same length join into one, so a climb takes logarithmic time (Myers, 1983).
  above = all[around.skip]
  can_join = around.depth - above.depth == above.depth - all[above.skip].depth
  skip = if can_join { above.skip } else { parent }
  Block { first, last, is_rigid, parent, skip, depth: around.depth + 1 }
}

pub fn Block.has(self, point: Int) -> Bool { @first <= point <= @last }

// Two children of one block, such that the point `from` comes before the point `to` exactly when
// the first child comes before the second. In a rigid block they're always its two outermost ones,
// so that all orders which settle its direction speak of the same two.
internal fn Blocks.deciding(self, from: Int, to: Int) -> (Int, Int) {
  side = @side(from, to)
  around = @all[@all[side].parent]
  if not around.is_rigid { return (side, @side(to, from)) }

  front = @side(around.first, around.last)
  back = @side(around.last, around.first)
  if from < to { (front, back) } else { (back, front) }
}

// The largest block that has `point` and not `other`.
internal fn Blocks.side(self, point: Int, other: Int) -> Int {
  var at = @of_point[point]
  while not @all[@all[at].parent].has(other) {
    block = @all[at]
    at = if @all[block.skip].has(other) { block.parent } else { block.skip }
  }

  at
}
