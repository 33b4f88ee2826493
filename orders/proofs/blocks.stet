// Describes the tree of blocks, and shows that two points part at just one place in it.

part of blocks

pub spec fn Block.holds(self, inner: Block) -> Bool {
  @first <= inner.first and inner.last <= @last
}

spec fn is_tree(all: [Block], point_count: Int) -> Bool {
  all.size > 0
    and all[0].first == 0
    and all[0].last == point_count - 1
    and every at, block in all { hangs_from(all, at, block) }
}

spec fn hangs_from(all: [Block], at: Int, block: Block) -> Bool {
  require 0 <= at <= all.size, all.size > 0

  block.first <= block.last
    and all[0].holds(block)
    and 0 <= block.depth <= at
    and 0 <= block.parent < max(at, 1)
    and all[block.parent].holds(block)
    and 0 <= block.skip < max(at, 1)
    and all[block.skip].holds(block)
}

// Each block that's listed before another is to its left, or is its parent or above that.
pub spec fn are_nested(all: [Block]) -> Bool {
  opaque
  every j in 0..all.size {
    every i in 0..j {
      all[i].last < all[j].first or (i <= all[j].parent and all[i].holds(all[j]))
    }
  }
}

spec fn are_points(all: [Block], of_point: [Int]) -> Bool {
  every point, at in of_point {
    0 <= at < all.size and all[at].first == point and all[at].last == point
  }
}

spec fn are_blocks_of(intervals: [Interval], all: [Block]) -> Bool {
  opaque
  every at, block in all {
    0 <= block.parent < all.size
      and is_block(intervals, block)
      and (at == 0 or is_child(intervals, all[block.parent], block))
  }
}

spec fn is_block(intervals: [Interval], block: Block) -> Bool {
  can_turn(intervals, block.first, block.last)
    and block.is_rigid == is_uncut(intervals, block, block)
}

// A rigid block's child is as long as it can be, and any other's runs from one cut to the next.
spec fn is_child(intervals: [Interval], around: Block, child: Block) -> Bool {
  if around.is_rigid {
    every last in child.last + 1..=around.last {
      if can_turn(intervals, child.first, last) {
        child.first == around.first and last == around.last
      }
    }
  } else {
    is_uncut(intervals, around, child)
      and is_cut(intervals, around.first, around.last, child.first)
      and is_cut(intervals, around.first, around.last, child.last + 1)
  }
}

spec fn is_uncut(intervals: [Interval], around: Block, inner: Block) -> Bool {
  every gap in inner.first + 1..=inner.last {
    not is_cut(intervals, around.first, around.last, gap)
  }
}

spec fn may_begin_child(intervals: [Interval], around: Block, point: Int) -> Bool {
  around.is_rigid or is_cut(intervals, around.first, around.last, point)
}

// This is the smallest block so far that has the point, and its next child may begin there.
spec fn awaits_child(intervals: [Interval], all: [Block], around: Int, point: Int) -> Bool {
  0 <= around < all.size
    and all[around].first <= point <= all[around].last
    and (all[around].first < point or around == all.size - 1)
    and may_begin_child(intervals, all[around], point)
    and every later in around + 1..all.size { all[later].last < point }
}

pub proof fn block_fits(intervals: [Interval], all: [Block], at: Int) {
  require are_blocks_of(intervals, all), 0 <= at < all.size, 0 <= all[at].parent < all.size
  claim is_block(intervals, all[at]), at == 0 or is_child(intervals, all[all[at].parent], all[at])
}

proof fn child_keeps_shape(intervals: [Interval], all: [Block], child: Block) {
  require are_nested(all),
    are_blocks_of(intervals, all),
    awaits_child(intervals, all, child.parent, child.first)
  require all[child.parent].holds(child),
    is_block(intervals, child),
    is_child(intervals, all[child.parent], child)
  claim are_nested(all + [child]), are_blocks_of(intervals, all + [child])
}

spec fn is_side(all: [Block], point: Int, other: Int, at: Int) -> Bool {
  0 < at < all.size
    and 0 <= all[at].parent < at
    and all[at].has(point)
    and not all[at].has(other)
    and all[all[at].parent].has(other)
}

pub proof fn side_is_unique(blocks: Blocks, point: Int, other: Int, at: Int) {
  require blocks.are_two_points(point, other), is_side(blocks.all, point, other, at)
  claim at == blocks.side_of(point, other)
}

pub proof fn sides_are_siblings(blocks: Blocks, a: Int, b: Int) {
  require blocks.are_two_points(a, b)

  spec of_a = blocks.side_of(a, b)
  spec of_b = blocks.side_of(b, a)
  claim blocks.all[of_a].parent == blocks.all[of_b].parent, (of_a < of_b) == (a < b)
  claim blocks.all[min(of_a, of_b)].last < blocks.all[max(of_a, of_b)].first
}
