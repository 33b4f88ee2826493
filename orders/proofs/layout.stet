// Follows the order of two points from the ranks to the keys, the offsets and the places.

part of layout

spec fn width(blocks: Blocks, at: Int) -> Int {
  if 0 <= at < blocks.all.size { blocks.all[at].last - blocks.all[at].first + 1 } else { 0 }
}

spec fn is_child_of(blocks: Blocks, parent: Int, at: Int) -> Bool {
  0 < at < blocks.all.size and blocks.all[at].parent == parent
}

spec fn are_siblings(blocks: Blocks, a: Int, b: Int) -> Bool {
  0 < a < blocks.all.size and is_child_of(blocks, blocks.all[a].parent, b)
}

spec fn share(blocks: Blocks, parent: Int, at: Int) -> Int {
  claim result >= 0

  if is_child_of(blocks, parent, at) { width(blocks, at) } else { 0 }
}

spec fn key_for(blocks: Blocks, ranks: [Int], at: Int) -> Int {
  require ranks.size == blocks.all.size, 0 <= at < ranks.size

  around = blocks.all[blocks.all[at].parent]
  if around.first == around.last or not around.is_rigid { return ranks[at] }
  front = blocks.side_of(around.first, around.last)
  back = blocks.side_of(around.last, around.first)
  if ranks[back] < ranks[front] { -at } else { at }
}

spec fn stay_inside(blocks: Blocks, offsets: [Int]) -> Bool {
  offsets.size == blocks.all.size and every at in 1..offsets.size {
    0 <= offsets[at] and offsets[at] + width(blocks, at) <= width(blocks, blocks.all[at].parent)
  }
}

spec fn lies_before(blocks: Blocks, offsets: [Int], a: Int, b: Int) -> Bool {
  0 <= a < offsets.size and 0 <= b < offsets.size and offsets[a] + width(blocks, a) <= offsets[b]
}

spec fn follow_keys(blocks: Blocks, keys: [Int], offsets: [Int]) -> Bool {
  every a in 0..keys.size {
    every b in 0..keys.size {
      if are_siblings(blocks, a, b) and goes_first(keys, a, b) {
        lies_before(blocks, offsets, a, b)
      }
    }
  }
}

spec fn follow_offsets(blocks: Blocks, offsets: [Int], places: [Int]) -> Bool {
  places.size == blocks.of_point.size and every a in 0..places.size {
    every b in 0..places.size {
      if a != b and lies_before(blocks, offsets, blocks.side_of(a, b), blocks.side_of(b, a)) {
        places[a] < places[b]
      }
    }
  }
}

spec fn follow_ranks(blocks: Blocks, ranks: [Int], places: [Int]) -> Bool {
  places.size == blocks.of_point.size and every a in 0..places.size {
    every b in 0..places.size {
      if is_ranked_before(blocks, ranks, a, b) { places[a] < places[b] }
    }
  }
}

// `low` and `high` are the least and the greatest of the places of the points `first..=last`.
spec fn is_span(places: [Int], first: Int, last: Int, low: Int, high: Int) -> Bool {
  0 <= first
    and last < places.size
    and (every point in first..=last { low <= places[point] <= high })
    and (any point in first..=last { places[point] == low })
    and any point in first..=last { places[point] == high }
}

// In whatever order a block's children are taken, they need no more room than it has.
proof fn children_fit(blocks: Blocks, row: [Int], count: Int, parent: Int) {
  require is_permutation(row, range_list(0, blocks.all.size)),
    0 <= count <= row.size,
    0 <= parent < blocks.all.size
  claim row[..count].sum(each => share(blocks, parent, each)) <= width(blocks, parent)

  first_children_fit(blocks, parent, blocks.all.size, blocks.all[parent].last + 1)
}

proof fn first_children_fit(blocks: Blocks, parent: Int, count: Int, end: Int) {
  require 0 <= parent < blocks.all.size,
    0 <= count <= blocks.all.size,
    blocks.all[parent].first <= end
  require every at in 0..count {
    if is_child_of(blocks, parent, at) { blocks.all[at].last < end }
  }

  decreases count
  claim range_list(0, count).sum(each => share(blocks, parent, each))
    <= end - blocks.all[parent].first

  if count == 0 { return }
  newest = count - 1
  first_children_fit(
    blocks,
    parent,
    newest,
    if is_child_of(blocks, parent, newest) { blocks.all[newest].first } else { end },
  )
}

proof fn row_gives_offsets(blocks: Blocks, keys: [Int], row: [Int], offsets: [Int]) {
  require every at in 0..keys.size { row.has(at) }
  require every j in 0..row.size {
    every i in 0..j {
      goes_first(keys, row[i], row[j])
        and if are_siblings(blocks, row[i], row[j]) { lies_before(blocks, offsets, row[i], row[j]) }
    }
  }

  claim follow_keys(blocks, keys, offsets)
}

spec fn are_starts(blocks: Blocks, offsets: [Int], starts: [Int], count: Int) -> Bool {
  starts.size == blocks.all.size
    and offsets.size == starts.size
    and count <= starts.size
    and every at in 0..count {
      0 <= starts[at]
        and starts[at] + width(blocks, at) <= blocks.of_point.size
        and (at == 0 or starts[at] == starts[blocks.all[at].parent] + offsets[at])
    }
}

proof fn block_stays_inside(blocks: Blocks, offsets: [Int], starts: [Int], outer: Int, inner: Int) {
  require stay_inside(blocks, offsets), are_starts(blocks, offsets, starts, starts.size)
  require 0 <= outer <= inner,
    inner < starts.size,
    blocks.all[outer].last >= blocks.all[inner].first
  decreases inner
  claim starts[outer] <= starts[inner],
    starts[inner] + width(blocks, inner) <= starts[outer] + width(blocks, outer)

  if outer == inner { return }
  block_stays_inside(blocks, offsets, starts, outer, blocks.all[inner].parent)
}

proof fn point_stays_on_its_side(blocks: Blocks, offsets: [Int], starts: [Int], a: Int, b: Int) {
  require stay_inside(blocks, offsets),
    are_starts(blocks, offsets, starts, starts.size),
    blocks.are_two_points(a, b)

  spec side = blocks.side_of(a, b)
  claim starts[side] <= starts[blocks.of_point[a]] < starts[side] + width(blocks, side)

  block_stays_inside(blocks, offsets, starts, blocks.side_of(a, b), blocks.of_point[a])
}

proof fn starts_follow_offsets(blocks: Blocks, offsets: [Int], starts: [Int], places: [Int]) {
  require stay_inside(blocks, offsets), are_starts(blocks, offsets, starts, starts.size)
  require places.size == blocks.of_point.size,
    every point, place in places { place == starts[blocks.of_point[point]] }
  claim follow_offsets(blocks, offsets, places)

  prove every a in 0..places.size {
    every b in 0..places.size {
      if a != b and lies_before(blocks, offsets, blocks.side_of(a, b), blocks.side_of(b, a)) {
        places[a] < places[b]
      }
    }
  } by {
    sides_are_siblings(blocks, a, b)
    point_stays_on_its_side(blocks, offsets, starts, a, b)
    point_stays_on_its_side(blocks, offsets, starts, b, a)  // So the sides' order is the points'.
  }
}

proof fn keys_follow_ranks(
  blocks: Blocks,
  ranks: [Int],
  keys: [Int],
  offsets: [Int],
  places: [Int],
) {
  require ranks.size == blocks.all.size, keys.size == ranks.size
  require every at, key in keys { key == key_for(blocks, ranks, at) }
  require follow_keys(blocks, keys, offsets), follow_offsets(blocks, offsets, places)
  claim follow_ranks(blocks, ranks, places)

  prove every a in 0..places.size {
    every b in 0..places.size {
      if is_ranked_before(blocks, ranks, a, b) { places[a] < places[b] }
    }
  } by {
    sides_follow_deciders(blocks, ranks, keys, a, b)
  }
}

proof fn sides_follow_deciders(blocks: Blocks, ranks: [Int], keys: [Int], a: Int, b: Int) {
  require ranks.size == blocks.all.size,
    keys.size == ranks.size,
    is_ranked_before(blocks, ranks, a, b)
  require every at, key in keys { key == key_for(blocks, ranks, at) }
  claim are_siblings(blocks, blocks.side_of(a, b), blocks.side_of(b, a))
  claim goes_first(keys, blocks.side_of(a, b), blocks.side_of(b, a))

  around = blocks.all[blocks.meeting(a, b)]
  sides_are_siblings(blocks, a, b)
  sides_are_siblings(blocks, around.first, around.last)
}

proof fn moves_follow_ranks(blocks: Blocks, ranks: [Int], places: [Int], placed: [Interval]) {
  require ranks.size == blocks.all.size,
    follow_ranks(blocks, ranks, places),
    placed.size == blocks.intervals.size
  require every at, each in blocks.intervals {
    is_span(places, each.first, each.last, placed[at].first, placed[at].last)
  }

  claim is_laid_out(blocks, ranks, placed)

  prove every a, of_a in blocks.intervals {
    every b, of_b in blocks.intervals {
      overlap(placed[a], placed[b]) == overlap(of_a, of_b)
        and if not overlap(of_a, of_b) and is_ranked_before(blocks, ranks, of_a.first, of_b.first) {
          placed[a].last < placed[b].first
        }
    }
  } by {
    if overlap(of_a, of_b) {
      shared = places[max(of_a.first, of_b.first)]
      prove placed[a].first <= shared <= placed[a].last
        and placed[b].first <= shared <= placed[b].last
    } else if is_ranked_before(blocks, ranks, of_a.first, of_b.first) {
      stays_before(blocks, ranks, places, of_a, of_b, placed[a], placed[b])
    } else {
      deciders_differ(blocks, of_a.first, of_b.first)
      stays_before(blocks, ranks, places, of_b, of_a, placed[b], placed[a])
    }
  }
}

proof fn stays_before(
  blocks: Blocks,
  ranks: [Int],
  places: [Int],
  a: Interval,
  b: Interval,
  new_a: Interval,
  new_b: Interval,
) {
  require follow_ranks(blocks, ranks, places), blocks.intervals.has(a), blocks.intervals.has(b)
  require not overlap(a, b), is_ranked_before(blocks, ranks, a.first, b.first)
  require is_span(places, a.first, a.last, new_a.first, new_a.last)
  require is_span(places, b.first, b.last, new_b.first, new_b.last)
  claim new_a.last < new_b.first

  prove every in_a in a.first..=a.last {
    every in_b in b.first..=b.last { places[in_a] < places[in_b] }
  } by {
    interval_shares_deciders(blocks, a, in_a, in_b)
    interval_shares_deciders(blocks, b, in_b, a.first)
  }
}
