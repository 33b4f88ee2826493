// Shows that any ranks have a layout. A proof can't call `lay_out` for one, since code may run out
// of memory, so this takes the same steps in spec functions.

part of layout

pub spec fn layout_for(blocks: Blocks, ranks: [Int]) -> [Interval] {
  opaque

  require ranks.size == blocks.all.size
  claim is_laid_out(blocks, ranks, result)

  keys = range_list(0, ranks.size).map(at => key_for(blocks, ranks, at))
  offsets = offsets_for(blocks, keys)
  starts = starts_for(blocks, offsets, offsets.size)
  places = blocks.of_point.map(at => starts[at])
  prove every place in places { 0 <= place < max_size }
  proof starts_follow_offsets(blocks, offsets, starts, places)
  proof keys_follow_ranks(blocks, ranks, keys, offsets, places)
  placed = blocks.intervals.map(each => span_for(places, each.first, each.last))
  proof moves_follow_ranks(blocks, ranks, places, placed)
  placed
}

spec fn offsets_for(blocks: Blocks, keys: [Int]) -> [Int] {
  opaque

  require keys.size == blocks.all.size
  claim stay_inside(blocks, result), follow_keys(blocks, keys, result)

  all = range_list(0, keys.size)
  offsets = all.map(at => offset_for(blocks, keys, at))
  prove every at in 1..keys.size {
    offsets[at] + width(blocks, at) <= width(blocks, blocks.all[at].parent)
  } by {
    parent = blocks.all[at].parent
    ends_within(blocks, keys, at, each => share(blocks, parent, each))
    first_children_fit(blocks, parent, keys.size, blocks.all[parent].last + 1)
  }

  prove every a in 0..keys.size {
    every b in 0..keys.size {
      if are_siblings(blocks, a, b) and goes_first(keys, a, b) {
        lies_before(blocks, offsets, a, b)
      }
    }
  } by {
    ends_within(blocks, keys, a, each => share_before(blocks, keys, b, each))
  }

  offsets
}

spec fn offset_for(blocks: Blocks, keys: [Int], at: Int) -> Int {
  claim result >= 0

  range_list(0, keys.size).sum(each => share_before(blocks, keys, at, each))
}

spec fn share_before(blocks: Blocks, keys: [Int], at: Int, other: Int) -> Int {
  claim result >= 0

  if are_siblings(blocks, at, other) and goes_first(keys, other, at) {
    width(blocks, other)
  } else {
    0
  }
}

// A block ends within any total that counts it and the siblings before it.
proof fn ends_within(blocks: Blocks, keys: [Int], at: Int, counted: fn(Int) -> Int) {
  require 0 <= at < keys.size, counted(at) == width(blocks, at)
  require every each in 0..keys.size { share_before(blocks, keys, at, each) <= counted(each) }
  claim offset_for(blocks, keys, at) + width(blocks, at) <= range_list(0, keys.size).sum(counted)

  all = range_list(0, keys.size)
  sum_without(all, at, each => share_before(blocks, keys, at, each))
  sum_without(all, at, counted)  // This takes out the block's own width.

  // What's left is compared term by term.
  sum_le(all.without(at), each => share_before(blocks, keys, at, each), counted)
}

spec fn starts_for(blocks: Blocks, offsets: [Int], count: Int) -> [Int] {
  opaque

  require stay_inside(blocks, offsets), 1 <= count <= offsets.size
  decreases count
  claim are_starts(blocks, offsets, result, count)

  if count == 1 { return offsets.map(_ => 0) }
  at = count - 1
  starts = starts_for(blocks, offsets, at)
  starts.with_item_at(at, starts[blocks.all[at].parent] + offsets[at])
}

spec fn span_for(places: [Int], first: Int, last: Int) -> Interval {
  opaque

  require 0 <= first <= last, last < places.size, every place in places { 0 <= place < max_size }
  decreases last
  claim is_span(places, first, last, result.first, result.last)

  if first == last { return Interval { first: places[last], last: places[last] } }
  rest = span_for(places, first, last - 1)
  Interval { first: min(rest.first, places[last]), last: max(rest.last, places[last]) }
}
