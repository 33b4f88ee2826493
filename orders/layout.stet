// Moves the blocks of a line into a chosen order.

import ../rules { Interval }
import ./blocks { Blocks }

// The arrangement in which, of any two deciding blocks, the one of lower rank comes first.
internal fn lay_out(intervals: [Interval], blocks: Blocks, ranks: [Int]) -> List<Interval> {
  places = places_of(blocks, offsets_of(blocks, keys_of(blocks, ranks)))
  intervals.map(interval => moved(interval, places))
}

// A block's children go in the order of these keys.
fn keys_of(blocks: Blocks, ranks: [Int]) -> List<Int> {
  List.filled_by(blocks.all.size, at => key_of(blocks, ranks, at))
}

fn key_of(blocks: Blocks, ranks: [Int], at: Int) -> Int {
  around = blocks.all[blocks.all[at].parent]
  if at == 0 or not around.is_rigid { return ranks[at] }

  (front, back) = blocks.deciding(around.first, around.last)
  if ranks[back] < ranks[front] { -at } else { at }
}

// How far from its parent's start each block begins.
fn offsets_of(blocks: Blocks, keys: [Int]) -> List<Int> {
  var row = List.filled_by(blocks.all.size, at => at)
  row.sort_by_int(at => keys[at])

  var offsets = List.filled(row.size, 0), filled = List.filled(row.size, 0)
  for at in row {
    if at == 0 { continue }
    block = blocks.all[at]
    offsets[at] = filled[block.parent]
    filled[block.parent] += block.last - block.first + 1
  }

  offsets
}

// Where each point goes.
fn places_of(blocks: Blocks, offsets: [Int]) -> List<Int> {
  var starts = List.filled(offsets.size, 0)
  for at in 1..offsets.size { starts[at] = starts[blocks.all[at].parent] + offsets[at] }
  blocks.of_point.map(at => starts[at])
}

fn moved(interval: Interval, places: [Int]) -> Interval {
  var first = places[interval.first], last = first
  for point in interval.first + 1..interval.last + 1 {
    first = min(first, places[point])
    last = max(last, places[point])
  }

  Interval { first, last }
}
