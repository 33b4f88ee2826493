// Moves the blocks of a line into a chosen order.

part proofs/layout, proofs/witness

import ../rules { Interval, max_size, overlap }
import ./blocks { Blocks, deciders_differ, interval_shares_deciders, sides_are_siblings }
import ./gaps { lie_within }

// The arrangement in which, of any two deciding blocks, the one of lower rank comes first.
internal fn lay_out(intervals: [Interval], blocks: Blocks, ranks: [Int]) -> List<Interval> {
  proved require blocks.intervals == intervals, ranks.size == blocks.all.size
  claim never panics
  claim terminates
  claim is_laid_out(blocks, ranks, result)
  claim lie_within(result, blocks.of_point.size)

  keys = List.filled_by(blocks.all.size, at => key_of(blocks, ranks, at))
  offsets = offsets_of(blocks, keys)
  places = places_of(blocks, offsets)
  proof keys_follow_ranks(blocks, ranks, keys, offsets, places)
  placed = intervals.map(interval => moved(interval, places))
  proof moves_follow_ranks(blocks, ranks, places, placed)
  placed
}

// A block's children go in the order of these keys.
fn key_of(blocks: Blocks, ranks: [Int], at: Int) -> Int {
  proved require ranks.size == blocks.all.size, 0 <= at < ranks.size
  claim never panics
  claim terminates
  claim result == key_for(blocks, ranks, at)

  around = blocks.all[blocks.all[at].parent]
  if around.first == around.last or not around.is_rigid { return ranks[at] }

  front = blocks.side(around.first, around.last)
  back = blocks.side(around.last, around.first)
  if ranks[back] < ranks[front] { -at } else { at }
}

// How far from its parent's start each block begins.
fn offsets_of(blocks: Blocks, keys: [Int]) -> List<Int> {
  proved require keys.size == blocks.all.size
  claim never panics
  claim terminates
  claim stay_inside(blocks, result), follow_keys(blocks, keys, result)

  var row = List.filled_by(blocks.all.size, at => at)
  row.sort_by_int(at => keys[at])

  prove every j in 0..row.size {
    every i in 0..j { goes_first(keys, row[i], row[j]) }
  }

  prove every at in 0..row.size { row.has(at) }
  prove is_permutation(row, range_list(0, row.size))

  var offsets = List.filled(row.size, 0), filled = List.filled(row.size, 0)
  for done, at in row {
    invariant offsets.size == row.size, filled.size == row.size
    invariant every parent, count in filled {
      count == row[..done].sum(each => share(blocks, parent, each))
    }

    invariant every count in filled { count >= 0 }
    invariant every i in 0..done {
      row[i] == 0
        or (0 <= offsets[row[i]]
          and offsets[row[i]] + width(blocks, row[i]) <= filled[blocks.all[row[i]].parent])
    }

    invariant every j in 0..done {
      every i in 0..j {
        if are_siblings(blocks, row[i], row[j]) {
          offsets[row[i]] + width(blocks, row[i]) <= offsets[row[j]]
        }
      }
    }

    invariant every parent, count in filled { count <= width(blocks, parent) }

    proof children_fit(blocks, row, done + 1, blocks.all[at].parent)
    if at == 0 { continue }
    block = blocks.all[at]
    offsets[at] = filled[block.parent]
    filled[block.parent] += block.last - block.first + 1
  }

  proof row_gives_offsets(blocks, keys, row, offsets)
  offsets
}

// Where each point goes.
fn places_of(blocks: Blocks, offsets: [Int]) -> List<Int> {
  proved require stay_inside(blocks, offsets)
  claim never panics
  claim follow_offsets(blocks, offsets, result)
  claim every place in result { 0 <= place < result.size }

  var starts = List.filled(offsets.size, 0)
  for at in 1..offsets.size {
    invariant are_starts(blocks, offsets, starts, at)

    starts[at] = starts[blocks.all[at].parent] + offsets[at]
  }

  places = blocks.of_point.map(at => starts[at])
  proof starts_follow_offsets(blocks, offsets, starts, places)
  places
}

fn moved(interval: Interval, places: [Int]) -> Interval {
  proved require 0 <= interval.first <= interval.last, interval.last < places.size
  claim never panics
  claim is_span(places, interval.first, interval.last, result.first, result.last)

  var first = places[interval.first], last = first
  for point in interval.first + 1..interval.last + 1 {
    first = min(first, places[point])
    last = max(last, places[point])
  }

  Interval { first, last }
}

// The same intervals overlap as before, and any other two are in the order of their deciding
// blocks.
pub spec fn is_laid_out(blocks: Blocks, ranks: [Int], placed: [Interval]) -> Bool {
  placed.size == blocks.intervals.size and every a, of_a in blocks.intervals {
    every b, of_b in blocks.intervals {
      overlap(placed[a], placed[b]) == overlap(of_a, of_b)
        and if not overlap(of_a, of_b) and is_ranked_before(blocks, ranks, of_a.first, of_b.first) {
          placed[a].last < placed[b].first
        }
    }
  }
}

pub spec fn is_ranked_before(blocks: Blocks, ranks: [Int], a: Int, b: Int) -> Bool {
  blocks.are_two_points(a, b) and goes_first(ranks, blocks.decider(a, b), blocks.decider(b, a))
}

// A tie leaves two blocks as they were.
spec fn goes_first(keys: [Int], a: Int, b: Int) -> Bool {
  0 <= a < keys.size
    and 0 <= b < keys.size
    and (keys[a] < keys[b] or (keys[a] == keys[b] and a < b))
}
