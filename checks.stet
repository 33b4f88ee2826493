// Checks each kind of answer against the caller's pairs, without trusting the search that found it.

import ./links { Links }
import ./rules { Interval, are_linked, is_arrangement, overlap }

pub fn check_intervals(links: Links, intervals: [Interval]) -> Bool {
  claim result == is_arrangement(links.graph.node_count, links.pairs, intervals)

  intervals.size == links.graph.node_count
    and intervals.all(interval => interval.first <= interval.last)
    and links.pairs.all(
      ((a, b)) => intervals[a].first <= intervals[b].last
        and intervals[b].first <= intervals[a].last
    )
    and overlaps_are_linked(links, intervals)
}

// In order of their starts, the later intervals that overlap one come straight after it. So this
// looks at no more pairs of intervals than there are links.
fn overlaps_are_linked(links: Links, intervals: [Interval]) -> Bool {
  proved require intervals.size == links.graph.node_count
  proved require every interval in intervals { interval.first <= interval.last }
  claim result == every a in 0..intervals.size {
    every b in 0..intervals.size {
      if a != b and overlap(intervals[a], intervals[b]) { are_linked(links.pairs, a, b) }
    }
  }

  order = intervals.sorted_indexes((a, b) => a.first < b.first)
  var is_neighbor = List.filled(intervals.size, false)
  for at, a in order {
    invariant is_neighbor.size == intervals.size and every flag in is_neighbor { not flag }
    invariant every i in 0..at {
      every j in i + 1..order.size {
        if overlap(intervals[order[i]], intervals[order[j]]) {
          are_linked(links.pairs, order[i], order[j])
        }
      }
    }

    flag_neighbors(links, a, true, edit is_neighbor)
    for next in at + 1..order.size {
      invariant every j in at + 1..next { is_neighbor[order[j]] }

      if intervals[order[next]].first > intervals[a].last { break }
      if not is_neighbor[order[next]] { return false }
    }

    flag_neighbors(links, a, false, edit is_neighbor)
  }

  true
}

fn flag_neighbors(links: Links, node: Int, value: Bool, edit flags: [Bool]) {
  proved require 0 <= node < flags.size and flags.size == links.graph.node_count
  claim every other, flag in flags {
    flag == if are_linked(links.pairs, node, other) { value } else { (old flags)[other] }
  }

  for neighbor in links.graph.successors(node) { flags[neighbor] = value }
}
