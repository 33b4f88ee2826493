// Finds the stretches of the line that could be turned round, and the places where they could be
// cut.

import ../rules { Interval }

// Gap `at` lies between the points `at - 1` and `at`. For each gap, `shared` has the points that
// all the intervals across it have in common, which is the whole line if there are none.
pub type Gaps { shared: List<Interval> }

// This takes a step for each point of each interval. While every point is a different group, that's
// at most one for each node and each pair.
internal fn Gaps.new(intervals: [Interval], point_count: Size) -> Gaps {
  var shared = List.filled(point_count + 1, Interval { first: 0, last: point_count - 1 })
  for interval in intervals {
    for gap in interval.first + 1..interval.last + 1 {
      shared[gap] = Interval {
        first: max(shared[gap].first, interval.first),
        last: min(shared[gap].last, interval.last),
      }
    }
  }

  Gaps { shared }
}

// The end of the longest stretch from `first`, up to `limit`, that could be turned round. It could
// if every interval that reaches both into and out of it covers all of it.
internal fn Gaps.longest_turn(self, first: Int, limit: Int) -> Int {
  for last in reverse first + 1..min(limit, @shared[first].last) + 1 {
    if @shared[last + 1].first <= first { return last }
  }

  first
}

// The point just before the next cut of a stretch, looking on from the point `from`, or the
// stretch's last point if there's none. A gap is a cut if every interval across it covers the
// stretch.
internal fn Gaps.next_cut(self, first: Int, last: Int, from: Int) -> Int {
  for gap in from + 1..last + 1 {
    if @shared[gap].first <= first and @shared[gap].last >= last { return gap - 1 }
  }

  last
}
