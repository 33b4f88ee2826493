// Finds the stretches of the line that could be turned round, and the places where they could be
// cut.

import ../rules { Interval, max_size }

// Gap `at` lies between the points `at - 1` and `at`. For each gap, `shared` has the points that
// all the intervals across it have in common, which is the whole line if there are none.
pub type Gaps { shared: List<Interval>, pub readonly intervals: ProofOnly<List<Interval>> }
  claim every gap, common in @shared { is_shared(@intervals, @shared.size - 1, gap, common) }

// This takes a step for each point of each interval. While every point is a different group, that's
// at most one for each node and each pair.
internal fn Gaps.new(intervals: [Interval], point_count: Size) -> Gaps {
  proved require lie_within(intervals, point_count), point_count <= max_size
  claim never panics
  claim result.intervals == intervals, result.point_count() == point_count

  var shared = List.filled(point_count + 1, Interval { first: 0, last: point_count - 1 })
  for interval in intervals {
    for gap in interval.first + 1..interval.last + 1 {
      shared[gap] = Interval {
        first: max(shared[gap].first, interval.first),
        last: min(shared[gap].last, interval.last),
      }
    }
  }

  Gaps { shared, intervals: proof_only(intervals) }
}

// The end of the longest stretch from `first`, up to `limit`, that could be turned round.
internal fn Gaps.longest_turn(self, first: Int, limit: Int) -> Int {
  proved require 0 <= first <= limit, limit < @point_count()
  claim never panics
  claim first <= result <= limit, can_turn(@intervals, first, result)
  claim every last in result + 1..=limit { not can_turn(@intervals, first, last) }

  for last in reverse first + 1..min(limit, @shared[first].last) + 1 {
    if @shared[last + 1].first <= first { return last }
  }

  first
}

// The point just before the next cut of a stretch, looking on from the point `from`, or the
// stretch's last point if there's none.
internal fn Gaps.next_cut(self, first: Int, last: Int, from: Int) -> Int {
  proved require 0 <= first <= from, from <= last < @point_count()
  claim never panics
  claim from <= result <= last, result == last or is_cut(@intervals, first, last, result + 1)
  claim every gap in from + 1..=result { not is_cut(@intervals, first, last, gap) }

  for gap in from + 1..last + 1 {
    if @shared[gap].first <= first and @shared[gap].last >= last { return gap - 1 }
  }

  last
}

pub spec fn Gaps.point_count(self) -> Int { @shared.size - 1 }

pub spec fn lie_within(intervals: [Interval], point_count: Int) -> Bool {
  every each in intervals { 0 <= each.first <= each.last and each.last < point_count }
}

// Every interval that reaches both into and out of the stretch covers all of it.
pub spec fn can_turn(intervals: [Interval], first: Int, last: Int) -> Bool {
  every each in intervals { not crosses(each, first, last) }
}

pub spec fn crosses(each: Interval, first: Int, last: Int) -> Bool {
  (each.first < first and first <= each.last < last)
    or (first < each.first <= last and last < each.last)
}

// Every interval across the gap covers all of the stretch.
pub spec fn is_cut(intervals: [Interval], first: Int, last: Int, gap: Int) -> Bool {
  every each in intervals {
    if each.first < gap <= each.last { each.first <= first and last <= each.last }
  }
}

spec fn is_shared(intervals: [Interval], point_count: Int, gap: Int, common: Interval) -> Bool {
  is_cut(intervals, common.first, common.last, gap)
    and (common.first == 0
      or any each in intervals { each.first < gap <= each.last and each.first == common.first })
    and (common.last == point_count - 1
      or any each in intervals { each.first < gap <= each.last and each.last == common.last })
}
