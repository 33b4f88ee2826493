// Lets the tests write each interval as the pair of its ends.

import ../rules { Interval }
import ./graphs { Pairs }

pub fn intervals_of(ends: [(Int, Int)]) -> List<Interval> {
  ends.map(((first, last)) => Interval { first, last })
}

pub fn ends_of(intervals: [Interval]) -> Pairs { intervals.map(each => (each.first, each.last)) }
