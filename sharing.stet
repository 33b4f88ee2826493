// Finds out whether a chart is spoiled when some of the line's points get no column.

import ./chart_rules {
  are_in_same_order, are_on_line, column_of, count_points, lowest_point, shares_evenly,
  survives_sharing,
}
import ./rules { Interval, has_no_spare_points, one_ends_at }

// Sharing never makes two bars overlap. It parts them only if none of the points that they have in
// common gets a column, and then one begins just after the other ends.
pub fn loses_bar_or_overlap(intervals: [Interval], bars: [Interval]) -> Bool {
  require bars.size == intervals.size
  claim result == has_loss(intervals, bars)

  if bars.any(bar => bar.last < bar.first) { return true }

  // For each column, the lowest point of the intervals whose bars begin there.
  var lowest_at = Map<Int, Int>()
  for at, bar in bars {
    invariant every b in 0..at {
      lowest_at.get(bars[b].first) is some(first) and first <= intervals[b].first
    }

    invariant every column, first in lowest_at {
      any b in 0..at { bars[b].first == column and intervals[b].first == first }
    }

    first = intervals[at].first
    lowest_at[bar.first] = min(first, lowest_at.get(bar.first) else first)
  }

  for at, bar in bars {
    if lowest_at.get(bar.last + 1) is some(first) and first <= intervals[at].last { return true }
  }

  false
}

spec fn has_loss(intervals: [Interval], bars: [Interval]) -> Bool {
  (any bar in bars { bar.last < bar.first }) or any a in 0..bars.size {
    any b in 0..bars.size {
      bars[b].first == bars[a].last + 1 and intervals[b].first <= intervals[a].last
    }
  }
}

pub proof fn only_a_loss_spoils(intervals: [Interval], width: Int, bars: [Interval]) {
  require intervals.size <= 1 << 48, 1 <= width, are_on_line(intervals)
  require shares_evenly(intervals, width, bars)
  claim are_in_same_order(intervals, bars) == not has_loss(intervals, bars)
  claim are_in_same_order(intervals, bars) == survives_sharing(intervals, width)
  claim if count_points(intervals) <= width { are_in_same_order(intervals, bars) }

  prove every at, interval in intervals {
    bars[at].first == column_of(intervals, width, interval.first)
      and bars[at].last + 1 == column_of(intervals, width, interval.last + 1)
  }

  prove every a in 0..bars.size {
    every b in 0..bars.size {
      if intervals[a].last < intervals[b].first {
        bars[a].last < bars[b].first
      } else {
        bars[b].first <= bars[a].last + 1
      }
    }
  }
}

// On a narrower page the first point gets no column, and a site always has a node with just that.
pub proof fn first_point_is_lost(intervals: [Interval], width: Int) {
  require intervals.size <= 1 << 48, 1 <= width, are_on_line(intervals)

  spec has_lone_first = one_ends_at(intervals, lowest_point(intervals))
  claim if width < count_points(intervals) and has_no_spare_points(intervals) { has_lone_first }
  claim if width < count_points(intervals) and has_lone_first {
    not survives_sharing(intervals, width)
  }
}
