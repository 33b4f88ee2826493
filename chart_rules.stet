// What a chart or an error means when intervals are fitted to a width. A chart has a bar for each
// interval, whose ends are columns.

pub module

import ./rules { Interval, max_size, one_begins_at, one_ends_at, overlap }

pub const max_width = 1 << 30

// `bad_interval` holds the position of the first interval that no arrangement could have, and
// `too_narrow` the number of points. That width always works, and a narrower one may.
pub type ChartError = bad_width | bad_interval(Int) | too_narrow(Int)

ChartError is Shown {
  fn text(self) -> Text {
    match self {
      :bad_width => "the width isn't from 1 to {max_width}"
      :bad_interval(at) => "the interval at index {at} runs backward or outside 0 to {max_size - 1}"
      :too_narrow(point_count) =>
        "that width would lose a bar or an overlap, but {point_count} would work"
    }
  }
}

pub spec fn is_on_line(interval: Interval) -> Bool {
  0 <= interval.first <= interval.last and interval.last < 1 << 30
}

pub spec fn are_on_line(intervals: [Interval]) -> Bool {
  every interval in intervals { is_on_line(interval) }
}

pub spec fn lowest_point(intervals: [Interval]) -> Int {
  intervals.map(interval => interval.first).min() else 0
}

pub spec fn count_points(intervals: [Interval]) -> Int {
  highest = intervals.map(interval => interval.last).max() else return 0
  highest - lowest_point(intervals) + 1
}

pub spec fn can_fit(intervals: [Interval], width: Int) -> Bool {
  1 <= width <= 1 << 30
    and are_on_line(intervals)
    and (count_points(intervals) <= width or survives_sharing(intervals, width))
}

// Once the columns are shared, two intervals have one in common exactly when they overlap. That
// goes for an interval and itself too, so each has a column.
pub spec fn survives_sharing(intervals: [Interval], width: Int) -> Bool {
  every a in intervals {
    every b in intervals {
      overlap(a, b)
        == (max(column_of(intervals, width, a.first), column_of(intervals, width, b.first))
          < min(column_of(intervals, width, a.last + 1), column_of(intervals, width, b.last + 1)))
    }
  }
}

// The column where a point of the intervals' line begins.
pub spec fn column_of(intervals: [Interval], width: Int, point: Int) -> Int {
  point_count = count_points(intervals)
  if point_count > 0 { (point - lowest_point(intervals)) * width / point_count } else { 0 }
}

// The column is `point * width / point_count`, rounded down.
pub spec fn begins_at(point_count: Int, width: Int, point: Int, column: Int) -> Bool {
  column * point_count <= point * width < (column + 1) * point_count
}

// Each bar begins with its first point, and ends just before the point after its last would begin.
pub spec fn shares_evenly(intervals: [Interval], width: Int, bars: [Interval]) -> Bool {
  lowest = lowest_point(intervals)
  point_count = count_points(intervals)
  bars.size == intervals.size and every at, interval in intervals {
    begins_at(point_count, width, interval.first - lowest, bars[at].first)
      and begins_at(point_count, width, interval.last + 1 - lowest, bars[at].last + 1)
  }
}

// Each bar has at least one column and none outside the page, and the bars reach both of its edges.
pub spec fn fills_page(bars: [Interval], width: Int) -> Bool {
  (every bar in bars { 0 <= bar.first <= bar.last and bar.last < width })
    and if bars.size > 0 { one_begins_at(bars, 0) and one_ends_at(bars, width - 1) }
}

// One bar ends before another begins exactly when their intervals do, so the same ones overlap.
pub spec fn are_in_same_order(intervals: [Interval], bars: [Interval]) -> Bool {
  bars.size == intervals.size and every a in 0..bars.size {
    every b in 0..bars.size {
      (bars[a].last < bars[b].first) == (intervals[a].last < intervals[b].first)
    }
  }
}

pub spec fn is_right_chart_error(intervals: [Interval], width: Int, error: ChartError) -> Bool {
  match error {
    :bad_width => not (1 <= width <= 1 << 30)
    :bad_interval(at) => 1 <= width <= 1 << 30
      and 0 <= at < intervals.size
      and are_on_line(intervals[..at])
      and not is_on_line(intervals[at])
    :too_narrow(needed) =>
      1 <= width < needed and needed == count_points(intervals) and can_fit(intervals, needed)
  }
}
