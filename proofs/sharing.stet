// Shows that sharing spoils a chart exactly when a bar or an overlap is lost.

part of sharing

spec fn is_line_of(intervals: [Interval], line: Line) -> Bool {
  line.lowest == lowest_point(intervals) and line.point_count == count_points(intervals)
}

spec fn has_loss(intervals: [Interval], bars: [Interval]) -> Bool {
  (any bar in bars { bar.last < bar.first }) or any a in 0..bars.size {
    any b in 0..bars.size {
      bars[b].first == bars[a].last + 1 and intervals[b].first <= intervals[a].last
    }
  }
}

proof fn only_a_loss_spoils(intervals: [Interval], width: Int, bars: [Interval]) {
  require intervals.size <= max_list_size, 1 <= width, are_on_line(intervals)
  require shares_evenly(intervals, width, bars)
  claim are_in_same_order(intervals, bars) == not has_loss(intervals, bars)
  claim are_in_same_order(intervals, bars) == survives_sharing(intervals, width)
  claim if count_points(intervals) <= width { are_in_same_order(intervals, bars) }

  prove every at, interval in intervals {
    bars[at].first == column_of(intervals, width, interval.first)
      and bars[at].last + 1 == column_of(intervals, width, interval.last + 1)
  }

  prove every a in 0..bars.size {
    every b in 0..bars.size {
      if intervals[a].last < intervals[b].first {
        bars[a].last < bars[b].first
      } else {
        bars[b].first <= bars[a].last + 1
      }
    }
  }
}

// On a narrower page the first point gets no column, and a site always has a node with just that.
proof fn first_point_is_lost(intervals: [Interval], width: Int) {
  require intervals.size <= max_list_size, 1 <= width, are_on_line(intervals)

  spec has_lone_first = one_ends_at(intervals, lowest_point(intervals))
  claim if width < count_points(intervals) and has_no_spare_points(intervals) { has_lone_first }
  claim if width < count_points(intervals) and has_lone_first {
    not survives_sharing(intervals, width)
  }
}

proof fn bars_reach_both_edges(intervals: [Interval], width: Int, bars: [Interval]) {
  require 0 < intervals.size <= max_list_size, 1 <= width, are_on_line(intervals)
  require shares_evenly(intervals, width, bars), are_in_same_order(intervals, bars)
  claim fills_page(bars, width)

  // Those at the edges are the bars of the intervals at the line's two ends.
  lowest = lowest_point(intervals)
  end = lowest + count_points(intervals)
  prove every at, interval in intervals {
    (interval.first != lowest or bars[at].first == 0)
      and (interval.last + 1 != end or bars[at].last + 1 == width)
  }
}
