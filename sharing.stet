// Shares a page's columns among the points of a line, and refuses if that would spoil the chart.

part proofs/sharing

import ./chart_rules {
  ChartError, are_in_same_order, are_on_line, can_fit, column_of, count_points, fills_page,
  lowest_point, max_width, shares_evenly, survives_sharing,
}
import ./inputs { is_valid_interval }
import ./rules { Interval, has_no_spare_points, max_list_size, max_size, one_ends_at }

// These ranges, and the `require` lines below, show that the arithmetic can't overflow. A caller
// under `must not panic` needs that, since its release doesn't go by the claims of `fit_to_width`.
type Point = Int where 0 <= it < max_size
type PointCount = Int where 1 <= it <= max_size
type Width = Int where 1 <= it <= max_width

// The points from a list's lowest to its highest.
data Line { lowest: Point, point_count: PointCount }

pub fn share_columns(intervals: [Interval], width: Width) -> List<Interval> {
  require intervals.all(is_valid_interval)
  claim succeeds == can_fit(intervals, width)
  claim if succeeds { shares_evenly(intervals, width, result) }
  claim if succeeds { fills_page(result, width) }
  claim if succeeds { are_in_same_order(intervals, result) }

  line = line_of(intervals) else return []

  // While each point has a column, nothing can be lost.
  bars = if line.point_count <= width {
    bars_of(intervals, line, width)
  } else {
    squeezed_bars(intervals, line, width) else fail ChartError.too_narrow(line.point_count)
  }

  proof only_a_loss_spoils(intervals, width, bars)
  proof bars_reach_both_edges(intervals, width, bars)
  bars
}

fn line_of(intervals: [Interval]) -> Line? {
  require intervals.all(is_valid_interval)
  claim if result is some(line) { is_line_of(intervals, line) } else { intervals.is_empty() }

  lowest = try intervals.min_by(each => each.first)?.first
  highest = try intervals.max_by(each => each.last)?.last
  Line { lowest, point_count: highest - lowest + 1 }
}

// A bar that gets no column runs backward.
fn bars_of(intervals: [Interval], line: Line, width: Width) -> List<Interval> {
  require intervals.all(is_valid_interval)
  claim result.size == intervals.size, every bar in result { bar.last < Int.max_value() }
  claim if is_line_of(intervals, line) { shares_evenly(intervals, width, result) }

  intervals.map(each => Interval {
    first: (each.first - line.lowest) * width / line.point_count,
    last: (each.last + 1 - line.lowest) * width / line.point_count - 1,
  })
}

// The bars on a page with fewer columns than points, or none if a bar or an overlap would be lost.
fn squeezed_bars(intervals: [Interval], line: Line, width: Width) -> List<Interval>? {
  require intervals.all(is_valid_interval), width < line.point_count
  claim if is_line_of(intervals, line) and result is none { not survives_sharing(intervals, width) }
  claim if is_line_of(intervals, line) and result is some(bars) {
    shares_evenly(intervals, width, bars)
      and not has_loss(intervals, bars)
      and not has_no_spare_points(intervals)
  }

  // The lowest point never gets a column here, and a site's whole list always has a node with just
  // that point. Looking for one is several times quicker than working out the bars.
  proof first_point_is_lost(intervals, width)
  if intervals.any(each => each.last == line.lowest) { return none }

  bars = bars_of(intervals, line, width)
  if not loses_bar_or_overlap(intervals, bars) { return bars }

  prove if is_line_of(intervals, line) { not survives_sharing(intervals, width) } by {
    only_a_loss_spoils(intervals, width, bars)
  }

  none
}

// Sharing never makes two bars overlap. It parts them only if none of the points that they have in
// common gets a column, and then one begins just after the other ends.
fn loses_bar_or_overlap(intervals: [Interval], bars: [Interval]) -> Bool {
  require bars.size == intervals.size, every bar in bars { bar.last < Int.max_value() }
  claim result == has_loss(intervals, bars)

  if bars.any(bar => bar.last < bar.first) { return true }

  // For each column, the lowest point of the intervals whose bars begin there.
  var lowest_at = Map<Int, Int>()
  for at, bar in bars {
    invariant every b in 0..at {
      lowest_at.get(bars[b].first) is some(first) and first <= intervals[b].first
    }

    invariant every column, first in lowest_at {
      any b in 0..at { bars[b].first == column and intervals[b].first == first }
    }

    first = intervals[at].first
    lowest_at[bar.first] = min(first, lowest_at.get(bar.first) else first)
  }

  for at, bar in bars {
    if lowest_at.get(bar.last + 1) is some(first) and first <= intervals[at].last { return true }
  }

  false
}
