// Shows that the intervals from each of the four calls can be fitted to a page that's wide enough,
// and that the bars still fit the pairs and keep the orders. It also shows that no good chart is
// refused.

part of proved

// If sharing the columns gives these bars, and they make a good chart, that's what the caller gets.
pub fn fit_good_chart(intervals: [Interval], width: Int, bars: [Interval]) -> List<Interval> {
  proved require 1 <= width <= 1 << 30,
    are_on_line(intervals),
    shares_evenly(intervals, width, bars)
  proved require every bar in bars { bar.first <= bar.last }
  proved require every a in 0..bars.size {
    every b in 0..bars.size {
      overlap(bars[a], bars[b]) == overlap(intervals[a], intervals[b])
    }
  }

  claim succeeds and result == bars

  fit_to_width(intervals, width)
}

pub fn chart_of(node_count: Size, pairs: [(Int, Int)], width: Int) -> List<Interval>? {
  claim if succeeds and result is some(bars) { is_arrangement(node_count, pairs, bars) }
  claim if fails ChartError(error) { error is not :bad_interval(_) }

  :intervals(intervals) = arrange(node_count, pairs) else return none
  fit_to_width(intervals, width)
}

pub fn named_chart_of<Node: Key + Copy>(
  nodes: [Node],
  pairs: [(Node, Node)],
  width: Int,
) -> List<Interval>? {
  claim if succeeds and result is some(bars) { is_arrangement_by_name(nodes, pairs, bars) }
  claim if fails ChartError(error) { error is not :bad_interval(_) }

  :intervals(intervals) = arrange_named(nodes, pairs) else return none
  fit_to_width(intervals, width)
}

pub fn chart_with_orders(
  node_count: Size,
  pairs: [(Int, Int)],
  orders: [(Int, Int)],
  width: Int,
) -> List<Interval>? {
  claim if succeeds and result is some(bars) { is_solution(node_count, pairs, orders, bars) }
  claim if fails ChartError(error) { error is not :bad_interval(_) }

  :timeline(timeline) = arrange_with_orders(node_count, pairs, orders) else return none
  fit_to_width(timeline.intervals(), width)
}

pub fn named_chart_with_orders<Node: Key + Copy>(
  nodes: [Node],
  pairs: [(Node, Node)],
  orders: [(Node, Node)],
  width: Int,
) -> List<Interval>? {
  claim if succeeds and result is some(bars) {
    is_solution(nodes.size, by_position(nodes, pairs), by_position(nodes, orders), bars)
  }

  claim if fails ChartError(error) { error is not :bad_interval(_) }

  :timeline(timeline) = arrange_named_with_orders(nodes, pairs, orders) else return none
  fit_to_width(timeline.intervals(), width)
}

// A site's whole list is refused on a page with fewer columns than it has points.
pub fn fit_timeline(timeline: Timeline, width: Int) -> List<Interval> {
  claim succeeds == (1 <= width <= 1 << 30 and count_points(timeline.intervals()) <= width)

  fit_to_width(timeline.intervals(), width)
}
