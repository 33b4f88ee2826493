// Fitting intervals to a width, as a caller sees it.

import random
import ../overlaps { ChartError, Interval, arrange, arrange_with_orders, fit_to_width }
import ./graphs { Pairs, chain, each_graph, random_overlaps, ring }
import ./intervals { ends_of, intervals_of }
import ./plain { is_plain_arrangement }
import ./sites { has_timeline, pottery, pottery_timeline, random_orders, timeline_of }

fn bars(intervals: [Interval], width: Int) -> Pairs { ends_of(fit_to_width(intervals, width)) }

fn arranged(size: Size, pairs: [(Int, Int)]) -> List<Interval> {
  :intervals(intervals) = arrange(size, pairs) else panic("refused")
  intervals
}

test "the columns are shared evenly, and each point's start is rounded down" {
  expect bars(pottery(), 10) == [(0, 4), (0, 9), (5, 9)]
  expect bars(pottery(), 5) == [(0, 1), (0, 4), (2, 4)]
}

test "a named timeline is fitted, and stays as it was" {
  timeline = pottery_timeline([("glazed", "plain")])
  expect bars(timeline.intervals(), 5) == [(2, 4), (0, 4), (0, 1)]
  expect timeline.intervals() == intervals_of([(1, 1), (0, 1), (0, 0)])
  expect timeline.verdict("plain", "glazed") == :after
}

test "a numbered timeline is fitted" {
  timeline = timeline_of(6, chain(5), [(0, 2), (5, 0)])
  expect bars(timeline.intervals(), 12) == [(2, 3), (2, 6), (4, 8), (7, 11), (9, 11), (0, 1)]
}

test "one point gets every column, and no nodes get no bars" {
  width = each(1, 80)
  expect bars(arranged(3, ring(3)), width) == [(0, width - 1), (0, width - 1), (0, width - 1)]
  expect bars(arranged(0, []), width) == []
}

test "the widest page works, even with the most points" {
  expect bars(pottery(), 1_073_741_824)
    == [(0, 536_870_911), (0, 1_073_741_823), (536_870_912, 1_073_741_823)]

  far_apart: Pairs = [(0, 0), (1_073_741_823, 1_073_741_823)]
  expect bars(intervals_of(far_apart), 1_073_741_824) == far_apart
}

test "a width that's out of range is an error, even with no nodes" {
  width = each(0, -3, 1_073_741_825, Int.min_value(), Int.max_value())
  expect fit_to_width(pottery(), width) fails :bad_width
  expect fit_to_width(arranged(0, []), width) fails :bad_width
}

test "a site needs a column for each point, however many nodes there are" {
  expect fit_to_width(pottery(), 1) fails :too_narrow(2)
  expect fit_to_width(pottery(), 2) == pottery()
}

test "a caller's own list is fitted from its lowest point to its highest" {
  own = intervals_of([(9, 9), (5, 6)])
  expect bars(own, 10) == [(8, 9), (0, 3)]
  expect bars(own, 4) == [(3, 3), (0, 0)]
  expect fit_to_width(own, 2) fails :too_narrow(5)
}

test "years are fitted to a page with fewer columns than there are years" {
  years = intervals_of([(1200, 1500), (1400, 1800)])
  expect bars(years, 80) == [(0, 39), (26, 79)]
  expect bars(years, 2) == [(0, 0), (0, 1)]
  expect fit_to_width(years, 1) fails :too_narrow(601)
}

test "bars are fitted again to a narrower page" {
  expect bars(intervals_of([(0, 4), (0, 9), (5, 9)]), 5) == [(0, 1), (0, 4), (2, 4)]
}

test "a page is too narrow if bars would lose their overlap, but not if they never had one" {
  touching = intervals_of([(1200, 1499), (1499, 1800)])
  expect fit_to_width(touching, 80) fails :too_narrow(601)
  expect bars(touching, 301) == [(0, 149), (149, 300)]
  expect bars(intervals_of([(1200, 1500), (1501, 1800)]), 80) == [(0, 39), (40, 79)]
}

test "a page can be refused though a narrower one works" {
  touching = intervals_of([(0, 2), (2, 4)])
  expect bars(touching, 2) == [(0, 0), (0, 1)]
  expect fit_to_width(touching, 3) fails :too_narrow(5)
  expect bars(touching, 4) == [(0, 1), (1, 3)]
}

test "the longest line fits the narrowest page" {
  expect bars(intervals_of([(0, 1_073_741_823)]), 1) == [(0, 0)]
}

test "a page is too narrow if a bar would have no column" {
  expect fit_to_width(arranged(100, chain(100)), 80) fails :too_narrow(99)
  expect fit_to_width(intervals_of([(0, 0), (98, 98)]), 80) fails :too_narrow(99)
}

test "a bad width is reported first, then the first bad interval, and then a narrow page" {
  bad = each((3, 2), (-1, 0), (0, 1 << 30), (Int.min_value(), Int.max_value()))
  own = intervals_of([(0, 9), bad, (1, 0)])
  expect fit_to_width(own, 0) fails :bad_width
  expect fit_to_width(own, 1) fails :bad_interval(1)
}

expect "{ChartError.bad_width}" == "the width isn't from 1 to 1073741824"

expect "{ChartError.too_narrow(25)}"
  == "that width would lose a bar or an overlap, but 25 would work"

expect "{ChartError.bad_interval(3)}"
  == "the interval at index 3 runs backward or outside 0 to 1073741823"

// A slow model, which gives each column to the last point that has begun by then. It returns none
// if that leaves a node with no column, or changes which bars overlap.
fn model_chart(intervals: [Interval], line: Interval, width: Size) -> List<Interval>? {
  point_count = line.last - line.first + 1
  var owners = List.filled(width, 0), chart = List<Interval>()
  for point in 0..point_count {
    for column in point * width / point_count..width { owners[column] = line.first + point }
  }

  for interval in intervals {
    first = try owners.find_where(point => interval.first <= point <= interval.last)
    last = try owners.find_last_where(point => interval.first <= point <= interval.last)
    chart.push(Interval { first, last })
  }

  for a in 0..chart.size {
    for b in 0..a {
      if meet(chart[a], chart[b]) != meet(intervals[a], intervals[b]) { return none }
    }
  }

  chart
}

fn meet(a: Interval, b: Interval) -> Bool { a.first <= b.last and b.first <= a.last }

// Holds a timeline's chart to the model, and to the rules in NOTES.md.
fn expect_right_chart(size: Size, pairs: [(Int, Int)], orders: [(Int, Int)], width: Size) {
  :timeline(timeline) = arrange_with_orders(size, pairs, orders) else return
  intervals = timeline.intervals()
  point_count = Set.of(intervals.map(interval => interval.last)).size
  expected = model_chart(intervals, Interval { first: 0, last: point_count - 1 }, width) else {
    expect fit_to_width(intervals, width) fails ChartError.too_narrow(point_count)
    return
  }

  chart = fit_to_width(intervals, width)
  expect chart == expected
  expect chart.all(bar => 0 <= bar.first <= bar.last and bar.last < width)
  expect chart.any(bar => bar.first == 0) and chart.any(bar => bar.last == width - 1)
  expect is_plain_arrangement(size, pairs, chart)
  expect orders.all(((a, b)) => chart[a].last < chart[b].first)
}

test "every graph of five nodes gets a right chart on narrow pages, with and without orders" {
  orders: Pairs = each([], [(1, 0)], [(1, 0), (3, 2)])
  each_graph(5, pairs => {
    for width in 1..=8 { expect_right_chart(5, pairs, orders, width) }
  })
}

test "a site of 40 styles gets a right chart at any width" (seed: u64) {
  var rng = random.new(seed)
  pairs = random_overlaps(edit rng, 40)
  orders = random_orders(edit rng, 40, 6, drawn => has_timeline(40, pairs, drawn))
  expect_right_chart(40, pairs, orders, 1 + rng.below(120))
}

fn expect_model_chart(own: [Interval], width: Size) {
  ends = own.map(interval => interval.first) + own.map(interval => interval.last)
  line = Interval { first: ends.min() else return, last: ends.max() else return }
  if model_chart(own, line, width) is some(expected) {
    expect fit_to_width(own, width) == expected
  } else {
    expect fit_to_width(own, width) fails ChartError.too_narrow(line.last - line.first + 1)
  }
}

test "any three intervals on a short line are refused only if sharing would spoil their chart" {
  var possible = List<Interval>()
  for last in 3..10 {
    for first in 3..=last { possible.push(Interval { first, last }) }
  }

  width = each(1..=8)
  for a in possible {
    for b in possible {
      for c in possible { expect_model_chart([a, b, c], width) }
    }
  }
}

test "a caller's own years are refused only if sharing would spoil their chart" (seed: u64) {
  var rng = random.new(seed)
  years = List.filled_by(1 + rng.below(12), _ => {
    first = 1200 + rng.below(300)
    Interval { first, last: first + rng.below(300) }
  })

  for _ in 0..5 { expect_model_chart(years, 1 + rng.below(200)) }
}
