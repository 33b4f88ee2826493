// Refuses bad pairs, orders and intervals, before any work is done on them. Two kinds of fault are
// found by the work itself: a bad name by names.stet, as it numbers them, and a size that's out of
// range by `Links.new`, as it builds the graph.

import ./chart_rules { ChartError, max_width }
import ./order_rules { OrderError }
import ./rules { InputError, Interval, max_size }

pub fn validate_pairs(node_count: Int, pairs: [(Int, Int)]) {
  if find_stray(node_count, pairs) is some(at) { fail InputError.unknown_node(at) }
}

// A fault of the orders is reported after a stray pair, but before a bad size. `Links.new` finds
// both of those in one go, so this has to come before it, and look at the pairs too.
pub fn validate_orders(node_count: Int, pairs: [(Int, Int)], orders: [(Int, Int)]) {
  validate_pairs(node_count, pairs)
  if find_stray(node_count, orders) is some(at) { fail OrderError.unknown_in_order(at) }
  if orders.size > max_size { fail OrderError.too_many_orders }
}

pub fn validate_chart(intervals: [Interval], width: Int) {
  claim if succeeds { 1 <= width <= max_width and intervals.all(is_valid_interval) }

  if not (1 <= width <= max_width) { fail ChartError.bad_width }
  if intervals.find_where(each => not is_valid_interval(each)) is some(at) {
    fail ChartError.bad_interval(at)
  }
}

pub fn is_valid_interval(interval: Interval) -> Bool {
  0 <= interval.first <= interval.last < max_size
}

// The position of the first pair or order that names a node that doesn't exist.
fn find_stray(node_count: Int, pairs: [(Int, Int)]) -> Int? {
  pairs.find_where(((a, b)) => not (0 <= a < node_count and 0 <= b < node_count))
}
