// Sites with names or orders, for the tests to share.

import random { Rng }
import ../overlaps {
  Interval, NamedTimeline, Timeline, arrange_named, arrange_named_with_orders, arrange_with_orders,
}
import ./graphs { Pairs }

const styles: List<Text> = ["plain", "corded", "glazed"]
const found_together: List<(Text, Text)> = [("plain", "corded"), ("corded", "glazed")]

pub fn pottery() -> List<Interval> {
  :intervals(intervals) = arrange_named(styles, found_together) else panic("refused")
  intervals
}

pub fn pottery_timeline(orders: [(Text, Text)]) -> NamedTimeline<Text> {
  answer = arrange_named_with_orders(styles, found_together, orders)
  :timeline(timeline) = answer else panic("refused")
  timeline
}

pub fn timeline_of(size: Size, pairs: [(Int, Int)], orders: [(Int, Int)]) -> Timeline {
  :timeline(timeline) = arrange_with_orders(size, pairs, orders) else panic("refused")
  timeline
}

pub fn has_timeline(size: Size, pairs: [(Int, Int)], orders: [(Int, Int)]) -> Bool {
  arrange_with_orders(size, pairs, orders) is :timeline(_)
}

// Draws fewer than `limit` orders, and leaves out each that can't be kept with those before it.
pub fn random_orders<E>(
  edit rng: Rng,
  size: Size,
  limit: Size,
  can_keep: fn([(Int, Int)]) -> Bool fails E,
) -> Pairs fails E {
  var orders = Pairs()
  for _ in 0..rng.below(limit) {
    order = (rng.below(size), rng.below(size))
    if can_keep(orders + [order]) { orders.push(order) }
  }

  orders
}
