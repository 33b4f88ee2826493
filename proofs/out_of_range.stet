// Shows that no number can stop a caller. A call's own `claim never panics` doesn't, since a
// parameter with a narrower type than Int is tested on the caller's line, before the call begins.

part of proved

pub fn arrange_any_count(count: Int, pairs: [(Int, Int)]) {
  claim never panics
  claim if not (0 <= count <= 1 << 30) { fails }
  claim if not (0 <= count <= 1 << 30) and are_in_range(count, pairs) {
    fails InputError(error) and error is :too_large
  }

  _ = arrange(count, pairs)
}

pub fn arrange_any_count_with_orders(count: Int, pairs: [(Int, Int)], orders: [(Int, Int)]) {
  claim never panics
  claim if not (0 <= count <= 1 << 30) { fails }
  claim if not (0 <= count <= 1 << 30)
      and are_in_range(count, pairs)
      and are_in_range(count, orders)
      and orders.size <= 1 << 30 {
    fails InputError(error) and error is :too_large
  }

  _ = arrange_with_orders(count, pairs, orders)
}

pub fn ask_about_any_nodes(timeline: Timeline, a: Int, b: Int) {
  claim never panics

  _ = timeline.verdict(a, b) catch _ {}
  _ = timeline.verdicts(a)
}

pub fn fit_to_any_width(first: Int, last: Int, width: Int) {
  claim never panics

  _ = fit_to_width([Interval { first, last }], width)
}
