// What's handed to orders/ once the pairs are known to fit. It's a type, since a `proved require`
// on a `pub` function would make even a caller with no claims prove the whole search in its
// release.

import ./rules { Interval, are_in_range, has_no_spare_points, is_arrangement }

// The intervals fit the pairs, but may not keep the orders yet.
pub type Arranged {
  pub readonly intervals: [Interval],
  pub readonly pairs: [(Int, Int)],
  pub readonly orders: [(Int, Int)],
}
  claim is_arrangement(@intervals.size, @pairs, @intervals), has_no_spare_points(@intervals)
  claim are_in_range(@intervals.size, @orders)

internal fn Arranged.new(
  intervals: [Interval],
  pairs: [(Int, Int)],
  orders: [(Int, Int)],
) -> Arranged {
  proved require is_arrangement(intervals.size, pairs, intervals), has_no_spare_points(intervals)
  proved require are_in_range(intervals.size, orders)

  Arranged { intervals, pairs, orders }
}
