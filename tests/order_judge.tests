// Judges the answer to some pairs and orders, by the slow models.

import ../overlaps { Interval, arrange, arrange_with_orders }
import ./graphs { has_link }
import ./model { Model }
import ./order_model { OrderModel }
import ./plain { is_plain_arrangement }

fn keeps(intervals: [Interval], orders: [(Int, Int)]) -> Bool {
  orders.all(((a, b)) => intervals[a].last < intervals[b].first)
}

// Holds the answer to the rules in NOTES.md and README.md, and returns whether it's a timeline.
pub fn judged_fit(size: Size, pairs: [(Int, Int)], orders: [(Int, Int)]) -> Bool {
  model = OrderModel.new(size, pairs)
  unordered = arrange(size, pairs)
  answer = arrange_with_orders(size, pairs, orders)
  match answer {
    :timeline(timeline) => {
      intervals = timeline.intervals()
      expect is_plain_arrangement(size, pairs, intervals) and keeps(intervals, orders)
      expect Model.new(size, pairs).has_a_point_for_each_group(:intervals(copy intervals))
      expect unordered is :intervals(plain) and (plain == intervals) == keeps(plain, orders)
    }
    :conflict(positions) => {
      expect unordered is :intervals(_) and model.is_conflict(orders, positions)
      if orders.find_where(((a, b)) => a == b or has_link(pairs, a, b)) is some(at) {
        expect positions == [at]
      }
    }
    :bare_loop(nodes) => expect unordered == :bare_loop(nodes)
    :triple(triple) => expect unordered == :triple(triple)
  }

  answer is :timeline(_)
}
