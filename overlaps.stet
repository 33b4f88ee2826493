// Decides whether a graph of overlaps could come from stretches along one line. It returns such
// intervals, or a small structure that makes it impossible. It can also keep orders that are known,
// say which are certain, and fit the intervals to the width of a page.

pub module

import ./arranged { Arranged }
import ./chart_rules {
  are_in_same_order, can_fit, count_points, fills_page, is_right_chart_error, shares_evenly,
}
import ./checks { check_answer }
import ./inputs { validate_chart, validate_orders }
import ./links { Links }
import ./named_rules {
  are_distinct, are_known, has_bare_loop_by_name, has_shortest_paths_by_name, is_right_by_name,
  is_right_error_by_name, is_bare_loop_by_name, is_right_order_error_by_name, is_triple_by_name,
}
import ./named_timeline
import ./names {
  by_position, loop_carries_over, named_path, named_triple, no_loop_is_hidden, number_orders,
  number_pairs, numbering_is_by_position, numbers_of, triple_carries_over,
}
import ./order_rules { Outcome, is_conflict, is_right_order_error, keeps_orders }
import ./orders/timeline { keep_orders }
import ./rules {
  are_in_range, has_bare_loop, has_no_spare_points, has_shortest_paths, is_bare_loop, is_right,
  is_right_error, is_triple, max_size,
}
import ./search/answers { search }
import ./sharing { share_columns }

pub type Answer<Node> = rules.Answer<Node>
pub type Interval = rules.Interval
pub type Triple<Node> = rules.Triple<Node>
pub type InputError = rules.InputError

pub type OrderedAnswer = Outcome<Int, Timeline>
pub type NamedOrderedAnswer<Node: Key> = Outcome<Node, NamedTimeline<Node>>
pub type Timeline = timeline.Timeline
pub type NamedTimeline<Node: Key> = named_timeline.NamedTimeline<Node>
pub type Verdict = order_rules.Verdict
pub type OrderError = order_rules.OrderError
pub type UnknownNode = order_rules.UnknownNode

pub type ChartError = chart_rules.ChartError

// Gives each of the nodes `0..node_count` an interval, so that two overlap exactly when they're one
// of the pairs, or else shows why that can't be done. A pair may be in either order or repeated.
pub fn arrange(node_count: Int, pairs: [(Int, Int)]) -> Answer<Int> fails InputError {
  claim succeeds
    == (are_in_range(node_count, pairs) and 0 <= node_count <= max_size and pairs.size <= max_size)
  claim if succeeds { is_right(node_count, pairs, result) }
  claim if succeeds { has_shortest_paths(node_count, pairs, result) }
  claim if succeeds {
    (result is :bare_loop(_)) == has_bare_loop(node_count, pairs)
  }

  claim if succeeds and result is :intervals(intervals) { has_no_spare_points(intervals) }
  claim if fails InputError(error) { is_right_error(node_count, pairs, error) }
  claim never panics
  claim terminates

  given = Links.new(node_count, pairs)
  answer = search(given)

  // This is proved to pass. It still guards a build that skipped the proofs.
  if not check_answer(given, answer) { panic("the search found an answer that isn't right") }
  answer
}

// Like `arrange`, for nodes that have names or other keys. Intervals come in the order of `nodes`.
pub fn arrange_named<Node: Key + Copy>(nodes: [Node], pairs: [(Node, Node)]) -> Answer<Node>
    fails InputError {
  claim succeeds
    == (are_distinct(nodes) and are_known(nodes, pairs) and max(nodes.size, pairs.size) <= max_size)
  claim if succeeds { is_right_by_name(nodes, pairs, result) }
  claim if succeeds { has_shortest_paths_by_name(nodes, pairs, result) }
  claim if succeeds {
    (result is :bare_loop(_)) == has_bare_loop_by_name(nodes, pairs)
  }

  claim if succeeds and result is :intervals(intervals) { has_no_spare_points(intervals) }
  claim if fails InputError(error) { is_right_error_by_name(nodes, pairs, error) }
  claim never panics
  claim terminates

  numbered = number_pairs(numbers_of(nodes), pairs)
  proof no_loop_is_hidden(nodes, pairs, numbered)

  match take arrange(nodes.size, numbered) {
    :intervals(intervals) => :intervals(intervals)
    :bare_loop(around) => {
      names = named_path(nodes, around)
      proof loop_carries_over(nodes, pairs, numbered, around, names)
      :bare_loop(names)
    }
    :triple(triple) => {
      by_name = named_triple(nodes, triple)
      proof triple_carries_over(nodes, pairs, numbered, triple, by_name)
      :triple(by_name)
    }
  }
}

// Like `arrange`, but for each order (a, b) the intervals have a end before b begins. If the pairs
// fit and the orders can't all be kept, it shows which of them conflict. An order may be repeated.
pub fn arrange_with_orders(
  node_count: Int,
  pairs: [(Int, Int)],
  orders: [(Int, Int)],
) -> OrderedAnswer fails InputError | OrderError {
  claim succeeds
    == (are_in_range(node_count, pairs)
      and are_in_range(node_count, orders)
      and 0 <= node_count <= max_size
      and max(pairs.size, orders.size) <= max_size)
  claim if succeeds {
    match result {
      :timeline(found) => found.is_for(node_count, pairs, orders)
      :conflict(positions) => is_conflict(node_count, pairs, orders, positions)
      :bare_loop(nodes) => is_bare_loop(node_count, pairs, nodes)
      :triple(triple) => is_triple(node_count, pairs, triple)
    }
  }

  // The answer is that of `arrange`, unless that's intervals which break an order.
  claim if succeeds and arrange(node_count, pairs) returns plain {
    match plain {
      :intervals(intervals) => if keeps_orders(intervals, orders) {
        result is :timeline(found) and found.intervals() == intervals
      }
      :bare_loop(nodes) => result is :bare_loop(same) and same == nodes
      :triple(triple) => result is :triple(same) and same == triple
    }
  }

  claim if fails InputError(error) {
    is_right_error(node_count, pairs, error)
      and if error is :too_large { are_in_range(node_count, orders) }
  }

  claim if fails OrderError(error) { is_right_order_error(node_count, pairs, orders, error) }
  claim never panics
  claim terminates

  validate_orders(node_count, pairs, orders)

  match arrange(node_count, pairs) {
    :intervals(found) => keep_orders(Arranged.new(found, pairs, orders))
    :bare_loop(nodes) => :bare_loop(nodes)
    :triple(triple) => :triple(triple)
  }
}

// Like `arrange_with_orders`, for nodes that have names or other keys.
pub fn arrange_named_with_orders<Node: Key + Copy>(
  nodes: [Node],
  pairs: [(Node, Node)],
  orders: [(Node, Node)],
) -> NamedOrderedAnswer<Node> fails InputError | OrderError {
  claim succeeds
    == (are_distinct(nodes)
      and are_known(nodes, pairs)
      and are_known(nodes, orders)
      and max(nodes.size, max(pairs.size, orders.size)) <= max_size)
  claim if succeeds {
    match result {
      :timeline(found) => found.is_for(nodes, pairs, orders)
      :conflict(positions) =>
        is_conflict(nodes.size, by_position(nodes, pairs), by_position(nodes, orders), positions)
      :bare_loop(names) => is_bare_loop_by_name(nodes, pairs, names)
      :triple(triple) => is_triple_by_name(nodes, pairs, triple)
    }
  }

  claim if fails InputError(error) {
    is_right_error_by_name(nodes, pairs, error)
      and if error is :too_large { are_known(nodes, orders) }
  }

  claim if fails OrderError(error) { is_right_order_error_by_name(nodes, pairs, orders, error) }
  claim never panics
  claim terminates

  numbers = numbers_of(nodes)
  numbered = number_pairs(numbers, pairs)
  numbered_orders = number_orders(numbers, orders)
  proof numbering_is_by_position(nodes, pairs, numbered)
  proof numbering_is_by_position(nodes, orders, numbered_orders)

  match take arrange_with_orders(nodes.size, numbered, numbered_orders) {
    :timeline(found) => :timeline(NamedTimeline<Node>.new(found, numbers))
    :conflict(positions) => :conflict(positions)
    :bare_loop(around) => {
      names = named_path(nodes, around)
      proof loop_carries_over(nodes, pairs, numbered, around, names)
      :bare_loop(names)
    }
    :triple(triple) => {
      by_name = named_triple(nodes, triple)
      proof triple_carries_over(nodes, pairs, numbered, triple, by_name)
      :triple(by_name)
    }
  }
}

// Stretches the intervals of an answer or a timeline over the columns `0..width`, which are shared
// evenly among the line's points. It returns a bar for each interval, in the same order.
pub fn fit_to_width(intervals: [Interval], width: Int) -> List<Interval> fails ChartError {
  claim succeeds == can_fit(intervals, width)
  claim if succeeds { shares_evenly(intervals, width, result) }
  claim if succeeds { fills_page(result, width) }
  claim if succeeds { are_in_same_order(intervals, result) }

  // A site's whole list needs a column for each point.
  claim if succeeds and has_no_spare_points(intervals) { count_points(intervals) <= width }
  claim if fails ChartError(error) { is_right_chart_error(intervals, width, error) }
  claim never panics
  claim terminates

  validate_chart(intervals, width)
  share_columns(intervals, width)
}
