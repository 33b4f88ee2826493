// What an answer or an error means when the nodes have names. These speak only of the caller's own
// names and pairs, and not of the numbers that the search gives them.

import ./order_rules { OrderError }
import ./rules {
  Answer, InputError, Interval, Triple, are_linked, avoids, avoids_between_ends, max_size, overlap,
}

pub spec fn are_distinct<Node: Equal>(nodes: [Node]) -> Bool {
  every j in 0..nodes.size {
    every i in 0..j { nodes[i] != nodes[j] }
  }
}

pub spec fn are_known<Node: Equal>(nodes: [Node], pairs: [(Node, Node)]) -> Bool {
  every pair in pairs { nodes.has(pair.0) and nodes.has(pair.1) }
}

// The first repeated name is reported before the first pair with an unknown name, and both before
// the input's size.
pub spec fn is_right_error_by_name<Node: Equal>(
  nodes: [Node],
  pairs: [(Node, Node)],
  error: InputError,
) -> Bool {
  match error {
    :repeated_node(at) =>
      0 <= at < nodes.size and are_distinct(nodes[..at]) and nodes[..at].has(nodes[at])
    :unknown_node(at) => are_distinct(nodes)
      and 0 <= at < pairs.size
      and are_known(nodes, pairs[..at])
      and not (nodes.has(pairs[at].0) and nodes.has(pairs[at].1))
    :too_large =>
      are_distinct(nodes) and are_known(nodes, pairs) and max(nodes.size, pairs.size) > max_size
  }
}

// An order's unknown name is reported after those faults, and before any size.
pub spec fn is_right_order_error_by_name<Node: Equal>(
  nodes: [Node],
  pairs: [(Node, Node)],
  orders: [(Node, Node)],
  error: OrderError,
) -> Bool {
  are_distinct(nodes) and are_known(nodes, pairs) and match error {
    :unknown_in_order(at) => 0 <= at < orders.size
      and are_known(nodes, orders[..at])
      and not (nodes.has(orders[at].0) and nodes.has(orders[at].1))
    :too_many_orders => are_known(nodes, orders) and orders.size > max_size
  }
}

pub spec fn is_right_by_name<Node: Equal>(
  nodes: [Node],
  pairs: [(Node, Node)],
  answer: Answer<Node>,
) -> Bool {
  match answer {
    :intervals(intervals) => is_arrangement_by_name(nodes, pairs, intervals)
    :bare_loop(names) => is_bare_loop_by_name(nodes, pairs, names)
    :triple(triple) => is_triple_by_name(nodes, pairs, triple)
  }
}

// The intervals are in the order of the names, and two overlap exactly when their names are linked.
pub spec fn is_arrangement_by_name<Node: Equal>(
  nodes: [Node],
  pairs: [(Node, Node)],
  intervals: [Interval],
) -> Bool {
  intervals.size == nodes.size
    and (every interval in intervals { interval.first <= interval.last })
    and every a in 0..nodes.size {
      every b in 0..nodes.size {
        a == b or overlap(intervals[a], intervals[b]) == are_linked(pairs, nodes[a], nodes[b])
      }
    }
}

pub spec fn is_bare_loop_by_name<Node: Equal>(
  nodes: [Node],
  pairs: [(Node, Node)],
  names: [Node],
) -> Bool {
  names.size >= 4 and (every name in names { nodes.has(name) }) and every j in 0..names.size {
    every i in 0..j {
      names[i] != names[j]
        and are_linked(pairs, names[i], names[j])
          == (j == i + 1 or (i == 0 and j == names.size - 1))
    }
  }
}

pub spec fn is_triple_by_name<Node: Equal>(
  nodes: [Node],
  pairs: [(Node, Node)],
  triple: Triple<Node>,
) -> Bool {
  is_path_by_name(nodes, pairs, triple.a_to_b, triple.a, triple.b)
    and is_path_by_name(nodes, pairs, triple.b_to_c, triple.b, triple.c)
    and is_path_by_name(nodes, pairs, triple.c_to_a, triple.c, triple.a)
    and avoids(pairs, triple.a_to_b, triple.c)
    and avoids(pairs, triple.b_to_c, triple.a)
    and avoids(pairs, triple.c_to_a, triple.b)
}

pub spec fn is_path_by_name<Node: Equal>(
  nodes: [Node],
  pairs: [(Node, Node)],
  path: [Node],
  from: Node,
  to: Node,
) -> Bool {
  path.size > 0
    and path[0] == from
    and path[path.size - 1] == to
    and (every name in path { nodes.has(name) })
    and every at in 1..path.size { are_linked(pairs, path[at - 1], path[at]) }
}

pub spec fn has_bare_loop_by_name<Node: Equal>(nodes: [Node], pairs: [(Node, Node)]) -> Bool {
  any names: List<Node> { is_bare_loop_by_name(nodes, pairs, names) }
}

pub spec fn has_shortest_paths_by_name<Node: Equal>(
  nodes: [Node],
  pairs: [(Node, Node)],
  answer: Answer<Node>,
) -> Bool {
  match answer {
    :intervals(_) => true
    :bare_loop(names) => names.size > 0
      and is_shortest_by_name(nodes, pairs, names[..names.size - 1], names[names.size - 1])
    :triple(triple) => is_shortest_by_name(nodes, pairs, triple.a_to_b, triple.c)
      and is_shortest_by_name(nodes, pairs, triple.b_to_c, triple.a)
      and is_shortest_by_name(nodes, pairs, triple.c_to_a, triple.b)
  }
}

pub spec fn is_shortest_by_name<Node: Equal>(
  nodes: [Node],
  pairs: [(Node, Node)],
  path: [Node],
  third: Node,
) -> Bool {
  path.size > 0 and every other: List<Node> {
    if is_path_by_name(nodes, pairs, other, path[0], path[path.size - 1])
        and avoids_between_ends(pairs, other, third) {
      path.size <= other.size
    }
  }
}
