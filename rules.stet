// What an answer means, in the words of SPEC.md, and the errors for bad input. The claims are
// written in terms of these spec functions, which the code that finds or checks an answer never
// calls.

pub module

import json { Json }

// `intervals` has one for each node, in the nodes' order. The other cases are refusals. `bare_loop`
// lists four or more nodes, each linked to the next and the last to the first, with no shortcut.
pub type Answer<Node> = intervals(List<Interval>) | bare_loop(List<Node>) | triple(Triple<Node>)

// A stretch of the line. Both ends belong to it, so intervals that only touch do overlap.
pub data Interval { first: Int, last: Int }

Interval is Json

// Three nodes, and a path between each pair that avoids the third and its neighbors. On a line, one
// of the three would lie between the others, and their path couldn't get past it. The usual name is
// an asteroidal triple. Each path includes its two ends.
pub data Triple<Node> {
  a: Node,
  b: Node,
  c: Node,
  a_to_b: List<Node>,
  b_to_c: List<Node>,
  c_to_a: List<Node>,
}

// This is the most nodes, and the most pairs, that the graph library's Network can hold. A line has
// no more points than nodes. Some rules write it as `1 << 30`, so that a change here can't quietly
// change what callers are promised.
pub const max_size = 1 << 30

// No list in a Stet program has more items than this, but one in a proof can. So a lemma says this
// of a list that has to stand for a real one. It's no limit on the caller's input.
internal const max_list_size = 1 << 48

// `unknown_node` holds the position of the first pair that names a node that doesn't exist, and
// `repeated_node` the position of the first name in a list of nodes that's there already.
// `too_large` is for a negative count too, since a new case would break a caller's `match`.
pub type InputError = unknown_node(Int) | repeated_node(Int) | too_large

InputError is Shown {
  fn text(self) -> Text {
    match self {
      :unknown_node(at) => "the pair at index {at} names a node that doesn't exist"
      :repeated_node(at) => "the node at index {at} has the same name as an earlier one"
      :too_large => "the number of nodes or pairs isn't from 0 to {max_size}"
    }
  }
}

// Whether the two nodes were given as a pair, in either order.
pub spec fn are_linked<Node: Exact + Equal>(pairs: [(Node, Node)], a: Node, b: Node) -> Bool {
  any pair in pairs {
    (pair.0 == a and pair.1 == b) or (pair.0 == b and pair.1 == a)
  }
}

pub spec fn are_in_range(node_count: Int, pairs: [(Int, Int)]) -> Bool {
  every pair in pairs { 0 <= pair.0 < node_count and 0 <= pair.1 < node_count }
}

// The error names the first pair that has an unknown node. If there's none, a size is out of range.
pub spec fn is_right_error(node_count: Int, pairs: [(Int, Int)], error: InputError) -> Bool {
  match error {
    :unknown_node(at) => 0 <= at < pairs.size
      and are_in_range(node_count, pairs[..at])
      and not (0 <= pairs[at].0 < node_count and 0 <= pairs[at].1 < node_count)
    :repeated_node(_) => false
    :too_large => are_in_range(node_count, pairs)
      and (not (0 <= node_count <= max_size) or pairs.size > max_size)
  }
}

// Whether some point is in both.
pub spec fn overlap(a: Interval, b: Interval) -> Bool {
  max(a.first, b.first) <= min(a.last, b.last)
}

// Each node has an interval, and two overlap exactly when their nodes are linked.
pub spec fn is_arrangement(node_count: Int, pairs: [(Int, Int)], intervals: [Interval]) -> Bool {
  intervals.size == node_count
    and (every interval in intervals { interval.first <= interval.last })
    and every a in 0..node_count {
      every b in 0..node_count {
        a == b or overlap(intervals[a], intervals[b]) == are_linked(pairs, a, b)
      }
    }
}

// The points are numbered from 0, and between each and the next, one interval ends and one begins.
pub spec fn has_no_spare_points(intervals: [Interval]) -> Bool {
  opaque
  every interval in intervals {
    0 <= interval.first <= interval.last
      and interval.last < 1 << 30
      and every point in 0..interval.last {
        one_ends_at(intervals, point) and one_begins_at(intervals, point + 1)
      }
  }
}

pub spec fn one_begins_at(intervals: [Interval], point: Int) -> Bool {
  any interval in intervals { interval.first == point }
}

pub spec fn one_ends_at(intervals: [Interval], point: Int) -> Bool {
  any interval in intervals { interval.last == point }
}

// Four or more different nodes, of which two are linked exactly when they're next to each other in
// the list, or are its first and last.
pub spec fn is_bare_loop(node_count: Int, pairs: [(Int, Int)], nodes: [Int]) -> Bool {
  nodes.size >= 4
    and (every node in nodes { 0 <= node < node_count })
    and every j in 0..nodes.size {
      every i in 0..j {
        nodes[i] != nodes[j]
          and are_linked(pairs, nodes[i], nodes[j])
            == (j == i + 1 or (i == 0 and j == nodes.size - 1))
      }
    }
}

pub spec fn has_bare_loop(node_count: Int, pairs: [(Int, Int)]) -> Bool {
  any nodes: List<Int> { is_bare_loop(node_count, pairs, nodes) }
}

pub spec fn is_triple(node_count: Int, pairs: [(Int, Int)], triple: Triple<Int>) -> Bool {
  is_path(node_count, pairs, triple.a_to_b, triple.a, triple.b)
    and is_path(node_count, pairs, triple.b_to_c, triple.b, triple.c)
    and is_path(node_count, pairs, triple.c_to_a, triple.c, triple.a)
    and avoids(pairs, triple.a_to_b, triple.c)
    and avoids(pairs, triple.b_to_c, triple.a)
    and avoids(pairs, triple.c_to_a, triple.b)
}

pub spec fn is_path(node_count: Int, pairs: [(Int, Int)], path: [Int], from: Int, to: Int) -> Bool {
  path.size > 0
    and path[0] == from
    and path[path.size - 1] == to
    and (every node in path { 0 <= node < node_count })
    and every at in 1..path.size { are_linked(pairs, path[at - 1], path[at]) }
}

// Whether a path keeps away from a node and its neighbors.
pub spec fn avoids<Node: Exact + Equal>(pairs: [(Node, Node)], path: [Node], third: Node) -> Bool {
  every node in path { node != third and not are_linked(pairs, third, node) }
}

pub spec fn is_right(node_count: Int, pairs: [(Int, Int)], answer: Answer<Int>) -> Bool {
  match answer {
    :intervals(intervals) => is_arrangement(node_count, pairs, intervals)
    :bare_loop(nodes) => is_bare_loop(node_count, pairs, nodes)
    :triple(triple) => is_triple(node_count, pairs, triple)
  }
}

// A loop's path is all but its last node, which is the one that it goes around.
pub spec fn has_shortest_paths(node_count: Int, pairs: [(Int, Int)], answer: Answer<Int>) -> Bool {
  match answer {
    :intervals(_) => true
    :bare_loop(nodes) => nodes.size > 0
      and is_shortest(node_count, pairs, nodes[..nodes.size - 1], nodes[nodes.size - 1])
    :triple(triple) => is_shortest(node_count, pairs, triple.a_to_b, triple.c)
      and is_shortest(node_count, pairs, triple.b_to_c, triple.a)
      and is_shortest(node_count, pairs, triple.c_to_a, triple.b)
  }
}

// No shorter path has the same ends, and avoids the third node between them.
pub spec fn is_shortest(node_count: Int, pairs: [(Int, Int)], path: [Int], third: Int) -> Bool {
  path.size > 0 and every other: List<Int> {
    if is_path(node_count, pairs, other, path[0], path[path.size - 1])
        and avoids_between_ends(pairs, other, third) {
      path.size <= other.size
    }
  }
}

pub spec fn avoids_between_ends<Node: Exact + Equal>(
  pairs: [(Node, Node)],
  path: [Node],
  third: Node,
) -> Bool {
  every at in 1..path.size - 1 { path[at] != third and not are_linked(pairs, third, path[at]) }
}
