// Shows that the kind of answer depends only on the graph, and not on how it was written down.

part of proved

// `numbers` gives each node's number in the other pairs, and `back` undoes that.
pub fn renumbered_kinds_agree(
  numbers: [Int],
  back: [Int],
  pairs: [(Int, Int)],
  other_pairs: [(Int, Int)],
) -> Bool {
  proved require undoes(back, numbers),
    undoes(numbers, back),
    is_renumbering(numbers, pairs, other_pairs)
  claim if succeeds { result }

  answer = arrange(numbers.size, pairs)
  other = arrange(numbers.size, other_pairs)
  proof renumbering_keeps_kind(numbers, back, pairs, other_pairs, answer, other)
  proof renumbering_keeps_kind(back, numbers, other_pairs, pairs, other, answer)
  are_same_kind(answer, other)
}

// The names may be in another order, and the pairs may be reordered, flipped or repeated.
pub fn reordered_kinds_agree<Node: Key + Copy>(
  nodes: [Node],
  pairs: [(Node, Node)],
  other_nodes: [Node],
  other_pairs: [(Node, Node)],
) -> Bool {
  proved require is_same_graph(nodes, pairs, other_nodes, other_pairs)
  claim if succeeds { result }

  answer = arrange_named(nodes, pairs)
  other = arrange_named(other_nodes, other_pairs)
  proof reordering_keeps_kind(nodes, pairs, other_nodes, other_pairs, answer, other)
  proof reordering_keeps_kind(other_nodes, other_pairs, nodes, pairs, other, answer)
  are_same_kind(answer, other)
}

fn are_same_kind<Node>(a: Answer<Node>, b: Answer<Node>) -> Bool {
  match a {
    :intervals(_) => b is :intervals(_)
    :bare_loop(_) => b is :bare_loop(_)
    :triple(_) => b is :triple(_)
  }
}

spec fn undoes(back: [Int], numbers: [Int]) -> Bool {
  back.size == numbers.size
    and every node, number in numbers { 0 <= number < back.size and back[number] == node }
}

spec fn is_renumbering(numbers: [Int], pairs: [(Int, Int)], other_pairs: [(Int, Int)]) -> Bool {
  every a in 0..numbers.size {
    every b in 0..numbers.size {
      a == b or are_linked(pairs, a, b) == are_linked(other_pairs, numbers[a], numbers[b])
    }
  }
}

spec fn is_same_graph<Node: Equal>(
  nodes: [Node],
  pairs: [(Node, Node)],
  other_nodes: [Node],
  other_pairs: [(Node, Node)],
) -> Bool {
  (every name in nodes { other_nodes.has(name) })
    and (every name in other_nodes { nodes.has(name) })
    and every a in nodes {
      every b in nodes {
        a == b or are_linked(pairs, a, b) == are_linked(other_pairs, a, b)
      }
    }
}

// One graph's intervals fit the other too, and its loop is one of the other's.
proof fn renumbering_keeps_kind(
  numbers: [Int],
  back: [Int],
  pairs: [(Int, Int)],
  other_pairs: [(Int, Int)],
  answer: Answer<Int>,
  other: Answer<Int>,
) {
  require undoes(back, numbers), undoes(numbers, back), is_renumbering(numbers, pairs, other_pairs)
  require is_right(numbers.size, pairs, answer), is_right(numbers.size, other_pairs, other)
  claim if answer is :intervals(_) { other is :intervals(_) }
  claim if answer is :bare_loop(_) { has_bare_loop(numbers.size, other_pairs) }

  if answer is :intervals(intervals) {
    moved = back.map(node => intervals[node])
    if other is :bare_loop(nodes) { loop_rules_out(numbers.size, other_pairs, nodes, moved) }
    if other is :triple(triple) { triple_rules_out(numbers.size, other_pairs, triple, moved) }
  }

  if answer is :bare_loop(nodes) {
    prove is_bare_loop(numbers.size, other_pairs, nodes.map(node => numbers[node]))
  }
}

proof fn reordering_keeps_kind<Node: Equal>(
  nodes: [Node],
  pairs: [(Node, Node)],
  other_nodes: [Node],
  other_pairs: [(Node, Node)],
  answer: Answer<Node>,
  other: Answer<Node>,
) {
  require is_same_graph(nodes, pairs, other_nodes, other_pairs),
    are_distinct(other_nodes),
    are_known(other_nodes, other_pairs)
  require is_right_by_name(nodes, pairs, answer), is_right_by_name(other_nodes, other_pairs, other)
  claim if answer is :intervals(_) { other is :intervals(_) }
  claim if answer is :bare_loop(_) { has_bare_loop_by_name(other_nodes, other_pairs) }

  if answer is :intervals(intervals) {
    moved = other_nodes.map(name => intervals[position(nodes, name)])
    if other is :bare_loop(names) { named_loop_rules_out(other_nodes, other_pairs, names, moved) }
    if other is :triple(triple) {
      named_triple_rules_out(other_nodes, other_pairs, triple, moved)
    }
  }
}
