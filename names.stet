// Translates between the caller's names for nodes and their positions in the caller's list.

part proofs/names

import ./named_rules {
  are_distinct, are_known, has_bare_loop_by_name, has_shortest_paths_by_name, is_bare_loop_by_name,
  is_path_by_name, is_right_error_by_name, is_shortest_by_name, is_triple_by_name,
}
import ./order_rules { OrderError }
import ./rules {
  InputError, Triple, are_linked, avoids, avoids_between_ends, has_bare_loop, has_shortest_paths,
  is_bare_loop, is_path, is_shortest, is_triple, max_list_size,
}

// A name that's listed twice is refused, since a pair couldn't say which of the two it means.
pub fn numbers_of<Node: Key + Copy>(nodes: [Node]) -> Map<Node, Int> {
  claim succeeds == are_distinct(nodes)
  claim if succeeds { are_numbers_of(nodes, result) }
  claim if fails InputError(error) {
    error is :repeated_node(_) and is_right_error_by_name(nodes, [], error)
  }

  var numbers = Map<Node, Int>()
  for at, node in nodes {
    invariant every i in 0..at { numbers.get(nodes[i]) == i }
    invariant every name, i in numbers { 0 <= i < at and nodes[i] == name }

    if numbers.put(node, at) is not none { fail InputError.repeated_node(at) }
  }

  numbers
}

pub fn number_pairs<Node: Key + Copy>(
  numbers: Map<Node, Int>,
  pairs: [(Node, Node)],
) -> List<(Int, Int)> {
  look_up(numbers, pairs, at => InputError.unknown_node(at))
}

pub fn number_orders<Node: Key + Copy>(
  numbers: Map<Node, Int>,
  orders: [(Node, Node)],
) -> List<(Int, Int)> {
  look_up(numbers, orders, at => OrderError.unknown_in_order(at))
}

// It fails with `unknown_at` of the first position that has an unknown name.
fn look_up<Node: Key + Copy, Unknown: Plain>(
  numbers: Map<Node, Int>,
  named: [(Node, Node)],
  unknown_at: pure fn(Int) -> Unknown,
) -> List<(Int, Int)> fails Unknown {
  var numbered = List<(Int, Int)>()
  for at, (a, b) in named {
    invariant numbered.size == at and every i, pair in numbered {
      numbers.get(named[i].0) == pair.0 and numbers.get(named[i].1) == pair.1
    }

    first = numbers.get(a) else fail unknown_at(at)
    second = numbers.get(b) else fail unknown_at(at)
    numbered.push((first, second))
  }

  numbered
}

pub fn named_path<Node: Equal + Copy>(nodes: [Node], path: [Int]) -> List<Node> {
  claim are_named(nodes, path, result)

  path.map(at => nodes[at])
}

pub fn named_triple<Node: Equal + Copy>(nodes: [Node], triple: Triple<Int>) -> Triple<Node> {
  claim is_named_triple(nodes, triple, result)

  Triple {
    a: nodes[triple.a],
    b: nodes[triple.b],
    c: nodes[triple.c],
    a_to_b: named_path(nodes, triple.a_to_b),
    b_to_c: named_path(nodes, triple.b_to_c),
    c_to_a: named_path(nodes, triple.c_to_a),
  }
}
