// Translates between the caller's names for nodes and their positions in the caller's list.

part proofs/names

import ./named_rules {
  are_distinct, are_known, has_bare_loop_by_name, has_shortest_paths_by_name, is_bare_loop_by_name,
  is_path_by_name, is_right_by_name, is_right_error_by_name, is_shortest_by_name, is_triple_by_name,
}
import ./rules {
  Answer, InputError, Triple, are_linked, avoids, avoids_between_ends, has_bare_loop,
  has_shortest_paths, is_bare_loop, is_path, is_right, is_shortest, is_triple,
}

// Each numbered pair holds the positions of that pair's two names.
pub spec fn is_numbering<Node: Equal>(
  nodes: [Node],
  pairs: [(Node, Node)],
  numbered: [(Int, Int)],
) -> Bool {
  numbered.size == pairs.size and every at, pair in numbered {
    0 <= pair.0 < nodes.size
      and 0 <= pair.1 < nodes.size
      and nodes[pair.0] == pairs[at].0
      and nodes[pair.1] == pairs[at].1
  }
}

pub fn numbered_pairs<Node: Key + Copy>(nodes: [Node], pairs: [(Node, Node)]) -> List<(Int, Int)> {
  claim succeeds == (are_distinct(nodes) and are_known(nodes, pairs))
  claim if succeeds { is_numbering(nodes, pairs, result) }
  claim if fails InputError(error) { is_right_error_by_name(nodes, pairs, error) }

  look_up(numbers_of(nodes), pairs)
}

// The map has just these names, each with its position.
pub spec fn are_numbers_of<Node: Key>(nodes: [Node], numbers: Map<Node, Int>) -> Bool {
  (every at in 0..nodes.size { numbers.get(nodes[at]) == at })
    and every name, at in numbers { 0 <= at < nodes.size and nodes[at] == name }
}

// A name that's listed twice is refused, since a pair couldn't say which of the two it means.
pub fn numbers_of<Node: Key + Copy>(nodes: [Node]) -> Map<Node, Int> {
  claim succeeds == are_distinct(nodes)
  claim if succeeds { are_numbers_of(nodes, result) }
  claim if fails InputError(error) {
    error is :repeated_node(_) and is_right_error_by_name(nodes, [], error)
  }

  var numbers = Map<Node, Int>()
  for at, node in nodes {
    invariant every i in 0..at { numbers.get(nodes[i]) == i }
    invariant every name, i in numbers { 0 <= i < at and nodes[i] == name }

    if numbers.put(node, at) is not none { fail InputError.repeated_node(at) }
  }

  numbers
}

pub fn look_up<Node: Key + Copy>(
  numbers: Map<Node, Int>,
  pairs: [(Node, Node)],
) -> List<(Int, Int)> {
  var numbered = List<(Int, Int)>()
  for at, (a, b) in pairs {
    invariant numbered.size == at and every i, pair in numbered {
      numbers.get(pairs[i].0) == pair.0 and numbers.get(pairs[i].1) == pair.1
    }

    first = numbers.get(a) else fail InputError.unknown_node(at)
    second = numbers.get(b) else fail InputError.unknown_node(at)
    numbered.push((first, second))
  }

  numbered
}

pub fn named_answer<Node: Equal + Copy>(nodes: [Node], take answer: Answer<Int>) -> Answer<Node> {
  claim is_translation(nodes, old answer, result)

  match take answer {
    :intervals(intervals) => :intervals(intervals)
    :bare_loop(numbers) => :bare_loop(numbers.map(at => nodes[at]))
    :triple(triple) => :triple(named_triple(nodes, triple))
  }
}

pub fn named_triple<Node: Copy>(nodes: [Node], triple: Triple<Int>) -> Triple<Node> {
  Triple {
    a: nodes[triple.a],
    b: nodes[triple.b],
    c: nodes[triple.c],
    a_to_b: triple.a_to_b.map(at => nodes[at]),
    b_to_c: triple.b_to_c.map(at => nodes[at]),
    c_to_a: triple.c_to_a.map(at => nodes[at]),
  }
}
