// Shows that what's true of an answer in numbers is true of it in names.

part of names

pub spec fn position<Node: Equal>(nodes: [Node], name: Node) -> Int {
  claim if nodes.has(name) { 0 <= result < nodes.size and nodes[result] == name }

  nodes.find(name) else 0
}

pub spec fn by_position<Node: Equal>(nodes: [Node], pairs: [(Node, Node)]) -> [(Int, Int)] {
  claim if are_known(nodes, pairs) { is_numbering(nodes, pairs, result) }

  pairs.map(pair => (position(nodes, pair.0), position(nodes, pair.1)))
}

pub proof fn numbering_is_by_position<Node: Equal>(
  nodes: [Node],
  pairs: [(Node, Node)],
  numbered: [(Int, Int)],
) {
  require are_distinct(nodes), is_numbering(nodes, pairs, numbered)
  claim numbered == by_position(nodes, pairs)
}

pub proof fn links_match<Node: Equal>(
  nodes: [Node],
  pairs: [(Node, Node)],
  numbered: [(Int, Int)],
) {
  require are_distinct(nodes), is_numbering(nodes, pairs, numbered)
  claim every a in 0..nodes.size {
    every b in 0..nodes.size {
      are_linked(numbered, a, b) == are_linked(pairs, nodes[a], nodes[b])
    }
  }
}

// Each name stands for the number in the same place.
pub spec fn are_named<Node: Equal>(nodes: [Node], numbers: [Int], names: [Node]) -> Bool {
  names.size == numbers.size
    and every at, number in numbers { 0 <= number < nodes.size and names[at] == nodes[number] }
}

pub proof fn loop_carries_over<Node: Equal>(
  nodes: [Node],
  pairs: [(Node, Node)],
  numbered: [(Int, Int)],
  numbers: [Int],
  names: [Node],
) {
  require are_distinct(nodes),
    is_numbering(nodes, pairs, numbered),
    are_named(nodes, numbers, names)
  claim is_bare_loop(nodes.size, numbered, numbers) == is_bare_loop_by_name(nodes, pairs, names)
}

proof fn path_carries_over<Node: Equal>(
  nodes: [Node],
  pairs: [(Node, Node)],
  numbered: [(Int, Int)],
  numbers: [Int],
  names: [Node],
  third: Int,
) {
  require are_distinct(nodes),
    is_numbering(nodes, pairs, numbered),
    are_named(nodes, numbers, names)
  require 0 <= third < nodes.size, numbers.size > 0
  claim if is_path(nodes.size, numbered, numbers, numbers[0], numbers[numbers.size - 1]) {
    is_path_by_name(nodes, pairs, names, names[0], names[names.size - 1])
  }

  claim if avoids(numbered, numbers, third) { avoids(pairs, names, nodes[third]) }
  claim if is_shortest(nodes.size, numbered, numbers, third) {
    is_shortest_by_name(nodes, pairs, names, nodes[third])
  }

  links_match(nodes, pairs, numbered)
  prove every other: List<Node> {
    if is_shortest(nodes.size, numbered, numbers, third)
        and is_path_by_name(nodes, pairs, other, names[0], names[names.size - 1])
        and avoids_between_ends(pairs, other, nodes[third]) {
      names.size <= other.size
    }
  } by {
    rival = other.map(name => position(nodes, name))
    prove is_path(nodes.size, numbered, rival, numbers[0], numbers[numbers.size - 1])
    prove avoids_between_ends(numbered, rival, third)
  }
}

pub proof fn answer_carries_over<Node: Equal>(
  nodes: [Node],
  pairs: [(Node, Node)],
  numbered: [(Int, Int)],
  answer: Answer<Int>,
  named: Answer<Node>,
) {
  require are_distinct(nodes),
    is_numbering(nodes, pairs, numbered),
    is_translation(nodes, answer, named)
  require is_right(nodes.size, numbered, answer), has_shortest_paths(nodes.size, numbered, answer)
  claim is_right_by_name(nodes, pairs, named), has_shortest_paths_by_name(nodes, pairs, named)
  claim if has_bare_loop_by_name(nodes, pairs) { has_bare_loop(nodes.size, numbered) }

  if answer is :bare_loop(numbers) and named is :bare_loop(names) {
    last = numbers.size - 1
    path_carries_over(nodes, pairs, numbered, numbers[..last], names[..last], numbers[last])
  }

  if answer is :triple(triple) and named is :triple(by_name) {
    path_carries_over(nodes, pairs, numbered, triple.a_to_b, by_name.a_to_b, triple.c)
    path_carries_over(nodes, pairs, numbered, triple.b_to_c, by_name.b_to_c, triple.a)
    path_carries_over(nodes, pairs, numbered, triple.c_to_a, by_name.c_to_a, triple.b)
  }

  prove every names: List<Node> {
    if is_bare_loop_by_name(nodes, pairs, names) { has_bare_loop(nodes.size, numbered) }
  } by {
    loop_carries_over(nodes, pairs, numbered, names.map(name => position(nodes, name)), names)
  }
}

spec fn is_translation<Node: Equal>(
  nodes: [Node],
  answer: Answer<Int>,
  named: Answer<Node>,
) -> Bool {
  match answer {
    :intervals(intervals) => named is :intervals(same) and same == intervals
    :bare_loop(numbers) => named is :bare_loop(names) and are_named(nodes, numbers, names)
    :triple(triple) => named is :triple(by_name) and is_named_triple(nodes, triple, by_name)
  }
}

pub spec fn is_named_triple<Node: Equal>(
  nodes: [Node],
  triple: Triple<Int>,
  by_name: Triple<Node>,
) -> Bool {
  are_named(nodes, [triple.a, triple.b, triple.c], [by_name.a, by_name.b, by_name.c])
    and are_named(nodes, triple.a_to_b, by_name.a_to_b)
    and are_named(nodes, triple.b_to_c, by_name.b_to_c)
    and are_named(nodes, triple.c_to_a, by_name.c_to_a)
}

pub proof fn triple_carries_over<Node: Equal>(
  nodes: [Node],
  pairs: [(Node, Node)],
  numbered: [(Int, Int)],
  triple: Triple<Int>,
  by_name: Triple<Node>,
) {
  require are_distinct(nodes), is_numbering(nodes, pairs, numbered)
  require is_named_triple(nodes, triple, by_name), is_triple(nodes.size, numbered, triple)
  claim is_triple_by_name(nodes, pairs, by_name)

  path_carries_over(nodes, pairs, numbered, triple.a_to_b, by_name.a_to_b, triple.c)
  path_carries_over(nodes, pairs, numbered, triple.b_to_c, by_name.b_to_c, triple.a)
  path_carries_over(nodes, pairs, numbered, triple.c_to_a, by_name.c_to_a, triple.b)
}
