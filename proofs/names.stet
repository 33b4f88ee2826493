// Shows that what's true of an answer in numbers is true of it in names.

part of names

// The map has just these names, each with its position.
pub spec fn are_numbers_of<Node: Key>(nodes: [Node], numbers: Map<Node, Int>) -> Bool {
  (every at in 0..nodes.size { numbers.get(nodes[at]) == at })
    and every name, at in numbers { 0 <= at < nodes.size and nodes[at] == name }
}

// Each numbered pair holds the positions of that pair's two names.
pub spec fn is_numbering<Node: Equal>(
  nodes: [Node],
  pairs: [(Node, Node)],
  numbered: [(Int, Int)],
) -> Bool {
  numbered.size == pairs.size and every at, pair in numbered {
    0 <= pair.0 < nodes.size
      and 0 <= pair.1 < nodes.size
      and nodes[pair.0] == pairs[at].0
      and nodes[pair.1] == pairs[at].1
  }
}

pub spec fn position<Node: Equal>(nodes: [Node], name: Node) -> Int {
  claim if nodes.has(name) { 0 <= result < nodes.size and nodes[result] == name }

  nodes.find(name) else 0
}

pub spec fn by_position<Node: Equal>(nodes: [Node], pairs: [(Node, Node)]) -> [(Int, Int)] {
  claim if are_known(nodes, pairs) { is_numbering(nodes, pairs, result) }

  pairs.map(pair => (position(nodes, pair.0), position(nodes, pair.1)))
}

pub proof fn numbering_is_by_position<Node: Equal>(
  nodes: [Node],
  pairs: [(Node, Node)],
  numbered: [(Int, Int)],
) {
  require are_distinct(nodes), is_numbering(nodes, pairs, numbered)
  claim numbered == by_position(nodes, pairs)
}

pub proof fn links_match<Node: Equal>(
  nodes: [Node],
  pairs: [(Node, Node)],
  numbered: [(Int, Int)],
) {
  require are_distinct(nodes), is_numbering(nodes, pairs, numbered)
  claim every a in 0..nodes.size {
    every b in 0..nodes.size {
      are_linked(numbered, a, b) == are_linked(pairs, nodes[a], nodes[b])
    }
  }
}

// Each name stands for the number in the same place.
spec fn are_named<Node: Equal>(nodes: [Node], numbers: [Int], names: [Node]) -> Bool {
  names.size == numbers.size
    and every at, number in numbers { 0 <= number < nodes.size and names[at] == nodes[number] }
}

spec fn is_named_triple<Node: Equal>(
  nodes: [Node],
  triple: Triple<Int>,
  by_name: Triple<Node>,
) -> Bool {
  are_named(nodes, [triple.a, triple.b, triple.c], [by_name.a, by_name.b, by_name.c])
    and are_named(nodes, triple.a_to_b, by_name.a_to_b)
    and are_named(nodes, triple.b_to_c, by_name.b_to_c)
    and are_named(nodes, triple.c_to_a, by_name.c_to_a)
}

pub proof fn loop_carries_over<Node: Equal>(
  nodes: [Node],
  pairs: [(Node, Node)],
  numbered: [(Int, Int)],
  numbers: [Int],
  names: [Node],
) {
  require nodes.size <= max_list_size, are_distinct(nodes), is_numbering(nodes, pairs, numbered)
  require are_named(nodes, numbers, names), is_bare_loop(nodes.size, numbered, numbers)

  spec last = numbers.size - 1
  claim is_bare_loop_by_name(nodes, pairs, names)
  claim if is_shortest(nodes.size, numbered, numbers[..last], numbers[last]) {
    is_shortest_by_name(nodes, pairs, names[..last], names[last])
  }

  path_carries_over(nodes, pairs, numbered, numbers[..last], names[..last], numbers[last])
}

pub proof fn triple_carries_over<Node: Equal>(
  nodes: [Node],
  pairs: [(Node, Node)],
  numbered: [(Int, Int)],
  triple: Triple<Int>,
  by_name: Triple<Node>,
) {
  require nodes.size <= max_list_size, are_distinct(nodes), is_numbering(nodes, pairs, numbered)
  require is_named_triple(nodes, triple, by_name), is_triple(nodes.size, numbered, triple)
  claim is_triple_by_name(nodes, pairs, by_name)
  claim if has_shortest_paths(nodes.size, numbered, :triple(triple)) {
    has_shortest_paths_by_name(nodes, pairs, :triple(by_name))
  }

  path_carries_over(nodes, pairs, numbered, triple.a_to_b, by_name.a_to_b, triple.c)
  path_carries_over(nodes, pairs, numbered, triple.b_to_c, by_name.b_to_c, triple.a)
  path_carries_over(nodes, pairs, numbered, triple.c_to_a, by_name.c_to_a, triple.b)
}

// A loop among the names is one among the numbers, so the search can't miss it.
pub proof fn no_loop_is_hidden<Node: Equal>(
  nodes: [Node],
  pairs: [(Node, Node)],
  numbered: [(Int, Int)],
) {
  require nodes.size <= max_list_size, are_distinct(nodes), is_numbering(nodes, pairs, numbered)
  claim if has_bare_loop_by_name(nodes, pairs) { has_bare_loop(nodes.size, numbered) }

  prove every names: List<Node> {
    if is_bare_loop_by_name(nodes, pairs, names) { has_bare_loop(nodes.size, numbered) }
  } by {
    loops_match(nodes, pairs, numbered, names.map(name => position(nodes, name)), names)
  }
}

proof fn loops_match<Node: Equal>(
  nodes: [Node],
  pairs: [(Node, Node)],
  numbered: [(Int, Int)],
  numbers: [Int],
  names: [Node],
) {
  require are_distinct(nodes), is_numbering(nodes, pairs, numbered)
  require are_named(nodes, numbers, names)
  claim is_bare_loop(nodes.size, numbered, numbers) == is_bare_loop_by_name(nodes, pairs, names)
}

proof fn path_carries_over<Node: Equal>(
  nodes: [Node],
  pairs: [(Node, Node)],
  numbered: [(Int, Int)],
  numbers: [Int],
  names: [Node],
  third: Int,
) {
  require nodes.size <= max_list_size, are_distinct(nodes), is_numbering(nodes, pairs, numbered)
  require are_named(nodes, numbers, names), 0 <= third < nodes.size, numbers.size > 0
  claim if is_path(nodes.size, numbered, numbers, numbers[0], numbers[numbers.size - 1]) {
    is_path_by_name(nodes, pairs, names, names[0], names[names.size - 1])
  }

  claim if avoids(numbered, numbers, third) { avoids(pairs, names, nodes[third]) }
  claim if is_shortest(nodes.size, numbered, numbers, third) {
    is_shortest_by_name(nodes, pairs, names, nodes[third])
  }

  links_match(nodes, pairs, numbered)
  prove every other: List<Node> {
    if is_shortest(nodes.size, numbered, numbers, third)
        and is_path_by_name(nodes, pairs, other, names[0], names[names.size - 1])
        and avoids_between_ends(pairs, other, nodes[third]) {
      names.size <= other.size
    }
  } by {
    rival = other.map(name => position(nodes, name))
    prove is_path(nodes.size, numbered, rival, numbers[0], numbers[numbers.size - 1])
    prove avoids_between_ends(numbered, rival, third)
  }
}
