// Carries the proofs of proved.stet over to nodes that have names.

part of proved

// A generic function is only proved for the types that the package gives it.
pub fn arrange_texts(nodes: [Text], real: [Interval], pairs: [(Text, Text)]) -> Answer<Text> {
  proved require is_arrangement_by_name(nodes, pairs, real)

  arrange_real_named_overlaps(nodes, real, pairs)
}

pub fn arrange_strs(nodes: [Str], real: [Interval], pairs: [(Str, Str)]) -> Answer<Str> {
  proved require is_arrangement_by_name(nodes, pairs, real)

  arrange_real_named_overlaps(nodes, real, pairs)
}

pub fn arrange_ints(nodes: [Int], real: [Interval], pairs: [(Int, Int)]) -> Answer<Int> {
  proved require is_arrangement_by_name(nodes, pairs, real)

  arrange_real_named_overlaps(nodes, real, pairs)
}

// Pairs of names that came from real intervals are never refused.
pub fn arrange_real_named_overlaps<Node: Key + Copy>(
  nodes: [Node],
  real: [Interval],
  pairs: [(Node, Node)],
) -> Answer<Node> {
  proved require is_arrangement_by_name(nodes, pairs, real)
  claim if succeeds { result is :intervals(_) }

  answer = arrange_named(nodes, pairs)
  if answer is :bare_loop(names) {
    proof named_loop_rules_out(nodes, pairs, names, real)
  }

  if answer is :triple(triple) {
    proof named_triple_rules_out(nodes, pairs, triple, real)
  }

  answer
}

proof fn named_loop_rules_out<Node: Equal>(
  nodes: [Node],
  pairs: [(Node, Node)],
  names: [Node],
  intervals: [Interval],
) {
  require are_distinct(nodes), are_known(nodes, pairs), is_bare_loop_by_name(nodes, pairs, names)
  claim not is_arrangement_by_name(nodes, pairs, intervals)

  numbered = by_position(nodes, pairs)
  loop_rules_out(nodes.size, numbered, names.map(name => position(nodes, name)), intervals)
}

proof fn named_triple_rules_out<Node: Equal>(
  nodes: [Node],
  pairs: [(Node, Node)],
  triple: Triple<Node>,
  intervals: [Interval],
) {
  require are_distinct(nodes), are_known(nodes, pairs), is_triple_by_name(nodes, pairs, triple)
  claim not is_arrangement_by_name(nodes, pairs, intervals)

  numbered = by_position(nodes, pairs)
  links_match(nodes, pairs, numbered)
  by_number = Triple<Int> {
    a: position(nodes, triple.a),
    b: position(nodes, triple.b),
    c: position(nodes, triple.c),
    a_to_b: triple.a_to_b.map(name => position(nodes, name)),
    b_to_c: triple.b_to_c.map(name => position(nodes, name)),
    c_to_a: triple.c_to_a.map(name => position(nodes, name)),
  }

  triple_rules_out(nodes.size, numbered, by_number, intervals)
}
