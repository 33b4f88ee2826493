// Shows that a refusal is a real one, by number and by name. The rules say what evidence looks
// like, and these proofs say that it rules out every arrangement.

part of proved

// Pairs that came from real intervals are never refused, whatever those intervals were.
pub fn arrange_real_overlaps(real: [Interval], pairs: [(Int, Int)]) -> Answer<Int> {
  proved require is_arrangement(real.size, pairs, real)
  claim if succeeds { result is :intervals(_) }

  answer = arrange(real.size, pairs)
  if answer is :bare_loop(nodes) {
    proof loop_rules_out(real.size, pairs, nodes, real)
  }

  if answer is :triple(triple) {
    proof triple_rules_out(real.size, pairs, triple, real)
  }

  answer
}

// Pairs of names that came from real intervals are never refused.
pub fn arrange_real_named_overlaps<Node: Key + Copy>(
  nodes: [Node],
  real: [Interval],
  pairs: [(Node, Node)],
) -> Answer<Node> {
  proved require is_arrangement_by_name(nodes, pairs, real)
  claim if succeeds { result is :intervals(_) }

  answer = arrange_named(nodes, pairs)
  if answer is :bare_loop(names) {
    proof named_loop_rules_out(nodes, pairs, names, real)
  }

  if answer is :triple(triple) {
    proof named_triple_rules_out(nodes, pairs, triple, real)
  }

  answer
}

pub proof fn loop_rules_out(
  node_count: Int,
  pairs: [(Int, Int)],
  nodes: [Int],
  intervals: [Interval],
) {
  require is_bare_loop(node_count, pairs, nodes)
  claim not is_arrangement(node_count, pairs, intervals)

  if not is_arrangement(node_count, pairs, intervals) { return }

  // Both neighbors of the interval that ends first hold that end, so they'd be a shortcut.
  at = first_to_end(nodes.map(node => intervals[node]))
  before = nodes[if at == 0 { nodes.size - 1 } else { at - 1 }]
  after = nodes[if at == nodes.size - 1 { 0 } else { at + 1 }]
  prove overlap(intervals[before], intervals[nodes[at]])
  prove overlap(intervals[after], intervals[nodes[at]])
  prove overlap(intervals[before], intervals[after])  // This is the shortcut.
}

spec fn first_to_end(intervals: [Interval]) -> Int {
  claim if intervals.size > 0 {
    0 <= result < intervals.size and every each in intervals { intervals[result].last <= each.last }
  }

  if intervals.size <= 1 { return 0 }
  newest = intervals.size - 1
  best = first_to_end(intervals[..newest])
  if intervals[newest].last < intervals[best].last { newest } else { best }
}

pub proof fn triple_rules_out(
  node_count: Int,
  pairs: [(Int, Int)],
  triple: Triple<Int>,
  intervals: [Interval],
) {
  require is_triple(node_count, pairs, triple)
  claim not is_arrangement(node_count, pairs, intervals)

  if not is_arrangement(node_count, pairs, intervals) { return }

  // None of the three lies between the other two, but one of any three separate intervals does.
  stays_on_one_side(pairs, intervals, triple.a_to_b, triple.a, triple.b, triple.c)
  stays_on_one_side(pairs, intervals, triple.b_to_c, triple.b, triple.c, triple.a)
  stays_on_one_side(pairs, intervals, triple.c_to_a, triple.c, triple.a, triple.b)
}

// A path can't get past an interval that it never touches.
proof fn stays_on_one_side(
  pairs: [(Int, Int)],
  intervals: [Interval],
  path: [Int],
  from: Int,
  to: Int,
  third: Int,
) {
  require is_arrangement(intervals.size, pairs, intervals), 0 <= third < intervals.size
  require is_path(intervals.size, pairs, path, from, to), avoids(pairs, path, third)
  decreases path.size
  claim (intervals[from].last < intervals[third].first)
    == (intervals[to].last < intervals[third].first)

  if path.size > 1 {
    stays_on_one_side(pairs, intervals, path[1..], path[1], to, third)
  }
}

proof fn named_loop_rules_out<Node: Equal>(
  nodes: [Node],
  pairs: [(Node, Node)],
  names: [Node],
  intervals: [Interval],
) {
  require are_distinct(nodes), are_known(nodes, pairs), is_bare_loop_by_name(nodes, pairs, names)
  claim not is_arrangement_by_name(nodes, pairs, intervals)

  numbered = by_position(nodes, pairs)
  loop_rules_out(nodes.size, numbered, names.map(name => position(nodes, name)), intervals)
}

proof fn named_triple_rules_out<Node: Equal>(
  nodes: [Node],
  pairs: [(Node, Node)],
  triple: Triple<Node>,
  intervals: [Interval],
) {
  require are_distinct(nodes), are_known(nodes, pairs), is_triple_by_name(nodes, pairs, triple)
  claim not is_arrangement_by_name(nodes, pairs, intervals)

  numbered = by_position(nodes, pairs)
  links_match(nodes, pairs, numbered)
  by_number = Triple<Int> {
    a: position(nodes, triple.a),
    b: position(nodes, triple.b),
    c: position(nodes, triple.c),
    a_to_b: triple.a_to_b.map(name => position(nodes, name)),
    b_to_c: triple.b_to_c.map(name => position(nodes, name)),
    c_to_a: triple.c_to_a.map(name => position(nodes, name)),
  }

  triple_rules_out(nodes.size, numbered, by_number, intervals)
}
