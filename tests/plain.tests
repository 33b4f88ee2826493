// Slow, obvious judges of an answer, written from SPEC.md. They call nothing of the package's.

import ../rules { Answer, Interval, Triple }
import ./graphs { has_link }

pub fn is_plain_answer(size: Size, pairs: [(Int, Int)], answer: Answer<Int>) -> Bool {
  match answer {
    :intervals(intervals) => is_plain_arrangement(size, pairs, intervals)
    :bare_loop(nodes) => is_plain_loop(pairs, nodes)
    :triple(triple) => is_plain_triple(pairs, triple)
  }
}

pub fn is_plain_loop(pairs: [(Int, Int)], nodes: [Int]) -> Bool {
  for j, b in nodes {
    for i, a in nodes[..j] {
      is_step = j - i == 1 or j - i == nodes.size - 1
      if a == b or has_link(pairs, a, b) != is_step { return false }
    }
  }

  nodes.size >= 4
}

pub fn is_plain_arrangement(size: Size, pairs: [(Int, Int)], intervals: [Interval]) -> Bool {
  for b, of_b in intervals {
    if of_b.first > of_b.last { return false }
    for a, of_a in intervals[..b] {
      are_apart = of_a.last < of_b.first or of_b.last < of_a.first
      if are_apart == has_link(pairs, a, b) { return false }
    }
  }

  intervals.size == size
}

pub fn is_plain_triple(pairs: [(Int, Int)], triple: Triple<Int>) -> Bool {
  is_plain_path(pairs, triple.a_to_b, triple.a, triple.b, triple.c)
    and is_plain_path(pairs, triple.b_to_c, triple.b, triple.c, triple.a)
    and is_plain_path(pairs, triple.c_to_a, triple.c, triple.a, triple.b)
}

fn is_plain_path(pairs: [(Int, Int)], path: [Int], from: Int, to: Int, third: Int) -> Bool {
  for at, node in path {
    if node == third or has_link(pairs, node, third) { return false }
    if at > 0 and not has_link(pairs, path[at - 1], node) { return false }
  }

  path.first() == from and path.last() == to
}
