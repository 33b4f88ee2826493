// Slow, obvious judges of an answer, written from SPEC.md. They call nothing of the package's.

import ../rules { Interval }
import ./graphs { has_link }

pub fn is_plain_loop(pairs: [(Int, Int)], nodes: [Int]) -> Bool {
  for j, b in nodes {
    for i, a in nodes[..j] {
      is_step = j - i == 1 or j - i == nodes.size - 1
      if a == b or has_link(pairs, a, b) != is_step { return false }
    }
  }

  nodes.size >= 4
}

pub fn is_plain_arrangement(size: Size, pairs: [(Int, Int)], intervals: [Interval]) -> Bool {
  for b, of_b in intervals {
    if of_b.first > of_b.last { return false }
    for a, of_a in intervals[..b] {
      are_apart = of_a.last < of_b.first or of_b.last < of_a.first
      if are_apart == has_link(pairs, a, b) { return false }
    }
  }

  intervals.size == size
}
