// Slow, obvious judges of an answer, written from SPEC.md. They call nothing of the package's.

import ./graphs { has_link }

pub fn is_plain_loop(pairs: [(Int, Int)], nodes: [Int]) -> Bool {
  for j, b in nodes {
    for i, a in nodes[..j] {
      is_step = j - i == 1 or j - i == nodes.size - 1
      if a == b or has_link(pairs, a, b) != is_step { return false }
    }
  }

  nodes.size >= 4
}
