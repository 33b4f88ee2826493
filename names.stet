// Translates between the caller's names for nodes and their positions in the caller's list.

import ./links { InputError }
import ./rules { Answer, Triple }

pub fn numbered_pairs<Node: Key + Copy>(nodes: [Node], pairs: [(Node, Node)]) -> List<(Int, Int)> {
  // A name that's listed twice is refused, since a pair couldn't say which of the two it means.
  var numbers = Map<Node, Int>()
  for at, node in nodes {
    if numbers.put(node, at) is not none { fail InputError.repeated_node(at) }
  }

  var numbered = List<(Int, Int)>()
  for at, (a, b) in pairs {
    first = numbers.get(a) else fail InputError.unknown_node(at)
    second = numbers.get(b) else fail InputError.unknown_node(at)
    numbered.push((first, second))
  }

  numbered
}

pub fn named_answer<Node: Copy>(nodes: [Node], take answer: Answer<Int>) -> Answer<Node> {
  match take answer {
    :intervals(intervals) => :intervals(intervals)
    :bare_loop(numbers) => :bare_loop(numbers.map(at => nodes[at]))
    :triple(triple) => :triple(Triple {
      a: nodes[triple.a],
      b: nodes[triple.b],
      c: nodes[triple.c],
      a_to_b: triple.a_to_b.map(at => nodes[at]),
      b_to_c: triple.b_to_c.map(at => nodes[at]),
      c_to_a: triple.c_to_a.map(at => nodes[at]),
    })
  }
}
