// Turns the caller's pairs into a list of neighbors for each node.

import graph { Graph, Network }
import ./rules { InputError, are_in_range, are_linked, max_size }
import ./search/shapes { is_undirected }

// The error names the first pair that has an unknown node. If there's none, a size is out of range.
pub spec fn is_right_error(node_count: Int, pairs: [(Int, Int)], error: InputError) -> Bool {
  match error {
    :unknown_node(at) => 0 <= at < pairs.size
      and are_in_range(node_count, pairs[..at])
      and not (0 <= pairs[at].0 < node_count and 0 <= pairs[at].1 < node_count)
    :repeated_node(_) => false
    :too_large => are_in_range(node_count, pairs)
      and (not (0 <= node_count <= max_size) or pairs.size > max_size)
  }
}

// The graph has an edge each way for each pair. So a node may list a neighbor twice, or list
// itself.
pub type Links { pub readonly pairs: [(Int, Int)], pub readonly graph: Graph }
  claim are_in_range(@graph.node_count, @pairs), is_undirected(@graph)
  claim every a in 0..@graph.node_count {
    every b in @graph.successors(a) { b < @graph.node_count and are_linked(@pairs, a, b) }
  }
  claim every pair in @pairs {
    @graph.successors(pair.0).has(u32(pair.1)) and @graph.successors(pair.1).has(u32(pair.0))
  }

pub fn Links.new(node_count: Int, pairs: [(Int, Int)]) -> Links {
  claim succeeds
    == (are_in_range(node_count, pairs) and 0 <= node_count <= max_size and pairs.size <= max_size)
  claim if succeeds {
    result.graph.node_count == node_count and result.pairs == pairs
  }

  claim if fails InputError(error) { is_right_error(node_count, pairs, error) }

  if find_stray(node_count, pairs) is some(at) { fail InputError.unknown_node(at) }
  count = Size.of(node_count) else fail InputError.too_large
  network = Network.undirected(count, pairs) else fail InputError.too_large
  Links { pairs, graph: network.graph }
}

// The position of the first pair that names a node that doesn't exist.
pub fn find_stray(node_count: Int, pairs: [(Int, Int)]) -> Int? {
  pairs.find_where(((a, b)) => not (0 <= a < node_count and 0 <= b < node_count))
}
