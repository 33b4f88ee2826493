// Turns the caller's pairs into a list of neighbors for each node.

import graph { Graph, Network }
import ./inputs { validate_pairs }
import ./rules { InputError, are_in_range, are_linked, is_right_error, max_size }
import ./search/shapes { is_undirected }

// The graph has an edge each way for each pair. So a node may list a neighbor twice, or list
// itself.
pub type Links { pub readonly pairs: [(Int, Int)], pub readonly graph: Graph }
  claim are_in_range(@graph.node_count, @pairs), is_undirected(@graph)
  claim every a in 0..@graph.node_count {
    every b in @graph.successors(a) { b < @graph.node_count and are_linked(@pairs, a, b) }
  }
  claim every pair in @pairs {
    @graph.successors(pair.0).has(u32(pair.1)) and @graph.successors(pair.1).has(u32(pair.0))
  }

pub fn Links.new(node_count: Int, pairs: [(Int, Int)]) -> Links {
  claim succeeds
    == (are_in_range(node_count, pairs) and 0 <= node_count <= max_size and pairs.size <= max_size)
  claim if succeeds {
    result.graph.node_count == node_count and result.pairs == pairs
  }

  claim if fails InputError(error) { is_right_error(node_count, pairs, error) }

  validate_pairs(node_count, pairs)
  count = Size.of(node_count) else fail InputError.too_large
  network = Network.undirected(count, pairs) else fail InputError.too_large
  Links { pairs, graph: network.graph }
}
