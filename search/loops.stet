// Looks for a loop of four or more nodes without a shortcut.

import graph { Graph }
import ./paths { is_shortest_around, path_around }
import ./shapes { is_undirected }
import ./sweep { Sweep, parent }

// There's no such loop exactly when each node's earlier neighbors are all linked to each other.
// It's enough to test them against its parent, since the parent's own are tested too.
pub fn find_loop(links: Graph, sweep: Sweep) -> List<Int>? {
  proved require is_undirected(links), sweep.nodes.size == links.node_count
  claim if result is some(nodes) {
    nodes.size > 0 and is_shortest_around(links, nodes[..nodes.size - 1], nodes[nodes.size - 1])
  }

  for rank, node in sweep.nodes {
    latest = parent(sweep.earlier, rank) else continue
    for other in sweep.earlier.successors(rank) {
      if other == latest or has_sorted(sweep.earlier.successors(latest), other) { continue }

      var nodes = path_around(links, sweep.nodes[other], sweep.nodes[latest], node)
        else panic("in a sweep, unlinked earlier neighbors of a node have a path around it")
      nodes.push(node)
      return nodes
    }
  }

  none
}

fn has_sorted(ranks: [u32], rank: u32) -> Bool {
  ranks.get(ranks.partition_point(each => each < rank)) == rank
}
