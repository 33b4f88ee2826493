// Looks for a loop of four or more nodes without a shortcut.

part proofs/loops

import graph { Graph }
import ./paths { goes_around, has_no_shortcut, is_shortest_around, path_around }
import ./shapes { is_rising, is_undirected, joins, rows_are_groups }
import ./sweep { Sweep, is_lexicographic, parent, tie_breaker }

// There's no such loop exactly when each node's earlier neighbors are all linked to each other.
// It's enough to test them against its parent, since the parent's own are tested too.
internal fn find_loop(links: Graph, sweep: Sweep) -> List<Int>? {
  proved require sweep.is_of(links)
  claim never panics
  claim terminates
  claim if result is some(nodes) {
    is_loop(links, nodes)
      and is_shortest_around(links, nodes[..nodes.size - 1], nodes[nodes.size - 1])
  } else {
    rows_are_groups(sweep.earlier, links.node_count)
  }

  for rank, node in sweep.nodes {
    latest = parent(sweep.earlier, rank) else continue
    for other in sweep.earlier.successors(rank) {
      if other == latest or has_sorted(sweep.earlier.successors(latest), other) { continue }

      prove other < latest < rank
      prove joins(links, node, sweep.nodes[other]) and joins(links, node, sweep.nodes[latest])
      prove not joins(links, sweep.nodes[latest], sweep.nodes[other])
      proof has_path_around(links, sweep.nodes, other, latest, rank)
      var nodes = path_around(links, sweep.nodes[other], sweep.nodes[latest], node) else never

      // The path has no shortcut, and only its ends are linked to the node.
      proof closes_loop(links, nodes, sweep.nodes[other], sweep.nodes[latest], node)
      nodes.push(node)
      return nodes
    }
  }

  none
}

fn has_sorted(ranks: [u32], rank: u32) -> Bool {
  proved require is_rising(ranks)
  claim result == ranks.has(rank)

  ranks.get(ranks.partition_point(each => each < rank)) == rank
}

// This is `rules.is_bare_loop`, for a graph in place of its pairs.
pub spec fn is_loop(links: Graph, nodes: [Int]) -> Bool {
  nodes.size >= 4
    and (every node in nodes { 0 <= node < links.node_count })
    and every j in 0..nodes.size {
      every i in 0..j {
        nodes[i] != nodes[j]
          and joins(links, nodes[i], nodes[j]) == (j == i + 1 or (i == 0 and j == nodes.size - 1))
      }
    }
}
