// A lexicographic breadth-first search (Rose, Tarjan and Lueker, 1976). It always goes next to the
// node with the earliest visited neighbor, breaks a tie by the next earliest, and so on.
//
// A node's rank is its position in that order. The rest of the search works on ranks.

import graph { Graph }
import ./partition { Partition }

pub type Sweep {
  // The node that has each rank.
  pub readonly nodes: List<u32>,
  // For each rank, its neighbors of lower rank, in rising order and without repeats.
  pub readonly earlier: Graph,
}

pub fn Sweep.new(links: Graph, start: Int = 0) -> Sweep {
  var order = Partition.new(links.node_count), earlier = Graph.new(), visited = List<Int>()
  for rank in 0..links.node_count {
    node: Int = if rank == 0 { start } else { order.items[rank] }
    order.pick(node, :front)
    order.split(:front, _ => {})

    visited.clear()
    for neighbor in links.successors(node) {
      place = order.place(neighbor)
      if place < rank { visited.push(place) } else if place > rank { order.pick(neighbor, :front) }
    }

    order.split(:front, _ => {})
    visited.sort()
    visited.dedup()
    earlier.add_all(visited)
    earlier.end_node()
  }

  Sweep { nodes: order.items, earlier }
}

// The latest of a rank's earlier neighbors.
pub fn parent(earlier: Graph, rank: Int) -> Int? { Int(try earlier.successors(rank).last()) }
