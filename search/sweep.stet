// A lexicographic breadth-first search (Rose, Tarjan and Lueker, 1976). It always goes next to the
// node with the earliest visited neighbor, breaks a tie by the next earliest, and so on.
//
// A node's rank is its position in that order. The rest of the search works on ranks.

part proofs/sweep

import graph { Graph }
import ./partition { Partition }
import ./shapes {
  add_row, has_lead_below, is_finished, is_rising, is_undirected, joins, keeps_leads, leads_back,
}

pub type Sweep {
  // The node that has each rank.
  pub readonly nodes: List<u32>,
  // For each rank, its neighbors of lower rank, in rising order and without repeats.
  pub readonly earlier: Graph,
}
  claim @earlier.node_count == @nodes.size and leads_back(@earlier) and keeps_leads(@earlier)
  claim every node in @nodes { node < @nodes.size }
  claim @nodes.all_distinct(node => node)

internal fn Sweep.new(links: Graph, start: Int = 0) -> Sweep {
  proved require is_undirected(links)
  proved require 0 <= start < links.node_count or links.node_count == 0
  claim never panics
  claim result.is_of(links)
  claim links.node_count == 0 or result.nodes[0] == start

  var order = Partition.new(links.node_count), earlier = Graph.new(), visited = List<u32>()
  for rank in 0..links.node_count {
    invariant has_settled(order, rank), rank == 0 or order.items[0] == start
    invariant if rank == 0 {
      every node in 0..links.node_count { order.part_of(node).start == 0 }
    }

    invariant earlier.node_count == rank and is_finished(earlier) and leads_back(earlier)
    invariant lists_earlier(links, order.items, earlier)
    invariant every a in 0..links.node_count {
      every b in 0..links.node_count {
        if order.place(a) >= rank and order.place(b) >= rank {
          lead_in(order, a, b) == lead(links, order.items[..rank], a, b)
        }
      }
    }

    invariant every at in 0..rank {
      every b in 0..links.node_count {
        if order.place(b) > at { lead(links, order.items[..at], order.items[at], b) >= 0 }
      }
    }

    node: Int = if rank == 0 { start } else { order.items[rank] }
    spec before = order
    visit(edit order, links, node, rank, edit visited)
    prove every at in 0..=rank { order.items[..at] == before.items[..at] }
    prove every b in 0..links.node_count { (order.place(b) >= rank) == (before.place(b) >= rank) }

    add_row(edit earlier, visited)
  }

  proof order_keeps_leads(links, order.items, earlier)
  Sweep { nodes: order.items, earlier }
}

// Gives a node the next rank, and moves its unvisited neighbors ahead of the nodes that they were
// tied with. It leaves the ranks of its other neighbors in `visited`.
fn visit(edit order: Partition, links: Graph, node: Int, rank: Int, edit visited: List<u32>) {
  proved require is_undirected(links), order.items.size == links.node_count
  proved require 0 <= node < links.node_count,
    has_settled(order, rank),
    order.part_of(node).start == rank
  claim never panics
  claim order.items.size == links.node_count, has_settled(order, rank + 1)
  claim order.items[rank] == node, every at in 0..rank { order.items[at] == (old order).items[at] }
  claim every j in 0..visited.size {
    visited[j] < rank and every i in 0..j { visited[i] < visited[j] }
  }

  claim every at in 0..rank { visited.has(u32(at)) == joins(links, node, order.items[at]) }
  claim every a in 0..links.node_count {
    every b in 0..links.node_count {
      if order.place(a) > rank and order.place(b) > rank {
        lead_in(order, a, b) == break_tie(lead_in(old order, a, b), links, node, a, b)
      }
    }
  }

  order.pick(node, :front)
  order.split(:front)
  prove has_settled(order, rank + 1) and order.items[rank] == node
  prove every at in 0..rank { order.items[at] == (old order).items[at] }

  prove every a in 0..links.node_count {
    every b in 0..links.node_count {
      if a != node and b != node { lead_in(order, a, b) == lead_in(old order, a, b) }
    }
  }

  spec alone = order
  visited.clear()
  for done, neighbor in links.successors(node) {
    invariant every other in 0..links.node_count {
      order.part_of(other).start == alone.part_of(other).start
        and order.part_of(other).end == alone.part_of(other).end
    }

    invariant every other in 0..links.node_count {
      order.is_picked(other, :front)
        == (alone.place(other) > rank and links.successors(node)[..done].has(u32(other)))
    }

    invariant every at in visited { at < rank and joins(links, node, alone.items[at]) }
    invariant every i in 0..done {
      alone.place(links.successors(node)[i]) >= rank
        or visited.has(u32(alone.place(links.successors(node)[i])))
    }

    place = order.place(neighbor)
    if place < rank {
      visited.push(u32(place))
    } else if place > rank {
      order.pick(neighbor, :front)
    }
  }

  spec picked = order
  order.split(:front)

  // The unvisited nodes that were picked are the neighbors.
  prove every other in 0..links.node_count {
    if order.place(other) > rank { picked.is_picked(other, :front) == joins(links, node, other) }
  }

  // The split only breaks ties. A caller's release can't prove the claim without these two steps.
  prove every a in 0..links.node_count {
    every b in 0..links.node_count {
      lead_in(order, a, b)
        == if lead_in(alone, a, b) != 0 {
          lead_in(alone, a, b)
        } else {
          Int(picked.is_picked(a, :front)) - Int(picked.is_picked(b, :front))
        }
    }
  }

  visited.sort()
  visited.dedup()
}

// The latest of a rank's earlier neighbors.
internal fn parent(earlier: Graph, rank: Int) -> Int? {
  proved require 0 <= rank < earlier.node_count

  Int(try earlier.successors(rank).last())
}

pub spec fn Sweep.is_of(self, links: Graph) -> Bool {
  is_undirected(links)
    and @nodes.size == links.node_count
    and lists_earlier(links, @nodes, @earlier)
    and is_lexicographic(links, @nodes)
}

pub spec fn Sweep.rank_of(self, node: Int) -> Int {
  claim if 0 <= node < @nodes.size { 0 <= result < @nodes.size and @nodes[result] == node } by {
    pigeonhole_in_range(@nodes, each => each, 0, @nodes.size)
  }

  @nodes.find_where(each => each == node) else 0
}

// For each rank that it has, `earlier` lists just the lower ranks whose nodes are its neighbors.
spec fn lists_earlier(links: Graph, nodes: [u32], earlier: Graph) -> Bool {
  earlier.node_count <= nodes.size and every rank in 0..earlier.node_count {
    every other in 0..rank {
      joins(earlier, rank, other) == joins(links, nodes[rank], nodes[other])
    }
  }
}

// Nothing is picked, and each of the first `count` places is a part by itself.
spec fn has_settled(order: Partition, count: Int) -> Bool {
  0 <= count <= order.items.size and every node in 0..order.items.size {
    order.part_of(node).picked_count == 0
      and if order.place(node) < count {
        order.part_of(node).start == order.place(node)
          and order.part_of(node).end == order.place(node) + 1
      } else {
        order.part_of(node).start >= count
      }
  }
}

// No node had a lead over one that was visited before it.
pub spec fn is_lexicographic(links: Graph, nodes: [u32]) -> Bool {
  every j in 0..nodes.size {
    every i in 0..j { lead(links, nodes[..i], nodes[i], nodes[j]) >= 0 }
  }
}

// Looks for the first visited node that's a neighbor of just one of the two. The result is 1 if
// that one is `a`, -1 if it's `b`, and 0 if they're tied.
spec fn lead(links: Graph, visited: [u32], a: Int, b: Int) -> Int {
  latest = visited.last() else return 0
  break_tie(lead(links, visited[..visited.size - 1], a, b), links, latest, a, b)
}

spec fn break_tie(so_far: Int, links: Graph, node: Int, a: Int, b: Int) -> Int {
  if so_far != 0 { so_far } else { Int(joins(links, node, a)) - Int(joins(links, node, b)) }
}

// The same, going by whose part comes first.
spec fn lead_in(order: Partition, a: Int, b: Int) -> Int {
  if order.part_of(a).start < order.part_of(b).start {
    1
  } else if order.part_of(a).start > order.part_of(b).start {
    -1
  } else {
    0
  }
}
