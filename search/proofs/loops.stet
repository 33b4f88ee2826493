// Shows that a sweep finds a loop exactly when the graph has one.

part of loops

// Two unlinked earlier neighbors of a node have a path around it.
proof fn has_path_around(links: Graph, nodes: [u32], low: Int, middle: Int, high: Int) {
  require is_gap(links, nodes, low, middle, high)
  claim any path: List<Int> {
    goes_around(links, path, nodes[low], nodes[middle], nodes[high])
  }

  path = way_around(links, nodes, low, middle, high).map(rank => Int(nodes[rank]))
  prove goes_around(links, path, nodes[low], nodes[middle], nodes[high])
}

// Of three ranks in a sweep, the lowest is linked to the highest but not to the middle one.
spec fn is_gap(links: Graph, nodes: [u32], low: Int, middle: Int, high: Int) -> Bool {
  is_undirected(links)
    and nodes.size == links.node_count
    and is_lexicographic(links, nodes)
    and nodes.all_distinct(node => node)
    and (every node in nodes { node < nodes.size })
    and 0 <= low < middle < high < nodes.size
    and joins(links, nodes[low], nodes[high])
    and not joins(links, nodes[low], nodes[middle])
}

// The ranks of such a path. `middle` was visited before `high` even though it isn't linked to
// `low`, so some still lower rank put it ahead. Either that's linked to `low`, or it makes another
// gap.
spec fn way_around(links: Graph, nodes: [u32], low: Int, middle: Int, high: Int) -> [Int] {
  require is_gap(links, nodes, low, middle, high)
  decreases low
  claim 3 <= result.size <= low + 2 and result[0] == low and result[result.size - 1] == middle
  claim every rank in result { 0 <= rank < nodes.size }
  claim every at in 1..result.size {
    joins(links, nodes[result[at - 1]], nodes[result[at]])
      and joins(links, nodes[result[at]], nodes[result[at - 1]])
  }

  claim every at in 1..result.size - 1 {
    result[at] < low and not joins(links, nodes[result[at]], nodes[high])
  }

  lower = tie_breaker(links, nodes[..middle], nodes[middle], nodes[high])
  prove lower < low
    and joins(links, nodes[lower], nodes[middle])
    and not joins(links, nodes[lower], nodes[high])
  if joins(links, nodes[lower], nodes[low]) { return [low, lower, middle] }
  way_around(links, nodes, lower, low, middle).reversed() + [middle]
}

proof fn closes_loop(links: Graph, path: [Int], from: Int, to: Int, node: Int) {
  require is_undirected(links),
    goes_around(links, path, from, to, node),
    has_no_shortcut(links, path)
  require from != to,
    from != node,
    to != node,
    joins(links, node, from),
    joins(links, node, to),
    not joins(links, to, from)
  claim is_loop(links, path + [node])
}

// The last of a loop's nodes to be visited has both its neighbors in its row, so they're linked.
pub proof fn groups_rule_out_loop(links: Graph, sweep: Sweep, nodes: [Int]) {
  require sweep.is_of(links), rows_are_groups(sweep.earlier, links.node_count)
  claim not is_loop(links, nodes)

  if not is_loop(links, nodes) { return }

  ranks = nodes.map(node => sweep.rank_of(node))
  at = highest(ranks)
  before = if at == 0 { nodes.size - 1 } else { at - 1 }
  after = if at == nodes.size - 1 { 0 } else { at + 1 }
  prove joins(links, nodes[at], nodes[before]) and joins(links, nodes[at], nodes[after])
  prove ranks[before] < ranks[at] and ranks[after] < ranks[at] and ranks[before] != ranks[after]
  prove joins(sweep.earlier, ranks[at], ranks[before])
    and joins(sweep.earlier, ranks[at], ranks[after])
  prove joins(sweep.earlier, max(ranks[before], ranks[after]), min(ranks[before], ranks[after]))
}

spec fn highest(ranks: [Int]) -> Int {
  claim if ranks.size > 0 {
    0 <= result < ranks.size and every rank in ranks { rank <= ranks[result] }
  }

  if ranks.size <= 1 { return 0 }
  best = highest(ranks[..ranks.size - 1])
  if ranks[ranks.size - 1] > ranks[best] { ranks.size - 1 } else { best }
}

// This is the converse, for a sweep that isn't searched for loops.
pub proof fn no_loop_leaves_groups(links: Graph, sweep: Sweep) {
  require sweep.is_of(links), every nodes: List<Int> { not is_loop(links, nodes) }
  claim rows_are_groups(sweep.earlier, links.node_count)

  earlier = sweep.earlier
  nodes = sweep.nodes
  prove every high in 0..nodes.size {
    every middle in earlier.successors(high) {
      every low in earlier.successors(high) { low >= middle or joins(earlier, middle, low) }
    }
  } by {
    prove joins(earlier, high, low) and joins(earlier, high, middle) and middle < high
    prove joins(links, nodes[high], nodes[low])
      and joins(links, nodes[high], nodes[middle])
      and not joins(links, nodes[middle], nodes[low])
    path = way_around(links, nodes, low, middle, high).map(rank => Int(nodes[rank]))
    prove goes_around(links, path, nodes[low], nodes[middle], nodes[high])
    direct = without_shortcuts(links, path, nodes[low], nodes[middle], nodes[high])
    closes_loop(links, direct, nodes[low], nodes[middle], nodes[high])
  }
}

spec fn without_shortcuts(links: Graph, path: [Int], from: Int, to: Int, node: Int) -> [Int] {
  require goes_around(links, path, from, to, node)
  decreases path.size
  claim goes_around(links, result, from, to, node) and result.size <= path.size
  claim has_no_shortcut(links, result)

  for j in 0..path.size {
    invariant has_no_shortcut(links, path[..j])

    for i in 0..j {
      invariant every k in 0..i {
        path[k] != path[j] and (j == k + 1 or not joins(links, path[k], path[j]))
      }

      if path[i] == path[j] {
        return without_shortcuts(links, path[..i] + path[j..], from, to, node)
      }

      if j > i + 1 and joins(links, path[i], path[j]) {
        return without_shortcuts(links, path[..=i] + path[j..], from, to, node)
      }
    }
  }

  path
}
