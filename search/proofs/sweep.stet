// Restates a sweep's order in terms of its ranks alone.

part of sweep

// The position of the first visited node that's a neighbor of just one of the two.
pub spec fn tie_breaker(links: Graph, visited: [u32], a: Int, b: Int) -> Int {
  claim 0 <= result <= visited.size
  claim every at in 0..result { joins(links, visited[at], a) == joins(links, visited[at], b) }
  claim if result == visited.size {
    lead(links, visited, a, b) == 0
  } else {
    joins(links, visited[result], a) != joins(links, visited[result], b)
      and lead(links, visited, a, b) == if joins(links, visited[result], a) { 1 } else { -1 }
  }

  latest = visited.last() else return 0
  found = tie_breaker(links, visited[..visited.size - 1], a, b)
  if found == visited.size - 1 and joins(links, latest, a) == joins(links, latest, b) {
    found + 1
  } else {
    found
  }
}

proof fn order_keeps_leads(links: Graph, nodes: [u32], earlier: Graph) {
  require is_undirected(links), earlier.node_count == nodes.size
  require lists_earlier(links, nodes, earlier), is_lexicographic(links, nodes)
  claim keeps_leads(earlier)

  prove every high in 0..nodes.size {
    every middle in 0..high {
      every low in 0..middle {
        if joins(earlier, high, low) and not joins(earlier, middle, low) {
          has_lead_below(earlier, middle, high, low)
        }
      }
    }
  } by {
    prove joins(links, nodes[low], nodes[high]) and not joins(links, nodes[low], nodes[middle])
    lower = tie_breaker(links, nodes[..middle], nodes[middle], nodes[high])
    prove lower < low
      and joins(links, nodes[lower], nodes[middle])
      and not joins(links, nodes[lower], nodes[high])
  }
}
