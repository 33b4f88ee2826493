import graph { Graph }

// A shortest path between two different nodes, on which nothing but the ends is `avoided` or one of
// its neighbors. Being shortest, it has no shortcuts.
pub fn path_around(links: Graph, from: Int, to: Int, avoided: Int) -> List<Int>? {
  var is_open = List.filled(links.node_count, true)
  is_open[avoided] = false
  for neighbor in links.successors(avoided) { is_open[neighbor] = false }
  is_open[to] = true

  links.filter_edges((_, edge) => is_open[edge.target]).shortest_path(from, node => node == to)
}
