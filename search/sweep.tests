import ../links { Links }
import ../tests/graphs { FewNode, few, has_link, plain_pairs }

test "each node has the greatest label when it's visited" (
  drawn: List<(FewNode, FewNode)>,
  start: FewNode,
) {
  pairs = plain_pairs(drawn)
  sweep = Sweep.new(Links.new(few, pairs).graph, start)
  nodes = sweep.nodes.map(node => Int(node))
  expect nodes[0] == start and nodes.sorted() == List.filled_by(few, node => node)

  for rank, node in nodes {
    label = nodes[..rank].map(visited => has_link(pairs, visited, node))
    for other in nodes[rank..] {
      expect nodes[..rank].map(visited => has_link(pairs, visited, other)) <= label
    }

    expected = List.filled_by(rank, at => at).filter(at => label[at])
    expect sweep.earlier.to_lists()[rank] == expected
    expect parent(sweep.earlier, rank) == expected.last()
  }
}

expect Sweep.new(Graph.new()).nodes.is_empty()
