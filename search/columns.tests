import ../tests/graphs { FewNode, few }

test "each column lists the rows that have its target" (drawn: List<List<FewNode>>) {
  rows = drawn.map(row => Set.of(row.map(target => Int(target))).keys().sorted())
  columns = Columns.new(Graph.of_lists(rows), few)
  for target in 0..few {
    expected = List.filled_by(rows.size, node => node).filter(node => rows[node].has(target))
    expect columns.of(target).map(node => Int(node)) == expected
  }
}
