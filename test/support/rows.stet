// A site with no pairs, whose orders put all its nodes in one row.

// Each node of the row is ordered before the one that's listed before it.
pub fn row_orders(row: [Int]) -> List<(Int, Int)> {
  List.filled_by(row.size - 1, at => (row[at + 1], row[at]))
}

// The last node comes first, and node 0 last.
pub fn backward_orders(size: Size) -> List<(Int, Int)> {
  row_orders(List.filled_by(size, node => node))
}

// A name for each node, and the same orders by name.
pub fn with_names(size: Size, orders: [(Int, Int)]) -> (List<Text>, List<(Text, Text)>) {
  names = List.filled_by(size, node => "layer {node}")
  named_orders = orders.map(((a, b)) => (names[a], names[b]))
  (names, named_orders)
}
