test "a pair links its nodes both ways" {
  pairs = [(0, 1), (2, 1)]
  expect Links.new(4, pairs).graph.to_lists().map(row => row.sorted()) == [[1], [0, 2], [1], []]
}

test "the first pair with an unknown node is reported" {
  stray = each(-1, 3, 1 << 32, Int.min_value(), Int.max_value())
  expect Links.new(3, [(0, 1), (stray, 2), (9, 9)]) fails :unknown_node(1)
  expect Links.new(3, [(2, stray)]) fails :unknown_node(0)
}

expect Links.new(0, [(0, 0)]) fails :unknown_node(0)
expect Links.new(max_size + 1, []) fails :too_large
