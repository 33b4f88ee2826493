test "a pair links its nodes both ways" {
  pairs = [(0, 1), (2, 1)]
  expect Links.new(4, pairs).graph.to_lists().map(row => row.sorted()) == [[1], [0, 2], [1], []]
}

test "the first pair with an unknown node is reported" {
  stray = each(-1, 3, 1 << 32, Int.min_value(), Int.max_value())
  expect Links.new(3, [(0, 1), (stray, 2), (9, 9)]) fails :unknown_node(1)
  expect Links.new(3, [(2, stray)]) fails :unknown_node(0)
}

expect Links.new(0, [(0, 0)]) fails :unknown_node(0)
expect Links.new(max_size + 1, []) fails :too_large
expect "{InputError.unknown_node(4)}" == "the pair at index 4 names a node that doesn't exist"
expect "{InputError.too_large}" == "the number of nodes or pairs isn't from 0 to 1073741824"
expect "{InputError.repeated_node(2)}" == "the node at index 2 has the same name as an earlier one"
