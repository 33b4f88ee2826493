// Bad nodes, pairs and orders, as a caller sees them: which fault is reported, and in what words.

import ../overlaps {
  InputError, OrderError, arrange, arrange_named_with_orders, arrange_with_orders,
}
import ./graphs { ring }

test "a pair's unknown node is reported first, then an order's, and then the size" {
  size = each(4, (1 << 30) + 1)
  orders = [(0, 2), (0, size + 5), (-1, 0)]
  expect arrange_with_orders(size, ring(4), orders) fails :unknown_in_order(1)
  expect arrange_with_orders(size, ring(4) + [(0, size + 3)], orders) fails :unknown_node(4)
  expect arrange_with_orders((1 << 30) + 1, ring(4), [(0, 2)]) fails :too_large
}

test "a repeated name is reported first, then a pair's unknown name, and then an order's" {
  pairs = [("ash", "oak")]
  orders = [("ash", "elm"), ("ash", "yew"), ("fir", "ash")]
  expect arrange_named_with_orders(["ash", "elm", "ash"], pairs, orders) fails :repeated_node(2)
  expect arrange_named_with_orders(["ash", "elm"], pairs, orders) fails :unknown_node(0)
  expect arrange_named_with_orders(["ash", "elm", "oak"], pairs, orders) fails :unknown_in_order(1)
}

test "every count that's out of range gets the same error, with or without orders" {
  count = each(-1, 1_073_741_825, Int.min_value(), Int.max_value())
  expect arrange(count, []) fails :too_large
  expect arrange_with_orders(count, [], []) fails :too_large
}

test "an unknown node is reported before a negative count" {
  count = each(-1, Int.min_value())
  expect arrange(count, [(0, 1)]) fails :unknown_node(0)
  expect arrange_with_orders(count, [(0, 1)], [(0, 1)]) fails :unknown_node(0)
  expect arrange_with_orders(count, [], [(0, 1)]) fails :unknown_in_order(0)
}

expect "{InputError.unknown_node(4)}" == "the pair at index 4 names a node that doesn't exist"
expect "{InputError.too_large}" == "the number of nodes or pairs isn't from 0 to 1073741824"
expect "{InputError.repeated_node(2)}" == "the node at index 2 has the same name as an earlier one"
expect "{OrderError.unknown_in_order(3)}" == "the order at index 3 names a node that doesn't exist"
expect "{OrderError.too_many_orders}" == "there are more than 1073741824 orders"
