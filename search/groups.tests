import ../links { Links }
import ./sweep { Sweep }

test "two triangles that share a side are two groups, and a lone node is a third" {
  sweep = Sweep.new(Links.new(5, [(0, 1), (0, 2), (1, 2), (1, 3), (2, 3)]).graph)
  expect Groups.new(sweep.earlier).members.to_lists() == [[0, 1, 2], [1, 2, 3], [4]]
}
