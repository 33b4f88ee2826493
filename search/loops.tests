import ../links { Links }
import ../tests/graphs { each_graph, ring }
import ../tests/plain { is_plain_loop }

fn loop_in(size: Size, pairs: [(Int, Int)]) -> List<Int>? {
  links = Links.new(size, pairs)
  find_loop(links.graph, Sweep.new(links.graph))
}

test "a ring of four or more is its own loop" {
  size = each(4..10)
  expect loop_in(size, ring(size))?.size == size
}

expect loop_in(3, ring(3)) is none
expect loop_in(4, ring(4) + [(0, 2)]) is none
expect loop_in(6, ring(6) + [(0, 2)])?.sorted() == [0, 2, 3, 4, 5]

// The counts are those of labeled chordal graphs, which are sequence A058862 in the OEIS.
test "a loop is found in just the graphs that have one" {
  (size, expected) = each((0, 1), (1, 1), (2, 2), (3, 8), (4, 61), (5, 822), (6, 18_154))
  var count = 0
  each_graph(size, pairs => {
    if loop_in(size, pairs) is some(nodes) {
      expect is_plain_loop(pairs, nodes)
    } else {
      count += 1
    }
  })

  expect count == expected
}
