import ./tests/graphs { chain, each_graph, ring, spider }
import ./tests/intervals { intervals_of }
import ./tests/plain { is_plain_arrangement, is_plain_loop }

test "intervals are refused for a lost or false overlap, a backward one or a missing one" {
  pairs = chain(3)
  links = Links.new(3, pairs)
  expect check_intervals(links, intervals_of([(0, 0), (0, 1), (1, 1)]))
  expect not check_intervals(links, intervals_of([(0, 0), (0, 1), (2, 2)]))
  expect not check_intervals(links, intervals_of([(0, 1), (0, 1), (1, 1)]))
  expect not check_intervals(links, intervals_of([(1, 0), (0, 2), (2, 2)]))
  expect not check_intervals(links, intervals_of([(0, 0), (0, 1)]))
}

type Small = Int where 0 <= it <= 3

test "the check of intervals agrees with the plain one" (drawn: [(Small, Small); 4]) {
  intervals = drawn.map(((first, length)) => Interval { first, last: first + length })
  each_graph(4, pairs => {
    expect check_intervals(Links.new(4, pairs), intervals)
      == is_plain_arrangement(4, pairs, intervals)
  })
}

test "a loop is refused if it's short, broken, cut across, repeated or made of unknown nodes" {
  expect check_loop(Links.new(4, ring(4)), [2, 1, 0, 3])
  expect not check_loop(Links.new(3, ring(3)), [0, 1, 2])
  expect not check_loop(Links.new(4, chain(4)), [0, 1, 2, 3])
  expect not check_loop(Links.new(4, ring(4) + [(3, 1)]), [0, 1, 2, 3])
  expect not check_loop(Links.new(2, chain(2)), [0, 1, 0, 1])
  expect not check_loop(Links.new(4, ring(4)), [0, 1, 2, each(-1, 4, 3 + (1 << 32))])
}

test "the check of a loop agrees with the plain one" {
  nodes = each<List<Int>>([0, 1, 2, 3], [4, 2, 0, 1, 3], [0, 1, 2, 1], [])
  each_graph(5, pairs => {
    expect check_loop(Links.new(5, pairs), nodes) == is_plain_loop(pairs, nodes)
  })
}

test "a triple is refused if a path has a gap, a wrong end or a neighbor of the third node" {
  triple = Triple<Int> {
    a: 2,
    b: 4,
    c: 6,
    a_to_b: [2, 1, 0, 3, 4],
    b_to_c: [4, 3, 0, 5, 6],
    c_to_a: [6, 5, 0, 1, 2],
  }

  pairs = spider(2)
  links = Links.new(7, pairs)
  expect check_triple(links, triple)
  expect not check_triple(links, Triple { ..triple, a_to_b: [2, 1, 3, 4] })
  expect not check_triple(links, Triple { ..triple, b_to_c: [4, 3, 0, 5] })
  expect not check_triple(links, Triple { ..triple, c_to_a: [] })
  expect not check_triple(Links.new(7, pairs + [(0, each(2, 4, 6))]), triple)
}
