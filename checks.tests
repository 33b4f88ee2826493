import ./tests/graphs { chain, each_graph }
import ./tests/plain { is_plain_arrangement }

fn spans(ends: [(Int, Int)]) -> List<Interval> {
  ends.map(((first, last)) => Interval { first, last })
}

test "intervals are refused for a lost or false overlap, a backward one or a missing one" {
  pairs = chain(3)
  links = Links.new(3, pairs)
  expect check_intervals(links, spans([(0, 0), (0, 1), (1, 1)]))
  expect not check_intervals(links, spans([(0, 0), (0, 1), (2, 2)]))
  expect not check_intervals(links, spans([(0, 1), (0, 1), (1, 1)]))
  expect not check_intervals(links, spans([(1, 0), (0, 2), (2, 2)]))
  expect not check_intervals(links, spans([(0, 0), (0, 1)]))
}

type Small = Int where 0 <= it <= 3

test "the check of intervals agrees with the plain one" (drawn: [(Small, Small); 4]) {
  intervals = drawn.map(((first, length)) => Interval { first, last: first + length })
  each_graph(4, pairs => {
    expect check_intervals(Links.new(4, pairs), intervals)
      == is_plain_arrangement(4, pairs, intervals)
  })
}
