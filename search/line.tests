import ../links { Links }
import ../tests/graphs { chain, each_graph, spider }
import ../tests/intervals { ends_of }
import ../tests/plain { is_plain_arrangement }
import ./loops { find_loop }
import ./sweep { Sweep }

fn sweep_of(size: Size, pairs: [(Int, Int)]) -> Sweep { Sweep.new(Links.new(size, pairs).graph) }

test "a chain's intervals each touch the next" {
  intervals = line_up(sweep_of(4, chain(4)).earlier) else []
  expect ends_of(intervals) == [(0, 0), (0, 1), (1, 2), (2, 2)]
}

expect line_up(sweep_of(4, spider(1)).earlier) is not none
expect line_up(sweep_of(7, spider(2)).earlier) is none

// The counts are those of labeled interval graphs, which are sequence A005215 in the OEIS.
test "the groups line up in just the graphs that fit on a line" {
  (size, expected) = each((0, 1), (1, 1), (2, 2), (3, 8), (4, 61), (5, 822), (6, 17_914))
  var count = 0
  each_graph(size, pairs => {
    links = Links.new(size, pairs)
    sweep = Sweep.new(links.graph)
    if find_loop(links.graph, sweep) is not none { return }
    intervals = line_up(sweep.earlier) else return

    rank_pairs = pairs.map(((a, b)) => (rank_of(sweep, a), rank_of(sweep, b)))
    expect is_plain_arrangement(size, rank_pairs, intervals)
    count += 1
  })

  expect count == expected
}

fn rank_of(sweep: Sweep, node: Int) -> Int {
  sweep.nodes.find(u32(node)) else panic("no such node")
}
