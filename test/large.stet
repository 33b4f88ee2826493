// Runs large graphs of each shape through the built package, and prints how long each took. The
// package checks its own answers, so this only has to see that each is of the right kind.

import overlaps
import random

type Pairs = List<(Int, Int)>
type Kind = intervals | bare_loop | triple
data WrongKind { expected: Kind, found: Kind }

// The nodes are renumbered at random, since neighbors with nearby numbers would flatter the time.
fn run(title: Str, expected: Kind, node_count: Size, tidy: [(Int, Int)]) {
  var rng = random.new(1), names = List.filled_by(node_count, node => node)
  rng.shuffle(edit names)
  var pairs = tidy.map(((a, b)) => (names[a], names[b]))
  rng.shuffle(edit pairs)

  start = Clock.monotonic()
  found = kind_of(overlaps.arrange(node_count, pairs))
  took = Clock.monotonic() - start
  Console.print("{title}: {node_count} nodes, {pairs.size} pairs, {found} in {took.ms()} ms")
  if found != expected { fail WrongKind { expected, found } }
}

fn run_named(title: Str, expected: Kind, node_count: Size, numbered: [(Int, Int)]) {
  var rng = random.new(1), names = List.filled_by(node_count, node => "fragment {node}")
  pairs = numbered.map(((a, b)) => (names[a], names[b]))
  rng.shuffle(edit names)

  start = Clock.monotonic()
  found = kind_of(overlaps.arrange_named(names, pairs))
  took = Clock.monotonic() - start
  Console.print("{title}: {node_count} names, {pairs.size} pairs, {found} in {took.ms()} ms")
  if found != expected { fail WrongKind { expected, found } }
}

fn kind_of<Node>(answer: overlaps.Answer<Node>) -> Kind {
  match answer {
    :intervals(_) => :intervals
    :bare_loop(_) => :bare_loop
    :triple(_) => :triple
  }
}

// Each node overlaps the next few, so with enough of them all are linked.
fn band(size: Size, width: Size) -> Pairs {
  var pairs = Pairs()
  for b in 0..size {
    for a in max(b - width, 0)..b { pairs.push((a, b)) }
  }

  pairs
}

// Node 2k overlaps everything before it, and the odd nodes nothing else.
fn nested(size: Size) -> Pairs {
  var pairs = Pairs()
  for b in 0..size by 2 {
    for a in 0..b { pairs.push((a, b)) }
  }

  pairs
}

fn main() {
  size = 1_000_000
  chain = band(size, 1)
  side = (2 * size).isqrt()
  run("no pairs", :intervals, size, [])
  run("chain", :intervals, size, chain)
  run("band", :intervals, size, band(size, 10))
  run("star", :intervals, size, List.filled_by(size, node => (0, node)))
  run("all linked", :intervals, side, band(side, side))
  run("nested", :intervals, side, nested(side))
  run("one pair repeated", :intervals, 2, List.filled(size, (0, 1)))
  run("ring", :bare_loop, size, chain + [(size - 1, 0)])
  run("binary tree", :triple, size, List.filled_by(size - 1, node => (node / 2, node + 1)))

  // The evidence for this one needs every node, which makes it the slowest kind.
  hub = List.filled_by(size - 2, node => (node + 1, size))
  run("net", :triple, size + 2, chain + hub + [(size, size + 1)])

  spur = [(size / 2, size), (size, size + 1)]
  run("band with a spur", :triple, size + 2, band(size, 10) + spur)
  run_named("named chain", :intervals, size, chain)
  run_named("named ring", :bare_loop, size, chain + [(size - 1, 0)])
}
