// Graphs for the tests to share.

import random { Rng }

pub type Pairs = List<(Int, Int)>

// With so few nodes, generated pairs often meet, repeat, or pair a node with itself.
pub const few = 8
pub type FewNode = Int where 0 <= it < few

pub fn plain_pairs(drawn: [(FewNode, FewNode)]) -> Pairs { drawn.map(((a, b)) => (Int(a), Int(b))) }

pub fn has_link(pairs: [(Int, Int)], a: Int, b: Int) -> Bool {
  pairs.has((a, b)) or pairs.has((b, a))
}

pub fn chain(size: Size) -> Pairs { List.filled_by(max(size - 1, 0), at => (at, at + 1)) }

pub fn ring(size: Size) -> Pairs { List.filled_by(size, at => (at, (at + 1) % size)) }

// Node 0 overlaps four others, which could go in any order.
pub const star: Pairs = [(0, 1), (0, 2), (0, 3), (0, 4)]

// Calls `visit` with every graph on the nodes `0..size`.
pub fn each_graph<E>(size: Size, visit: fn([(Int, Int)]) fails E) fails E {
  var possible = Pairs()
  for b in 0..size {
    for a in 0..b { possible.push((a, b)) }
  }

  for chosen in 0..(1 << possible.size) {
    var pairs = Pairs()
    for bit, pair in possible {
      if ((chosen >> bit) & 1) == 1 { pairs.push(pair) }
    }

    visit(pairs)
  }
}

// Three legs of the same length from node 0. With legs of 2 or more, it doesn't fit on a line.
pub fn spider(leg: Size) -> Pairs {
  List.filled_by(3 * leg, at => (if at % leg == 0 { 0 } else { at }, at + 1))
}

// The graphs below and `spider(2)` are the minimal ones that don't fit on a line though they have
// no long loop without a shortcut.

// Its tips are 0, 4 and 6.
pub fn umbrella() -> Pairs { chain(5) + List.filled_by(5, at => (at, 5)) + [(2, 6)] }

// A chain with a hub over all but its ends. It has `size + 2` nodes, and its tips are 0, `size - 1`
// and `size + 1`. The chain needs 4 nodes or more.
pub fn net(size: Size) -> Pairs {
  chain(size) + List.filled_by(size - 2, at => (at + 1, size)) + [(size, size + 1)]
}

// A chain with two hubs, each of which misses one end. It has `size + 3` nodes, and its tips are 0,
// `size - 1` and `size + 2`. The chain needs 3 nodes or more.
pub fn tent(size: Size) -> Pairs {
  chain(size)
    + List.filled_by(size - 1, at => (at, size))
    + List.filled_by(size - 1, at => (at + 1, size + 1))
    + [(size, size + 1), (size, size + 2), (size + 1, size + 2)]
}

// The same graph with its nodes renumbered, and its pairs reordered and flipped.
pub fn shuffled(edit rng: Rng, size: Size, pairs: [(Int, Int)]) -> Pairs {
  var names = List.filled_by(size, node => node)
  rng.shuffle(edit names)
  var renamed =
    pairs.map(((a, b)) => if rng.chance(0.5) { (names[a], names[b]) } else { (names[b], names[a]) })
  rng.shuffle(edit renamed)
  renamed
}

// The overlaps of random intervals, most of them short, with many ties.
pub fn random_overlaps(edit rng: Rng, size: Size) -> Pairs {
  longest = 1 + rng.below(size + 1)
  starts = List.filled_by(size, _ => rng.below(size))
  ends = starts.map(start => start + rng.below(if rng.chance(0.2) { longest } else { 3 }))

  var pairs = Pairs()
  for b in 0..size {
    for a in 0..b {
      if starts[a] <= ends[b] and starts[b] <= ends[a] { pairs.push((a, b)) }
    }
  }

  pairs
}

// Each node joins part of a recent group, so every long loop has a shortcut.
pub fn random_chordal(edit rng: Rng, size: Size) -> Pairs {
  reach = 1 + rng.below(6)
  share = 0.5 + rng.float() / 2.0
  var groups: List<List<Int>> = [[]], pairs = Pairs()
  for node in 0..size {
    base = groups[groups.size - 1 - rng.below(min(reach, groups.size))]
    joined = base.filter(_ => rng.chance(share))
    for other in joined { pairs.push((other, node)) }
    groups.push(joined + [node])
  }

  pairs
}

// Adds the nodes `core_size..size` to a graph. Each is linked to an earlier node and to some of its
// neighbors. Those are usually all linked already, so that the new node makes no new long loop.
pub fn grown(edit rng: Rng, core_size: Size, core: [(Int, Int)], size: Size) -> Pairs {
  var pairs = copy core
  for node in core_size..size {
    var joined: List<Int> = [rng.below(node)]
    for other in 0..node {
      if not has_link(pairs, joined[0], other) or rng.chance(0.3) { continue }
      if joined.all(each => has_link(pairs, each, other)) or rng.chance(0.1) { joined.push(other) }
    }

    for other in joined { pairs.push((other, node)) }
  }

  pairs
}
