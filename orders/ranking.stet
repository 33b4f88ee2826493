// Puts numbered items in a row so that each edge (a, b) has a before b, or finds edges that go
// round in a circle. The graph library can do both, but claims nothing of the circle that it finds.

// `ranks` has each item's position in `row`, and `earlier` the items that an edge puts before it.
pub type Ranking { pub readonly ranks: List<Int>, row: List<Int>, earlier: List<List<Int>> }

// A circle holds the positions of its edges, ascending. A repeated edge goes by its first position.
pub type Ranked = ranking(Ranking) | circle(List<Int>)

// These stand in for the rank of an item that has none yet.
const unseen = -2
const on_path = -1

// Each item in turn is ranked as soon as all that must come before it are, which a depth-first
// search sees to. So items keep their order as far as the edges let them.
internal fn rank(size: Size, edges: [(Int, Int)]) -> Ranked {
  earlier = earlier_of(size, edges)
  var ranks = List.filled(size, unseen), row = List<Int>()
  var path = List<Int>(), passed = List.filled(size, 0)
  for start in 0..size {
    if ranks[start] != unseen { continue }
    ranks[start] = on_path
    path.push(start)
    while not path.is_empty() {
      item = path[path.size - 1]
      if passed[item] == earlier[item].size {
        ranks[item] = row.size
        row.push(item)
        _ = path.pop()
        continue
      }

      other = earlier[item][passed[item]]
      if ranks[other] == unseen {
        ranks[other] = on_path
        path.push(other)
      } else if ranks[other] == on_path and path.find(other) is some(at) {
        return :circle(edges_around(size, edges, path[at..]))
      } else {
        passed[item] += 1
      }
    }
  }

  :ranking(Ranking { ranks, row, earlier })
}

// Repeats are dropped, since every question would pay for them again.
fn earlier_of(size: Size, edges: [(Int, Int)]) -> List<List<Int>> {
  var earlier = List.filled(size, List<Int>())
  for (from, to) in edges { earlier[to].push(from) }
  for edit items in earlier {
    items.sort()
    items.dedup()
  }

  earlier
}

// The positions of the edges that lead to each of these items from the next, and to the last from
// the first.
fn edges_around(size: Size, edges: [(Int, Int)], items: [Int]) -> List<Int> {
  var wanted = List<Int?>.filled(size, none)
  for at, item in items {
    wanted[item] = items[if at + 1 < items.size { at + 1 } else { 0 }]
  }

  var positions = List<Int>()
  for at, (from, to) in edges {
    if wanted[to] != from { continue }
    wanted[to] = none
    positions.push(at)
  }

  positions
}

// Whether a chain of edges leads from one item to another. It can only pass those ranked between.
internal fn Ranking.leads(self, from: Int, to: Int) -> Bool {
  if @ranks[from] >= @ranks[to] { return false }

  var is_reached = List.filled(@ranks.size, false)
  is_reached[to] = true
  for at in reverse @ranks[from] + 1..@ranks[to] + 1 {
    if not is_reached[@row[at]] { continue }
    for item in @earlier[@row[at]] { is_reached[item] = true }
    if is_reached[from] { return true }
  }

  false
}
