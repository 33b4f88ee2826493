// Works out slowly, from the graph alone, what README.md says of an answer beyond its being right.
// It calls nothing of the package's.

import ../rules { Answer }

pub type Kind = intervals | bare_loop | triple

pub fn kind_of<Node>(answer: Answer<Node>) -> Kind {
  match answer {
    :intervals(_) => :intervals
    :bare_loop(_) => :bare_loop
    :triple(_) => :triple
  }
}

// In this table, each node is close to itself and to its neighbors.
pub type Model { nodes: List<Int>, is_close: List<List<Bool>> }

pub fn Model.new(size: Size, pairs: [(Int, Int)]) -> Model {
  var is_close = List.filled_by(size, a => List.filled_by(size, b => a == b))
  for (a, b) in pairs {
    is_close[a][b] = true
    is_close[b][a] = true
  }

  Model { nodes: List.filled_by(size, node => node), is_close }
}

// A loop comes first, and a graph with neither kind of evidence fits (Lekkerkerker and Boland).
pub fn Model.kind(self) -> Kind {
  var has_triple = false
  for c in @nodes {
    for b in @nodes {
      for a in @nodes[..b] {
        if a == c or b == c or @is_close[a][b] { continue }
        if @is_close[a][c] and @is_close[b][c] and @steps_around(a, b, c) is not none {
          return :bare_loop
        }

        if has_triple or b > c or @is_close[a][c] or @is_close[b][c] { continue }
        has_triple = [(a, b, c), (b, c, a), (c, a, b)].all(
          ((from, to, third)) => @steps_around(from, to, third) is not none
        )
      }
    }
  }

  if has_triple { :triple } else { :intervals }
}

// A loop's path is all but its last node, which is the one that it goes around.
pub fn Model.has_shortest_paths(self, answer: Answer<Int>) -> Bool {
  match answer {
    :intervals(_) => true
    :bare_loop(nodes) => @is_shortest(nodes[..nodes.size - 1], nodes[nodes.size - 1])
    :triple(triple) => @is_shortest(triple.a_to_b, triple.c)
      and @is_shortest(triple.b_to_c, triple.a)
      and @is_shortest(triple.c_to_a, triple.b)
  }
}

fn Model.is_shortest(self, path: [Int], third: Int) -> Bool {
  @steps_around(path[0], path[path.size - 1], third) == path.size - 1
}

// The fewest steps between two nodes, if no node on the way may be close to the third.
fn Model.steps_around(self, from: Int, to: Int, third: Int) -> Int? {
  var reached: List<Int> = [from], steps = 1
  while not reached.any(node => @is_close[node][to]) {
    further = @nodes.filter(
      next => next == from
        or (not @is_close[third][next] and reached.any(node => @is_close[node][next]))
    )
    if further.size == reached.size { return none }
    reached = further
    steps += 1
  }

  steps
}

// Whether the points are numbered from 0, and are each a different group of mutually linked nodes
// that no other node could join. On a line, every such group shares a point, so none is missed.
pub fn Model.has_a_point_for_each_group(self, answer: Answer<Int>) -> Bool {
  :intervals(intervals) = answer else return true
  groups = List.filled_by(
    (intervals.map(interval => interval.last).max() else -1) + 1,
    point => @nodes.filter(node => intervals[node].first <= point <= intervals[node].last),
  )

  intervals.all(interval => interval.first >= 0)
    and Set.of(groups).size == groups.size
    and groups.all(
      group => group == @nodes.filter(node => group.all(member => @is_close[member][node]))
    )
}
