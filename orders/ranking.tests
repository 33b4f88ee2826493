import ../tests/graphs { FewNode, few, plain_pairs }

// Whether a chain of one edge or more leads from each item to each other.
fn chains(edges: [(Int, Int)]) -> List<List<Bool>> {
  var leads = List.filled_by(few, from => List.filled_by(few, to => edges.has((from, to))))
  for middle in 0..few {
    for from in 0..few {
      for to in 0..few {
        if leads[from][middle] and leads[middle][to] { leads[from][to] = true }
      }
    }
  }

  leads
}

fn has_circle(edges: [(Int, Int)]) -> Bool {
  leads = chains(edges)
  edges.any(((from, _)) => leads[from][from])
}

expect rank(3, [(0, 2)]) is :ranking(found) and found.ranks == [0, 1, 2]
expect rank(3, [(0, 1), (2, 2), (2, 2)]) is :circle([1])

test "edges get a row that keeps them, or a circle with none to spare" (
  drawn: List<(FewNode, FewNode)>,
) {
  given = plain_pairs(drawn)
  edges = each(given, given.filter(((a, b)) => a != b), given.filter(((a, b)) => a > b))
  match rank(few, edges) {
    :ranking(found) => {
      expect edges.all(((from, to)) => found.ranks[from] < found.ranks[to])
      expect chains(edges) == List.filled_by(few, a => List.filled_by(few, b => found.leads(a, b)))
    }
    :circle(positions) => {
      circle = positions.map(at => edges[at])
      expect positions.is_sorted() and positions.all(at => edges.find(edges[at]) == at)
      expect has_circle(circle)
      for at in 0..circle.size { expect not has_circle(circle[..at] + circle[at + 1..]) }
    }
  }
}
