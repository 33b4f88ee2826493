// Runs all 2,097,152 graphs of seven nodes through the built package. That's the least size at
// which every family of minimal misfit appears. The counts of each kind of answer have to match the
// known numbers of labeled interval graphs and chordal graphs (A005215 and A058862 in the OEIS).

import overlaps

const node_count = 7
const interval_graphs = 571_475
const chordal_graphs = 617_675

data WrongCounts { fits: Int, triples: Int }

fn main() {
  var possible = List<(Int, Int)>(), pairs = List<(Int, Int)>(), fits = 0, triples = 0
  for b in 0..node_count {
    for a in 0..b { possible.push((a, b)) }
  }

  for chosen in 0..(1 << possible.size) {
    pairs.clear()
    for bit, pair in possible {
      if ((chosen >> bit) & 1) == 1 { pairs.push(pair) }
    }

    match overlaps.arrange(node_count, pairs) {
      :intervals(_) => fits += 1
      :triple(_) => triples += 1
      :bare_loop(_) => {}
    }
  }

  if fits != interval_graphs or fits + triples != chordal_graphs {
    fail WrongCounts { fits, triples }
  }
}
