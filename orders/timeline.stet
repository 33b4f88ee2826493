// Rearranges intervals to keep some known orders. Each order comes down to an edge between two
// blocks, and the orders can all hold exactly when their edges go round no circle.

// As in search/, a function with a `proved require` is `internal` and not `pub`.

import ../order_rules { Outcome, UnknownNode, Verdict }
import ../rules { Interval }
import ./blocks { Blocks }
import ./layout { lay_out }
import ./ranking { Ranking, rank }

// Intervals that fit some pairs and keep some orders. `found` is the arrangement of the pairs
// alone, whose points the blocks are made of.
pub type Timeline {
  placed: List<Interval>,
  found: List<Interval>,
  blocks: Blocks,
  ranking: Ranking,
}

// An interval for each node, in the nodes' order.
pub fn Timeline.intervals(self) -> [Interval] { @placed }

// Says whether `a` is before `b`, or after it, in every arrangement that fits the pairs and keeps
// the orders. It takes time in step with the nodes and orders at most.
pub fn Timeline.verdict(self, a: Int, b: Int) -> Verdict fails UnknownNode {
  if not (0 <= a < @found.size and 0 <= b < @found.size) { fail UnknownNode {} }
  if not are_apart(@found[a], @found[b]) { return :overlap }

  (from, to) = edge_of(@blocks, @found[a], @found[b])
  if @ranking.leads(from, to) { :before } else if @ranking.leads(to, from) { :after } else { :open }
}

// `found` has to be what `arrange` gave for the pairs.
pub fn keep_orders(take found: List<Interval>, orders: [(Int, Int)]) -> Outcome<Int, Timeline> {
  blocks = Blocks.new(found)
  edges = orders.map(((a, b)) => edge_of(blocks, found[a], found[b]))
  ranking = match rank(blocks.all.size, edges) {
    :ranking(ranking) => ranking
    :circle(positions) => return :conflict(positions)
  }

  are_kept = orders.all(((a, b)) => found[a].last < found[b].first)
  placed = if are_kept { copy found } else { lay_out(found, blocks, ranking.ranks) }
  :timeline(Timeline { placed, found, blocks, ranking })
}

// An order between intervals that overlap puts block 0 before itself, which is a circle of one.
fn edge_of(blocks: Blocks, a: Interval, b: Interval) -> (Int, Int) {
  if are_apart(a, b) { blocks.deciding(a.first, b.first) } else { (0, 0) }
}

fn are_apart(a: Interval, b: Interval) -> Bool { a.last < b.first or b.last < a.first }
