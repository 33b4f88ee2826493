// Rearranges intervals to keep some known orders. Each order comes down to an edge between two
// blocks, and the orders can all hold exactly when their edges go round no circle.

// As in search/, this covers the folder, and a function with a `proved require` isn't `pub`.
must not panic

part proofs/timeline

import ../arranged { Arranged }
import ../order_rules {
  Outcome, UnknownNode, Verdict, can_keep, is_always_before, is_conflict, is_right_verdict,
  is_solution, keeps_orders, picked,
}
import ../rules {
  Interval, are_in_range, are_linked, has_no_spare_points, is_arrangement, max_list_size, max_size,
  one_begins_at, one_ends_at, overlap,
}
import ./blocks {
  Blocks, are_anchors, deciders_decide, deciders_differ, deciders_share_anchor, keeps_runs,
}
import ./gaps { lie_within }
import ./layout { is_laid_out, lay_out, layout_for }
import ./ranking { Ranking, can_rank, is_circle, keeps_apart, keeps_edges, rank }

// Intervals that fit some pairs and keep some orders. `found` is the arrangement of the pairs
// alone, whose points the blocks are made of.
pub type Timeline {
  placed: List<Interval>,
  found: List<Interval>,
  blocks: Blocks,
  ranking: Ranking,
  pub readonly pairs: ProofOnly<List<(Int, Int)>>,
  pub readonly orders: ProofOnly<List<(Int, Int)>>,
}
  claim is_solution(@placed.size, @pairs, @orders, @placed), @found.size == @placed.size
  claim lie_within(@placed, max_size), has_no_spare_points(@placed)
  claim @blocks.intervals == @found, are_blocks_for(@pairs, @blocks)
  claim @ranking.ranks.size == @blocks.all.size, are_edges_of(@blocks, @orders, @ranking.edges)

// An interval for each node, in the nodes' order.
pub fn Timeline.intervals(self) -> [Interval] { @placed }

// Says whether `a` is before `b`, or after it, in every arrangement that fits the pairs and keeps
// the orders. It takes time in step with the nodes and orders at most.
pub fn Timeline.verdict(self, a: Int, b: Int) -> Verdict fails UnknownNode {
  spec node_count = @intervals().size
  claim succeeds == (0 <= a < node_count and 0 <= b < node_count)
  claim if succeeds { is_right_verdict(node_count, @pairs, @orders, a, b, result) }
  claim never panics
  claim terminates

  if not (0 <= a < @found.size and 0 <= b < @found.size) { fail UnknownNode {} }
  if not are_apart(@found[a], @found[b]) { return :overlap }

  // This doesn't go through `verdicts`, which visits every block and node. `leads` only follows the
  // blocks that are ranked between these two, and stops at the first chain, so it's much quicker.
  (from, to) = edge_of(@blocks, @found[a], @found[b])
  proof certain_if_led(self, a, b, from, to)
  proof certain_if_led(self, b, a, to, from)
  if @ranking.leads(from, to) { :before } else if @ranking.leads(to, from) { :after } else { :open }
}

// The verdict of `a` against each node, in the nodes' order. It takes time about in step with the
// nodes and orders.
pub fn Timeline.verdicts(self, a: Int) -> List<Verdict> fails UnknownNode {
  spec node_count = @intervals().size
  claim succeeds == (0 <= a < node_count)
  claim if succeeds {
    result.size == node_count and every b, verdict in result {
      is_right_verdict(node_count, @pairs, @orders, a, b, verdict)
    }
  }

  claim never panics
  claim terminates

  if not (0 <= a < @found.size) { fail UnknownNode {} }

  // Calling `verdict` for each node could take a pass over the site each time. But every question
  // about `a` is about a chain between a block and its anchor, and two passes find all of those.
  anchors = @blocks.anchors(@found[a].first)
  proof edges_share_anchors(self, @found[a].first, anchors)
  leads_to_anchor = @ranking.leads_to_anchor(anchors)
  is_led_from_anchor = @ranking.is_led_from_anchor(anchors)

  var verdicts = List<Verdict>()
  for b, other in @found {
    invariant verdicts.size == b and every each, verdict in verdicts {
      is_right_verdict(node_count, @pairs, @orders, a, each, verdict)
    }

    if not are_apart(@found[a], other) {
      verdicts.push(:overlap)
      continue
    }

    // One of the two is the anchor, so any chain between them passes through that.
    (from, to) = edge_of(@blocks, @found[a], other)
    proof deciders_share_anchor(@blocks, @found[a].first, anchors, @found[a].first, other.first)
    proof certain_if_led(self, a, b, from, to)
    proof certain_if_led(self, b, a, to, from)
    is_before = leads_to_anchor[from] and is_led_from_anchor[to]
    is_after = leads_to_anchor[to] and is_led_from_anchor[from]
    verdicts.push(if is_before { :before } else if is_after { :after } else { :open })
  }

  verdicts
}

pub fn keep_orders(given: Arranged) -> Outcome<Int, Timeline> {
  claim never panics
  claim terminates
  claim match result {
    :timeline(timeline) => timeline.is_for(given.intervals.size, given.pairs, given.orders)
      and if keeps_orders(given.intervals, given.orders) { timeline.intervals() == given.intervals }
    :conflict(positions) => is_conflict(given.intervals.size, given.pairs, given.orders, positions)
    :bare_loop(_) | :triple(_) => false
  }

  found = given.intervals
  orders = given.orders
  spec pairs = given.pairs
  proof unfold has_no_spare_points(found)
  blocks = Blocks.new(found)
  prove are_blocks_for(pairs, blocks)
  edges = orders.map(((a, b)) => edge_of(blocks, found[a], found[b]))
  prove are_edges_of(blocks, orders, edges)
  ranking = match rank(blocks.all.size, edges) {
    :ranking(ranking) => ranking
    :circle(positions) => {
      proof circle_is_conflict(blocks, pairs, orders, edges, positions)
      return :conflict(positions)
    }
  }

  are_kept = orders.all(((a, b)) => found[a].last < found[b].first)
  placed = if are_kept { copy found } else { lay_out(found, blocks, ranking.ranks) }
  proof layout_is_solution(blocks, pairs, orders, edges, ranking.ranks, placed)
  proof every_point_is_filled(blocks, pairs, placed)
  :timeline(Timeline {
    placed,
    found,
    blocks,
    ranking,
    pairs: proof_only(pairs),
    orders: proof_only(orders),
  })
}

// An order between intervals that overlap puts block 0 before itself, which is a circle of one.
fn edge_of(blocks: Blocks, a: Interval, b: Interval) -> (Int, Int) {
  proved require blocks.intervals.has(a), blocks.intervals.has(b)
  claim never panics
  claim terminates
  claim is_edge_of(blocks, a, b, result)

  if are_apart(a, b) { blocks.deciding(a.first, b.first) } else { (0, 0) }
}

fn are_apart(a: Interval, b: Interval) -> Bool { a.last < b.first or b.last < a.first }

// Its intervals fit these pairs and keep these orders, and its verdicts speak of just those.
pub spec fn Timeline.is_for(
  self,
  node_count: Int,
  pairs: [(Int, Int)],
  orders: [(Int, Int)],
) -> Bool {
  is_solution(node_count, pairs, orders, @intervals()) and @pairs == pairs and @orders == orders
}
