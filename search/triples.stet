// Finds three nodes that can't be put in order along a line.
//
// Take a graph with no long loop that lacks a shortcut. If it doesn't fit on a line, it holds some
// minimal piece that doesn't. Lekkerkerker and Boland (1962) listed all such pieces. Each has just
// three "tips", which are nodes whose neighbors are all linked, and those are the nodes that we
// want.
//
// Add nodes in a sweep's order until they stop fitting. The last one is in every minimal piece so
// far, and it's a tip, since a node's earlier neighbors are all linked. Drop the nodes after it,
// and do that twice more, each time beginning with the tips that are known so as to end at a new
// one.

part proofs/triples

import graph { Graph }
import ../rules { Triple }
import ./line { line_up }
import ./loops { groups_rule_out_loop, is_loop, no_loop_leaves_groups }
import ./paths { is_shortest_around, path_around }
import ./pieces { is_lineage, lineage, piece_of }
import ./shapes { add_row, is_finished, is_swept, is_undirected, joins }
import ./sweep { Sweep }

// The sweep has to be one that found no loop, and whose groups couldn't be lined up.
pub fn find_triple(links: Graph, sweep: Sweep) -> Triple<Int> {
  proved require sweep.is_of(links), is_swept(sweep.earlier)
  claim is_shortest_around(links, result.a_to_b, result.c)
  claim is_shortest_around(links, result.b_to_c, result.a)
  claim is_shortest_around(links, result.c_to_a, result.b)

  a_rank = first_misfit(sweep.earlier, links.node_count)
  a: Int = sweep.nodes[a_rank]

  var is_kept = List.filled(links.node_count, false)
  for node in sweep.nodes[..a_rank + 1] { is_kept[node] = true }
  kept = links_among(links, is_kept)
  from_a = Sweep.new(kept, a)
  proof still_has_no_loop(links, sweep, is_kept, kept, from_a)
  b_rank = first_misfit(from_a.earlier, a_rank + 1)
  b: Int = from_a.nodes[b_rank]

  // A line of ancestors always fits by itself, and this one leads from a to b.
  c_rank = first_misfit(from_a.earlier, b_rank, lineage(from_a.earlier, b_rank))
  c: Int = from_a.nodes[c_rank]

  Triple {
    a,
    b,
    c,
    a_to_b: path_between_tips(links, a, b, c),
    b_to_c: path_between_tips(links, b, c, a),
    c_to_a: path_between_tips(links, c, a, b),
  }
}

// The same nodes, with only the links between those that are kept.
fn links_among(links: Graph, is_kept: [Bool]) -> Graph {
  proved require is_undirected(links), is_kept.size == links.node_count
  claim never panics
  claim keeps_only(links, is_kept, result), is_undirected(result)

  var kept = Graph.new(), row = List<u32>()
  for node in 0..links.node_count {
    invariant is_finished(kept), kept.node_count == node
    invariant every a in 0..node {
      kept.successors(a) == links.successors(a).filter(b => is_kept[a] and is_kept[b])
    }

    row.clear()
    row.extend(links.successors(node))
    row.retain(other => is_kept[node] and is_kept[other])
    add_row(edit kept, row)
  }

  prove keeps_only(links, is_kept, kept)
  kept
}

fn path_between_tips(links: Graph, from: Int, to: Int, third: Int) -> List<Int> {
  proved require is_undirected(links), [from, to, third].all(node => 0 <= node < links.node_count)
  claim is_shortest_around(links, result, third)

  path_around(links, from, to, third) else panic("two tips have a path around the third")
}

// Begins with the ranks in `given`, adds those below `limit` in order, and returns the one at which
// they stop fitting on a line. It uses binary search, since adding a node never mends a misfit.
fn first_misfit(earlier: Graph, limit: Int, given: [Int] = []) -> Int {
  proved require is_swept(earlier), 0 <= limit <= earlier.node_count, is_lineage(earlier, given)
  claim 0 <= result < limit

  misfit = limit.partition_point(last => line_up(piece_of(earlier, last + 1, given)) is not none)
  if misfit == limit { panic("the nodes that were kept still don't fit on a line") }
  misfit
}
