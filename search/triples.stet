// Finds three nodes that can't be put in order along a line.
//
// Take a graph with no long loop that lacks a shortcut. If it doesn't fit on a line, it holds some
// minimal piece that doesn't. Lekkerkerker and Boland (1962) listed all such pieces. Each has just
// three "tips", which are nodes whose neighbors are all linked, and those are the nodes that we
// want.
//
// Add nodes in a sweep's order until they stop fitting. The last one is in every minimal piece so
// far, and it's a tip, since a node's earlier neighbors are all linked. Drop the nodes after it,
// and do that twice more, each time beginning with the tips that are known so as to end at a new
// one.
//
// The proof doesn't use their list. tips.stet shows that any three such tips have the paths.

part proofs/triples

import graph { Graph }
import ../rules { Triple }
import ./spans {
  Layout, Span, all_of, copies_fit_alike, fewer_fit, fits, fits_if_host_does, is_link, lays_out,
  shows_fit,
}
import ./line { line_up }
import ./loops { groups_rule_out_loop, is_loop, no_loop_leaves_groups }
import ./paths { cuts_off, goes_around, is_away, is_reachable, is_shortest_around, path_around }
import ./pieces { is_lineage, lineage, lineage_fits, piece_of, piece_set }
import ./shapes { add_row, is_finished, is_swept, is_undirected, joins, lead_below }
import ./sweep { Sweep }
import ./tips { divided_set_fits, divides, extent, is_far, is_tip, twins_fit, without }

// The sweep has to be one that found no loop, and whose groups couldn't be lined up.
internal fn find_triple(links: Graph, sweep: Sweep) -> Triple<Int> {
  proved require sweep.is_of(links),
    is_swept(sweep.earlier),
    not fits(sweep.earlier, all_of(sweep.earlier))
  claim never panics
  claim terminates
  claim is_bypass(links, result.a_to_b, result.a, result.b, result.c)
  claim is_bypass(links, result.b_to_c, result.b, result.c, result.a)
  claim is_bypass(links, result.c_to_a, result.c, result.a, result.b)

  a_rank = first_misfit(sweep.earlier, links.node_count)
  a: Int = sweep.nodes[a_rank]

  var is_kept = List.filled(links.node_count, false)
  for node in sweep.nodes[..a_rank + 1] { is_kept[node] = true }

  kept = links_among(links, is_kept)
  from_a = Sweep.new(kept, a)
  spec count = first_dropped(from_a.nodes, is_kept)
  proof {
    still_has_no_loop(links, sweep, is_kept, kept, from_a)
    begins_with_tip(links, sweep, a_rank, is_kept, kept, from_a)
  }

  b_rank = first_misfit(from_a.earlier, a_rank + 1)
  b: Int = from_a.nodes[b_rank]

  // A line of ancestors always fits by itself, and this one leads from a to b.
  ancestors = lineage(from_a.earlier, b_rank)
  proof fewer_fit(
    from_a.earlier,
    piece_set(from_a.earlier, b_rank + 1, []),
    piece_set(from_a.earlier, b_rank, ancestors),
  )
  c_rank = first_misfit(from_a.earlier, b_rank, ancestors)
  c: Int = from_a.nodes[c_rank]

  proof finds_tips(links, from_a.nodes, from_a.earlier, count, b_rank, ancestors, c_rank)
  Triple {
    a,
    b,
    c,
    a_to_b: path_between_tips(links, a, b, c),
    b_to_c: path_between_tips(links, b, c, a),
    c_to_a: path_between_tips(links, c, a, b),
  }
}

// The same nodes, with only the links between those that are kept.
fn links_among(links: Graph, is_kept: [Bool]) -> Graph {
  proved require is_undirected(links), is_kept.size == links.node_count
  claim never panics
  claim keeps_only(links, is_kept, result), is_undirected(result)

  var kept = Graph.new(), row = List<u32>()
  for node in 0..links.node_count {
    invariant is_finished(kept), kept.node_count == node
    invariant every a in 0..node {
      kept.successors(a) == links.successors(a).filter(b => is_kept[a] and is_kept[b])
    }

    row.clear()
    row.extend(links.successors(node))
    row.retain(other => is_kept[node] and is_kept[other])
    add_row(edit kept, row)
  }

  prove keeps_only(links, is_kept, kept)
  kept
}

fn path_between_tips(links: Graph, from: Int, to: Int, third: Int) -> List<Int> {
  proved require is_undirected(links), can_bypass(links, from, to, third)
  claim never panics
  claim terminates
  claim is_bypass(links, result, from, to, third)

  path_around(links, from, to, third) else never
}

// Begins with the ranks in `given`, adds those below `limit` in order, and returns the one at which
// they stop fitting on a line. It uses binary search, since adding a node never mends a misfit.
fn first_misfit(earlier: Graph, limit: Int, given: [Int] = []) -> Int {
  proved require is_swept(earlier), 0 <= limit <= earlier.node_count, is_lineage(earlier, given)
  proved require not fits(earlier, piece_set(earlier, limit, given))
  claim never panics
  claim terminates
  claim result < limit and stops_fitting_at(earlier, result, given)

  proof lineage_fits(earlier, given, limit.clamp(0, 1))
  var fitting = 1, failing = limit
  while failing - fitting > 1 {
    invariant 1 <= fitting < failing and failing <= limit
    invariant fits(earlier, piece_set(earlier, fitting, given)),
      not fits(earlier, piece_set(earlier, failing, given))

    count = (fitting + failing) / 2
    if line_up(piece_of(earlier, count, given)) is none { failing = count } else { fitting = count }
  }

  fitting
}

// A shortest path that avoids the third node and its neighbors, even at its ends.
pub spec fn is_bypass(links: Graph, path: [Int], from: Int, to: Int, third: Int) -> Bool {
  goes_around(links, path, from, to, third)
    and is_shortest_around(links, path, third)
    and is_away(links, from, third)
    and is_away(links, to, third)
}
