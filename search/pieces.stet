// Cuts pieces from a sweep that are sweeps themselves, so that their groups can be lined up.

part proofs/pieces

import graph { Graph }
import ./spans { Span, all_of, copies_fit_alike, fits, shows_fit }
import ./shapes {
  add_row, has_lead_below, is_finished, is_rising, is_swept, joins, keeps_leads, lead_below,
  leads_back, rows_are_groups,
}
import ./sweep { parent }

// A rank and its ancestors, in rising order. They include all of their own earlier neighbors.
internal fn lineage(earlier: Graph, rank: Int) -> List<Int> {
  proved require is_swept(earlier), 0 <= rank < earlier.node_count
  claim never panics
  claim terminates
  claim is_lineage(earlier, result) and result.has(rank) and every each in result { each <= rank }

  var ranks: List<Int> = [rank]
  while parent(earlier, ranks[ranks.size - 1]) is some(latest) {
    invariant ranks.size > 0 and ranks[0] == rank
    invariant every j in 0..ranks.size {
      0 <= ranks[j] <= rank - j and every i in 0..j { ranks[i] > ranks[j] }
    }

    invariant every each in ranks {
      every other in 0..each {
        if joins(earlier, each, other) { other < ranks[ranks.size - 1] or ranks.has(other) }
      }
    }

    invariant is_nested(earlier, ranks)
    decreases ranks[ranks.size - 1]

    ranks.push(latest)
  }

  ranks.reverse()
  ranks
}

// Keeps the first `count` ranks and a lineage, and renumbers them to close the gaps. No rank that's
// kept loses an earlier neighbor, so a sweep of just these could have visited them in this order.
internal fn piece_of(earlier: Graph, count: Int, ancestors: [Int]) -> Graph {
  proved require is_swept(earlier), 0 <= count <= earlier.node_count, is_lineage(earlier, ancestors)
  claim never panics
  claim is_swept(result)
  claim fits(result, all_of(result)) == fits(earlier, piece_set(earlier, count, ancestors))

  var piece = Graph.new()
  for rank in 0..count {
    invariant is_finished(piece), piece.node_count == rank

    add_row(edit piece, earlier.successors(rank))
  }

  later = ancestors[ancestors.partition_point(rank => rank < count)..]
  spec ranks = range_list(0, count) + later
  prove every rank in 0..earlier.node_count {
    ranks.has(rank) == (rank < count or ancestors.has(rank))
  }

  prove is_closed(earlier, ranks)

  var new_ranks = List.filled((later.last() else -1) + 1, u32(0)), row = List<u32>()
  for done, rank in later {
    invariant is_finished(piece),
      piece.node_count == count + done,
      piece.node_count <= (later.get(done) else earlier.node_count)
    invariant new_ranks.size == (later.last() else -1) + 1
      and every i in 0..done { new_ranks[later[i]] == count + i }
    invariant every each in 0..piece.node_count {
      is_renumbered(piece.successors(each), ranks, earlier.successors(ranks[each]))
    }

    new_ranks[rank] = u32(piece.node_count)
    row.clear()
    for seen, other in earlier.successors(rank) {
      invariant is_renumbered(row, ranks, earlier.successors(rank)[..seen])

      prove ranks.has(other) and other < rank
      prove other < count or any i in 0..done { later[i] == other }
      row.push(if other < count { other } else { new_ranks[other] })
    }

    add_row(edit piece, row)
  }

  proof {
    renumbering_keeps_links(earlier, ranks, piece)
    piece_is_swept(earlier, ranks, piece)
    copies_fit_alike(piece, all_of(piece), ranks, earlier, piece_set(earlier, count, ancestors))
  }

  piece
}

pub spec fn piece_set(earlier: Graph, count: Int, ancestors: [Int]) -> [Bool] {
  claim result.size == earlier.node_count
    and every rank, flag in result { flag == (rank < count or ancestors.has(rank)) }

  range_list(0, earlier.node_count).map(rank => rank < count or ancestors.has(rank))
}

pub spec fn is_lineage(earlier: Graph, ranks: [Int]) -> Bool {
  is_closed(earlier, ranks) and is_nested(earlier, ranks)
}

// The ranks rise, and include all of their own earlier neighbors.
spec fn is_closed(earlier: Graph, ranks: [Int]) -> Bool {
  (every j in 0..ranks.size {
    0 <= ranks[j] < earlier.node_count and every i in 0..j { ranks[i] < ranks[j] }
  })
    and every rank in ranks {
      every other in 0..rank {
        if joins(earlier, rank, other) { ranks.has(other) }
      }
    }
}

// What one of these ranks is linked to, those in between are linked to as well.
spec fn is_nested(earlier: Graph, ranks: [Int]) -> Bool {
  every high in ranks {
    every middle in ranks {
      every low in 0..middle {
        if middle < high and joins(earlier, high, low) { joins(earlier, middle, low) }
      }
    }
  }
}
