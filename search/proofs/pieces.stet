// Shows that a piece keeps what's known of its sweep, and that a lineage fits on a line.

part of pieces

// `ranks` gives the old rank of each new one.
spec fn is_renumbered(row: [u32], ranks: [Int], old_row: [u32]) -> Bool {
  row.size == old_row.size
    and every at, other in row { other < ranks.size and ranks[other] == old_row[at] }
}

spec fn has_same_links(earlier: Graph, ranks: [Int], piece: Graph) -> Bool {
  piece.node_count == ranks.size and every a in 0..ranks.size {
    every b in 0..ranks.size { joins(piece, a, b) == joins(earlier, ranks[a], ranks[b]) }
  }
}

proof fn renumbering_keeps_links(earlier: Graph, ranks: [Int], piece: Graph) {
  require leads_back(earlier), is_closed(earlier, ranks), piece.node_count == ranks.size
  require every each in 0..ranks.size {
    is_renumbered(piece.successors(each), ranks, earlier.successors(ranks[each]))
  }

  claim leads_back(piece), has_same_links(earlier, ranks, piece)
}

proof fn piece_is_swept(earlier: Graph, ranks: [Int], piece: Graph) {
  require is_swept(earlier),
    is_closed(earlier, ranks),
    leads_back(piece),
    has_same_links(earlier, ranks, piece)
  claim is_swept(piece)

  prove every rank in 0..ranks.size {
    every b in piece.successors(rank) {
      every a in piece.successors(rank) { a >= b or joins(piece, b, a) }
    }
  } by {
    prove joins(piece, rank, a) and joins(piece, rank, b)
  }

  prove every high in 0..ranks.size {
    every middle in 0..high {
      every low in 0..middle {
        if joins(piece, high, low) and not joins(piece, middle, low) {
          has_lead_below(piece, middle, high, low)
        }
      }
    }
  } by {
    lower = lead_below(earlier, ranks[low], ranks[middle], ranks[high])
    prove ranks.has(lower)
  }
}

// Each rank runs from its own number to that of the last one that lists it.
pub proof fn lineage_fits(earlier: Graph, ancestors: [Int], count: Int) {
  require leads_back(earlier), is_lineage(earlier, ancestors), count <= 1
  claim fits(earlier, piece_set(earlier, count, ancestors))

  spans = range_list(0, earlier.node_count)
    .map(rank => Span { first: rank, last: last_to_list(earlier, ancestors, rank) })
  shows_fit(earlier, piece_set(earlier, count, ancestors), spans)
}

spec fn last_to_list(earlier: Graph, ranks: [Int], rank: Int) -> Int {
  claim result >= rank and (result == rank or (ranks.has(result) and joins(earlier, result, rank)))
  claim every other in ranks {
    if joins(earlier, other, rank) { other <= result }
  }

  newest = ranks.last() else return rank
  before = last_to_list(earlier, ranks[..ranks.size - 1], rank)
  if joins(earlier, newest, rank) { max(newest, before) } else { before }
}
