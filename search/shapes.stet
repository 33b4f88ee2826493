// What the parts of the search need of the graphs that they pass to each other.

import graph { Graph }
import ../rules { max_size }

// Adds a node with these successors.
internal inline fn add_row(edit graph: Graph, row: [u32]) {
  proved require is_finished(graph), graph.node_count < max_size
  claim never panics
  claim is_finished(graph), graph.node_count == old graph.node_count + 1
  claim graph.successors(old graph.node_count) == row
  claim every node in 0..old graph.node_count {
    graph.successors(node) == (old graph).successors(node)
  }

  for target in row { graph.add(target) }
  graph.end_node()
}

pub spec fn joins(graph: Graph, from: Int, to: Int) -> Bool {
  0 <= from < graph.node_count and any target in graph.successors(from) { target == to }
}

// Every edge that was added belongs to a node, so the next node begins with none.
pub spec fn is_finished(graph: Graph) -> Bool {
  graph.first_edge(graph.node_count) == graph.targets.size
}

pub spec fn is_undirected(graph: Graph) -> Bool {
  every from in 0..graph.node_count {
    every to in graph.successors(from) { joins(graph, to, from) }
  }
}

pub spec fn is_rising(row: [u32]) -> Bool {
  every j in 0..row.size {
    every i in 0..j { row[i] < row[j] }
  }
}

// Each node lists only lower ones, in rising order and without repeats.
pub spec fn leads_back(graph: Graph) -> Bool {
  every rank in 0..graph.node_count {
    is_rising(graph.successors(rank)) and every other in graph.successors(rank) { other < rank }
  }
}

// In a graph that leads back, what each of the first `count` nodes lists is all linked together.
pub spec fn rows_are_groups(graph: Graph, count: Int) -> Bool {
  count <= graph.node_count and every rank in 0..count {
    every b in graph.successors(rank) {
      every a in graph.successors(rank) { a >= b or joins(graph, b, a) }
    }
  }
}

// Where a later rank has a neighbor that an earlier one lacks, the earlier one has a still lower
// neighbor that the later one lacks. This is what a lexicographic order comes to.
pub spec fn keeps_leads(graph: Graph) -> Bool {
  opaque
  every high in 0..graph.node_count {
    every middle in 0..high {
      every low in 0..middle {
        if joins(graph, high, low) and not joins(graph, middle, low) {
          has_lead_below(graph, middle, high, low)
        }
      }
    }
  }
}

pub spec fn has_lead_below(graph: Graph, a: Int, b: Int, limit: Int) -> Bool {
  any lower in 0..limit { joins(graph, a, lower) and not joins(graph, b, lower) }
}

// What's known of `Sweep.earlier` once no loop has been found.
pub spec fn is_swept(earlier: Graph) -> Bool {
  leads_back(earlier) and rows_are_groups(earlier, earlier.node_count) and keeps_leads(earlier)
}

pub spec fn lead_below(graph: Graph, low: Int, middle: Int, high: Int) -> Int {
  require keeps_leads(graph), 0 <= low < middle < high
  require joins(graph, high, low), not joins(graph, middle, low)
  claim 0 <= result < low and joins(graph, middle, result) and not joins(graph, high, result)

  proof unfold keeps_leads(graph)
  prove has_lead_below(graph, middle, high, low)

  range_list(0, low)
      .find_where(lower => joins(graph, middle, lower) and not joins(graph, high, lower))
    else 0
}
