// Checks each kind of answer against the caller's pairs, without trusting the search that found it.

must not panic

import ./links { Links }
import ./rules {
  Answer, Interval, Triple, are_linked, avoids, is_arrangement, is_bare_loop, is_path, is_right,
  is_triple, overlap,
}

pub fn check_answer(links: Links, answer: Answer<Int>) -> Bool {
  claim result == is_right(links.graph.node_count, links.pairs, answer)

  match answer {
    :intervals(intervals) => check_intervals(links, intervals)
    :bare_loop(nodes) => check_loop(links, nodes)
    :triple(triple) => check_triple(links, triple)
  }
}

fn check_intervals(links: Links, intervals: [Interval]) -> Bool {
  claim result == is_arrangement(links.graph.node_count, links.pairs, intervals)

  intervals.size == links.graph.node_count
    and intervals.all(interval => interval.first <= interval.last)
    and links.pairs.all(
      ((a, b)) => intervals[a].first <= intervals[b].last
        and intervals[b].first <= intervals[a].last
    )
    and overlaps_are_linked(links, intervals)
}

// In order of their starts, the later intervals that overlap one come straight after it. So this
// looks at no more pairs of intervals than there are links.
fn overlaps_are_linked(links: Links, intervals: [Interval]) -> Bool {
  proved require intervals.size == links.graph.node_count
  proved require every interval in intervals { interval.first <= interval.last }
  claim result == every a in 0..intervals.size {
    every b in 0..intervals.size {
      if a != b and overlap(intervals[a], intervals[b]) { are_linked(links.pairs, a, b) }
    }
  }

  order = intervals.sorted_indexes((a, b) => a.first < b.first)
  var is_neighbor = List.filled(intervals.size, false)
  for at, a in order {
    invariant is_neighbor.size == intervals.size and every flag in is_neighbor { not flag }
    invariant every i in 0..at {
      every j in i + 1..order.size {
        if overlap(intervals[order[i]], intervals[order[j]]) {
          are_linked(links.pairs, order[i], order[j])
        }
      }
    }

    flag_neighbors(links, a, true, edit is_neighbor)
    for next in at + 1..order.size {
      invariant every j in at + 1..next { is_neighbor[order[j]] }

      if intervals[order[next]].first > intervals[a].last { break }
      if not is_neighbor[order[next]] { return false }
    }

    flag_neighbors(links, a, false, edit is_neighbor)
  }

  true
}

fn check_loop(links: Links, nodes: [Int]) -> Bool {
  claim result == is_bare_loop(links.graph.node_count, links.pairs, nodes)

  if nodes.size < 4 { return false }
  last = nodes.size - 1
  if not check_path(links, nodes, nodes[0], nodes[last]) { return false }
  if not links.graph.successors(nodes[0]).has(u32(nodes[last])) { return false }

  var places = List<Int?>.filled(links.graph.node_count, none)
  for at, node in nodes {
    invariant places.size == links.graph.node_count
    invariant every i in 0..at { places[nodes[i]] == i }
    invariant every other, place in places {
      if place is some(i) { 0 <= i < at and nodes[i] == other }
    }

    if places[node] is not none { return false }
    places[node] = at
  }

  links.pairs.all(((a, b)) => {
    i = places[a] else return true
    j = places[b] else return true
    (i - j).abs() <= 1 or (i - j).abs() == last
  })
}

fn check_triple(links: Links, triple: Triple<Int>) -> Bool {
  claim result == is_triple(links.graph.node_count, links.pairs, triple)

  check_path(links, triple.a_to_b, triple.a, triple.b)
    and check_path(links, triple.b_to_c, triple.b, triple.c)
    and check_path(links, triple.c_to_a, triple.c, triple.a)
    and check_avoids(links, triple.a_to_b, triple.c)
    and check_avoids(links, triple.b_to_c, triple.a)
    and check_avoids(links, triple.c_to_a, triple.b)
}

fn check_path(links: Links, path: [Int], from: Int, to: Int) -> Bool {
  claim result == is_path(links.graph.node_count, links.pairs, path, from, to)

  if path.first() != from or path.last() != to { return false }
  if not path.all(node => 0 <= node < links.graph.node_count) { return false }
  for at in 1..path.size {
    if not links.graph.successors(path[at - 1]).has(u32(path[at])) { return false }
  }

  true
}

fn check_avoids(links: Links, path: [Int], third: Int) -> Bool {
  proved require 0 <= third < links.graph.node_count
  proved require every node in path { 0 <= node < links.graph.node_count }
  claim result == avoids(links.pairs, path, third)

  var is_neighbor = List.filled(links.graph.node_count, false)
  flag_neighbors(links, third, true, edit is_neighbor)
  path.all(node => node != third and not is_neighbor[node])
}

fn flag_neighbors(links: Links, node: Int, value: Bool, edit flags: [Bool]) {
  proved require 0 <= node < flags.size and flags.size == links.graph.node_count
  claim every other, flag in flags {
    flag == if are_linked(links.pairs, node, other) { value } else { (old flags)[other] }
  }

  for neighbor in links.graph.successors(node) { flags[neighbor] = value }
}
