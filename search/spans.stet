// What it means for some of a graph's nodes to fit on a line. Only proofs use this. A set of nodes
// is a flag for each, and a line has no ends here, so that a proof can always make more room.

import graph { Graph }
import ./shapes { joins }

pub spec data Span { first: Int, last: Int }
pub spec data Layout { spans: List<Span> }

pub spec fn meet(a: Span, b: Span) -> Bool { a.first <= b.last and b.first <= a.last }

// An edge counts in either direction, since a sweep only keeps those that lead back.
pub spec fn is_link(graph: Graph, a: Int, b: Int) -> Bool {
  joins(graph, a, b) or joins(graph, b, a)
}

pub spec fn lays_out(graph: Graph, set: [Bool], spans: [Span]) -> Bool {
  set.size == graph.node_count
    and spans.size == set.size
    and (every a in 0..set.size { not set[a] or spans[a].first <= spans[a].last })
    and every a in 0..set.size {
      every b in 0..set.size {
        if set[a] and set[b] and a != b { meet(spans[a], spans[b]) == is_link(graph, a, b) }
      }
    }
}

pub spec fn fits(graph: Graph, set: [Bool]) -> Bool {
  opaque
  any layout: Layout { lays_out(graph, set, layout.spans) }
}

pub proof fn shows_fit(graph: Graph, set: [Bool], spans: [Span]) {
  require lays_out(graph, set, spans)
  claim fits(graph, set)
}

pub spec fn all_of(graph: Graph) -> [Bool] {
  claim result.size == graph.node_count and every flag in result { flag }

  range_list(0, graph.node_count).map(_ => true)
}

// `image` takes the nodes of one set to different nodes of another, which are linked in the same
// way.
pub spec fn embeds(graph: Graph, set: [Bool], image: [Int], host: Graph, host_set: [Bool]) -> Bool {
  set.size == graph.node_count
    and image.size == set.size
    and host_set.size == host.node_count
    and (every a in 0..set.size {
      not set[a] or (0 <= image[a] < host_set.size and host_set[image[a]])
    })
    and every a in 0..set.size {
      every b in 0..set.size {
        if set[a] and set[b] and a != b {
          image[a] != image[b] and is_link(graph, a, b) == is_link(host, image[a], image[b])
        }
      }
    }
}

pub proof fn fits_if_host_does(
  graph: Graph,
  set: [Bool],
  image: [Int],
  host: Graph,
  host_set: [Bool],
) {
  require embeds(graph, set, image, host, host_set)
  claim if fits(host, host_set) { fits(graph, set) }

  prove every layout: Layout {
    if lays_out(host, host_set, layout.spans) { fits(graph, set) }
  } by {
    shows_fit(graph, set, image.map(node => layout.spans.get(node) else Span { first: 0, last: 0 }))
  }
}

pub proof fn copies_fit_alike(
  graph: Graph,
  set: [Bool],
  image: [Int],
  host: Graph,
  host_set: [Bool],
) {
  require embeds(graph, set, image, host, host_set)
  require every node, flag in host_set {
    not flag or any a in 0..set.size { set[a] and image[a] == node }
  }

  claim fits(graph, set) == fits(host, host_set)

  source = range_list(0, host_set.size)
    .map(node => range_list(0, set.size).find_where(a => set[a] and image[a] == node) else 0)

  fits_if_host_does(host, host_set, source, graph, set)
}

pub proof fn fewer_fit(graph: Graph, fewer: [Bool], more: [Bool]) {
  require fewer.size == graph.node_count, more.size == fewer.size
  require every node, flag in fewer { not flag or more[node] }
  claim if fits(graph, more) { fits(graph, fewer) }
}
