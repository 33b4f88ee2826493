// Finds shortest paths by a breadth-first search. The graph library has one too, but it has no
// claims, so nothing could be proved of the evidence that it found.

import graph { Graph }
import ./shapes { is_undirected, joins }

const unreached = u32.max_value()

// How many steps each node is from the start, and the node before it on the way there.
type Reach { steps: List<u32>, came_from: List<u32> }

// A shortest path between two nodes, on which nothing but the ends is `avoided` or one of its
// neighbors. Being shortest, it has no shortcuts.
internal fn path_around(links: Graph, from: Int, to: Int, avoided: Int) -> List<Int>? {
  proved require is_undirected(links)
  proved require 0 <= from < links.node_count,
    0 <= to < links.node_count,
    0 <= avoided < links.node_count
  claim never panics
  claim terminates
  claim if result is some(path) {
    goes_around(links, path, from, to, avoided) and has_no_shortcut(links, path)
  }

  claim every other: List<Int> {
    if goes_around(links, other, from, to, avoided) {
      result is some(path) and path.size <= other.size
    }
  }

  claim result is not none or not is_reachable(links, from, to, avoided)

  var is_open = List.filled(links.node_count, true)
  is_open[avoided] = false
  for neighbor in links.successors(avoided) { is_open[neighbor] = false }
  is_open[to] = true
  prove every node, open in is_open { open == (node == to or is_away(links, node, avoided)) }

  reach = Reach.new(links, is_open, from, to)
  prove every other: List<Int> {
    if goes_around(links, other, from, to, avoided) {
      reach.steps[to] < other.size and reach.steps[to] != unreached
    }
  } by {
    none_is_shorter(links, is_open, reach.steps, to, other, other.size - 1)
  }

  if reach.steps[to] == unreached {
    spec is_reached: List<Bool> = reach.steps.map(count => count != unreached)
    prove cuts_off(links, is_reached, from, to, avoided)
    return none
  }

  var path = List.filled(Int(reach.steps[to]) + 1, to)
  for at in reverse 1..path.size {
    invariant path.size == reach.steps[to] + 1 and path[path.size - 1] == to
    invariant every i in at - 1..path.size {
      0 <= path[i] < links.node_count and reach.steps[path[i]] == i
    }

    invariant every i in at..path.size { path[i - 1] == reach.came_from[path[i]] }

    path[at - 1] = reach.came_from[path[at]]
  }

  path
}

// Spreads through the open nodes, a step at a time, until it reaches `to` or can go no further.
fn Reach.new(links: Graph, is_open: [Bool], from: Int, to: Int) -> Reach {
  proved require is_undirected(links), is_open.size == links.node_count
  proved require 0 <= from < links.node_count, 0 <= to < links.node_count
  claim never panics
  claim terminates
  claim leads_home(links, is_open, result.steps, result.came_from, from)
  claim has_spread(links, is_open, result.steps, result.steps[to])
  claim every count in result.steps { count == unreached or count <= result.steps[to] }

  var steps = List.filled(links.node_count, unreached)
  var came_from = List.filled(links.node_count, u32(0))
  var newest: List<u32> = [u32(from)], next = List<u32>(), depth = 0
  steps[from] = 0
  while steps[to] == unreached and not newest.is_empty() {
    // Every node within `depth` steps has been reached, and `newest` lists the farthest of them.
    invariant has_spread(links, is_open, steps, depth), lists_farthest(steps, newest, depth)
    invariant 0 <= depth
      and depth + min(newest.size, 1) + steps.count(count => count == unreached) <= links.node_count
    decreases links.node_count - depth

    next.clear()
    for done, node in newest {
      invariant leads_home(links, is_open, steps, came_from, from),
        has_spread(links, is_open, steps, depth)
      invariant lists_farthest(steps, next, depth + 1), steps[to] > depth
      invariant every other, count in steps { (count == depth) == newest.has(u32(other)) }
      invariant every i in 0..done {
        every other in links.successors(newest[i]) {
          not is_open[other] or steps[other] != unreached
        }
      }

      for seen, neighbor in links.successors(node) {
        invariant leads_home(links, is_open, steps, came_from, from),
          has_spread(links, is_open, steps, depth)
        invariant depth + 1 + next.size + steps.count(count => count == unreached)
          <= links.node_count
        invariant every i in 0..done {
          every other in links.successors(newest[i]) {
            not is_open[other] or steps[other] != unreached
          }
        }

        invariant every other in links.successors(node)[..seen] {
          not is_open[other] or steps[other] != unreached
        }

        if is_open[neighbor] and steps[neighbor] == unreached {
          steps[neighbor] = u32(depth + 1)
          came_from[neighbor] = node
          next.push(neighbor)
        }
      }
    }

    swap(edit newest, edit next)
    depth += 1
  }

  Reach { steps, came_from }
}

pub spec fn is_away(links: Graph, node: Int, avoided: Int) -> Bool {
  node != avoided and not joins(links, avoided, node)
}

// Whether this is a path on which nothing but the ends is `avoided` or one of its neighbors.
pub spec fn goes_around(links: Graph, path: [Int], from: Int, to: Int, avoided: Int) -> Bool {
  path.size > 0
    and path[0] == from
    and path[path.size - 1] == to
    and (every node in path { 0 <= node < links.node_count })
    and (every at in 1..path.size { joins(links, path[at - 1], path[at]) })
    and every at in 1..path.size - 1 { is_away(links, path[at], avoided) }
}

pub spec fn is_shortest_around(links: Graph, path: [Int], avoided: Int) -> Bool {
  path.size > 0 and 0 <= avoided < links.node_count and every other: List<Int> {
    if goes_around(links, other, path[0], path[path.size - 1], avoided) { path.size <= other.size }
  }
}

// There's no set of nodes that has `from` but not `to`, and can't be left except near `avoided`.
pub spec fn is_reachable(links: Graph, from: Int, to: Int, avoided: Int) -> Bool {
  every set: List<Bool> { not cuts_off(links, set, from, to, avoided) }
}

pub spec fn cuts_off(links: Graph, set: [Bool], from: Int, to: Int, avoided: Int) -> Bool {
  set.size == links.node_count
    and 0 <= from < set.size
    and 0 <= to < set.size
    and set[from]
    and not set[to]
    and every a in 0..set.size {
      every b in 0..set.size {
        if set[a] and joins(links, a, b) and is_away(links, b, avoided) { set[b] }
      }
    }
}

pub spec fn has_no_shortcut(links: Graph, path: [Int]) -> Bool {
  every j in 0..path.size {
    every i in 0..j {
      path[i] != path[j] and (j == i + 1 or not joins(links, path[i], path[j]))
    }
  }
}

// Each node that was reached, except the start, is open and came from one that's a step nearer.
spec fn leads_home(
  links: Graph,
  is_open: [Bool],
  steps: [u32],
  came_from: [u32],
  from: Int,
) -> Bool {
  steps.size == links.node_count
    and came_from.size == steps.size
    and is_open.size == steps.size
    and 0 <= from < steps.size
    and steps[from] == 0
    and every node, count in steps {
      node == from
        or count == unreached
        or (is_open[node]
          and joins(links, came_from[node], node)
          and steps[came_from[node]] + 1 == count)
    }
}

// The open neighbors of each node that's nearer than `depth` are at most a step further.
spec fn has_spread(links: Graph, is_open: [Bool], steps: [u32], depth: Int) -> Bool {
  steps.size == links.node_count and is_open.size == steps.size and every node, count in steps {
    count >= depth or every other in links.successors(node) {
      other < steps.size
        and (not is_open[other] or (steps[other] != unreached and steps[other] <= count + 1))
    }
  }
}

spec fn lists_farthest(steps: [u32], nodes: [u32], depth: Int) -> Bool {
  (every node in nodes { node < steps.size and steps[node] == depth })
    and every node, count in steps {
      count == unreached or count < depth or (count == depth and nodes.has(u32.wrap(node)))
    }
}

// The search keeps up with any path through open nodes, until it reaches `to`.
proof fn none_is_shorter(
  links: Graph,
  is_open: [Bool],
  steps: [u32],
  to: Int,
  path: [Int],
  at: Int,
) {
  require 0 <= to < steps.size, has_spread(links, is_open, steps, steps[to])
  require 0 <= at < path.size, every node in path { 0 <= node < steps.size }, steps[path[0]] == 0
  require every i in 1..path.size { is_open[path[i]] and joins(links, path[i - 1], path[i]) }
  decreases at
  claim min(steps[path[at]], steps[to]) <= at and min(steps[path[at]], steps[to]) != unreached

  if at > 0 { none_is_shorter(links, is_open, steps, to, path, at - 1) }
}
