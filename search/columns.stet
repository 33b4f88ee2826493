// Turns a graph's rows into columns, by a counting sort. `Graph.reversed` does the same, but it has
// no claims about its edges.

import graph { Graph }
import ../rules { max_size }
import ./shapes { is_rising, joins }

// The nodes that lead to target `t` are `nodes[starts[t]..starts[t + 1]]`.
pub type Columns { pub readonly size: Size, starts: List<Int>, nodes: List<u32> }
  claim @starts.size == @size + 1
  claim every target in 0..@size {
    0 <= @starts[target] <= @starts[target + 1] and @starts[target + 1] <= @nodes.size
  }

internal fn Columns.new(rows: Graph, size: Size) -> Columns {
  proved require has_sorted_rows(rows, size), size <= max_size
  claim never panics
  claim result.size == size and result.are_of(rows)

  var next = column_sizes(rows, size), starts: List<Int> = [0], nodes = List<u32>()
  starts.reserve(size)
  nodes.reserve(rows.targets.size)
  for target in 0..size {
    invariant starts.size == target + 1 and starts[target] == nodes.size and next.size == size
    invariant every j in 0..=target {
      every i in 0..=j { 0 <= starts[i] <= starts[j] }
    }

    invariant every each in 0..target {
      next[each] == starts[each]
        and starts[each + 1] == starts[each] + height(rows, each, rows.node_count)
    }

    invariant every each in target..size { next[each] == height(rows, each, rows.node_count) }

    nodes.grow_by(next[target], 0)
    next[target] = starts[target]
    starts.push(nodes.size)
  }

  for node in 0..rows.node_count {
    invariant next.size == size and nodes.size == starts[size]
    invariant every each in 0..size { next[each] == starts[each] + height(rows, each, node) }
    invariant every each in 0..size {
      every other in 0..node {
        if joins(rows, other, each) { nodes[starts[each] + height(rows, each, other)] == other }
      }
    }

    invariant every each in 0..size {
      every at in starts[each]..next[each] {
        nodes[at] < node
          and joins(rows, nodes[at], each)
          and at == starts[each] + height(rows, each, nodes[at])
      }
    }

    row = rows.successors(node)
    spec before = nodes
    spec slots = next
    prove every each in 0..size {
      slots[each] + Int(joins(rows, node, each)) <= starts[each + 1]
    } by {
      height_grows(rows, each, node + 1, rows.node_count)
    }

    for done, target in row {
      invariant next.size == size and nodes.size == before.size
      invariant every each in 0..size {
        next[each] == slots[each] + Int(row[..done].has(u32(each)))
      }

      invariant every each in row[..done] { nodes[slots[each]] == node }
      invariant every each in 0..size {
        every at in starts[each]..slots[each] { nodes[at] == before[at] }
      }

      nodes[next[target]] = u32(node)
      next[target] += 1
    }

    prove every each in 0..size {
      every other in 0..node { height(rows, each, other + 1) <= height(rows, each, node) }
    }
  }

  prove every each in 0..size {
    every b in 0..rows.node_count {
      every a in 0..=b { height(rows, each, a) <= height(rows, each, b) }
    }
  }

  Columns { size, starts, nodes }
}

// The nodes that lead to a target, in rising order.
internal fn Columns.of(self, target: Int) -> [u32] {
  proved require 0 <= target < @size
  claim never panics

  @nodes[@starts[target]..@starts[target + 1]]
}

fn column_sizes(rows: Graph, size: Size) -> List<Int> {
  proved require has_sorted_rows(rows, size), size <= max_size
  claim never panics
  claim result.size == size
    and every target in 0..size { result[target] == height(rows, target, rows.node_count) }

  var sizes = List.filled(size, 0)
  for node in 0..rows.node_count {
    invariant sizes.size == size
      and every each in 0..size { sizes[each] == height(rows, each, node) }

    row = rows.successors(node)
    for done, target in row {
      invariant sizes.size == size and every each in 0..size {
        sizes[each] == height(rows, each, node) + Int(row[..done].has(u32(each)))
      }

      sizes[target] += 1
    }
  }

  sizes
}

pub spec fn Columns.are_of(self, rows: Graph) -> Bool {
  every target in 0..@size {
    is_rising(@of(target))
      and (every node in @of(target) { joins(rows, node, target) })
      and every node in 0..rows.node_count {
        if joins(rows, node, target) { @of(target).has(u32(node)) }
      }
  }
}

pub spec fn has_sorted_rows(rows: Graph, size: Int) -> Bool {
  every node in 0..rows.node_count {
    is_rising(rows.successors(node)) and every target in rows.successors(node) { target < size }
  }
}

// How many of the first `count` rows have the target.
spec fn height(rows: Graph, target: Int, count: Int) -> Int {
  claim 0 <= result <= max(count, 0)

  if count <= 0 {
    0
  } else {
    height(rows, target, count - 1) + Int(joins(rows, count - 1, target))
  }
}

proof fn height_grows(rows: Graph, target: Int, fewer: Int, more: Int) {
  about height(rows, target, fewer), height(rows, target, more)
  claim if fewer <= more { height(rows, target, fewer) <= height(rows, target, more) }
}
