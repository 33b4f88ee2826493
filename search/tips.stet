// Shows that if some nodes don't fit on a line, but do without any one of three tips, then each two
// of those have a path around the third. Only proofs use this. If there were no such path, layouts
// that each lack one tip could be joined into a layout of everything.

import graph { Graph }
import ./ends { reach }
import ./spans { Layout, Span, fits, is_link, lays_out, meet, shows_fit }

// A tip is a node whose neighbors in the set are all linked.
pub spec fn is_tip(graph: Graph, set: [Bool], tip: Int) -> Bool {
  set.size == graph.node_count and 0 <= tip < set.size and set[tip] and every a in 0..set.size {
    every b in 0..set.size {
      if a != b and is_near(graph, set, tip, a) and is_near(graph, set, tip, b) {
        is_link(graph, a, b)
      }
    }
  }
}

pub spec fn without(set: [Bool], node: Int) -> [Bool] {
  claim result.size == set.size
    and every other, flag in result { flag == (set[other] and other != node) }

  range_list(0, set.size).map(other => set[other] and other != node)
}

spec fn is_near(graph: Graph, set: [Bool], tip: Int, node: Int) -> Bool {
  0 <= node < set.size and set[node] and node != tip and is_link(graph, tip, node)
}

pub spec fn is_far(graph: Graph, set: [Bool], tip: Int, node: Int) -> Bool {
  0 <= node < set.size and set[node] and node != tip and not is_link(graph, tip, node)
}

// Away from the tip and its neighbors, no link leads from one side to the other.
pub spec fn divides(graph: Graph, set: [Bool], tip: Int, sides: [Bool]) -> Bool {
  sides.size == set.size and every a in 0..set.size {
    every b in 0..set.size {
      if is_far(graph, set, tip, a) and is_far(graph, set, tip, b) and is_link(graph, a, b) {
        sides[a] == sides[b]
      }
    }
  }
}

// Linked tips have the same neighbors, so they can share a span.
pub proof fn twins_fit(graph: Graph, set: [Bool], a: Int, b: Int) {
  require is_tip(graph, set, a), is_tip(graph, set, b), a != b, fits(graph, without(set, a))
  claim if is_link(graph, a, b) { fits(graph, set) }

  if not is_link(graph, a, b) { return }

  prove every layout: Layout {
    if lays_out(graph, without(set, a), layout.spans) { fits(graph, set) }
  } by {
    shows_fit(graph, set, layout.spans.with_item_at(a, layout.spans[b]))
  }
}

// In a layout that lacks the tip, a block of far nodes may be in its way. That block is all on one
// side, so it's also in a layout that lacks `a` or one that lacks `b`, where it has room for the
// tip.
pub proof fn divided_set_fits(graph: Graph, set: [Bool], tip: Int, a: Int, b: Int, sides: [Bool]) {
  require is_tip(graph, set, tip), is_far(graph, set, tip, a), is_far(graph, set, tip, b)
  require divides(graph, set, tip, sides), sides[a] != sides[b]
  require fits(graph, without(set, tip)), fits(graph, without(set, a)), fits(graph, without(set, b))
  claim fits(graph, set)

  unfold fits(graph, without(set, tip))
  prove every outer: Layout {
    if lays_out(graph, without(set, tip), outer.spans) { fits(graph, set) }
  } by {
    block = block_in_way(graph, set, tip, outer.spans)
    block_has_one_side(graph, set, tip, outer.spans, block, sides, block.last)
    spare = if is_inside(graph, set, tip, outer.spans, block, a) { b } else { a }
    prove not is_inside(graph, set, tip, outer.spans, block, spare)
    unfold fits(graph, without(set, spare))
    prove every inner: Layout {
      if lays_out(graph, without(set, spare), inner.spans) { fits(graph, set) }
    } by {
      turn_inner(graph, set, tip, outer.spans, block, spare, inner.spans)
    }
  }
}

// A stretch that each of the tip's neighbors reaches. Far nodes cover it without a break, and none
// of them sticks out of it.
spec fn is_block(graph: Graph, set: [Bool], tip: Int, spans: [Span], block: Span) -> Bool {
  is_fenced(graph, set, tip, spans, block)
    and every point in block.first..block.last { is_bridged(graph, set, tip, spans, point) }
}

spec fn is_fenced(graph: Graph, set: [Bool], tip: Int, spans: [Span], block: Span) -> Bool {
  block.first <= block.last and every node, span in spans {
    (if is_near(graph, set, tip, node) { meet(span, block) })
      and if is_far(graph, set, tip, node) and meet(span, block) {
        block.first <= span.first and span.last <= block.last
      }
  }
}

spec fn is_bridged(graph: Graph, set: [Bool], tip: Int, spans: [Span], point: Int) -> Bool {
  any node in 0..spans.size {
    is_far(graph, set, tip, node) and spans[node].first <= point < spans[node].last
  }
}

spec fn is_inside(
  graph: Graph,
  set: [Bool],
  tip: Int,
  spans: [Span],
  block: Span,
  node: Int,
) -> Bool {
  0 <= node < spans.size and is_far(graph, set, tip, node) and meet(spans[node], block)
}

// Begins at a point that all the tip's neighbors share, and widens that until there's a break.
spec fn block_in_way(graph: Graph, set: [Bool], tip: Int, spans: [Span]) -> Span {
  require is_tip(graph, set, tip), lays_out(graph, without(set, tip), spans)
  claim is_block(graph, set, tip, spans, result)

  var point = -extent(spans)
  for node, span in spans {
    invariant every other in 0..node {
      if is_near(graph, set, tip, other) { spans[other].first <= point }
    }

    invariant every other, each in spans {
      if is_near(graph, set, tip, other) { point <= each.last }
    }

    if is_near(graph, set, tip, node) { point = max(point, span.first) }
  }

  widened(graph, set, tip, spans, Span { first: point, last: point })
}

spec fn widened(graph: Graph, set: [Bool], tip: Int, spans: [Span], block: Span) -> Span {
  require block.first <= block.last,
    every point in block.first..block.last { is_bridged(graph, set, tip, spans, point) }
  require every node, span in spans {
    if is_near(graph, set, tip, node) { meet(span, block) }
  }

  decreases max(extent(spans) - block.last, 0) + max(extent(spans) + block.first, 0)
  claim is_block(graph, set, tip, spans, result)

  if is_bridged(graph, set, tip, spans, block.last) {
    return widened(graph, set, tip, spans, Span { ..block, last: block.last + 1 })
  }

  if is_bridged(graph, set, tip, spans, block.first - 1) {
    return widened(graph, set, tip, spans, Span { ..block, first: block.first - 1 })
  }

  block
}

// No end of a span is further from 0 than this.
pub spec fn extent(spans: [Span]) -> Int {
  claim result >= 0 and every span in spans {
    -result <= span.first <= result and -result <= span.last <= result
  }

  reach(spans.map(span => span.first)) + reach(spans.map(span => span.last))
}

proof fn block_has_one_side(
  graph: Graph,
  set: [Bool],
  tip: Int,
  spans: [Span],
  block: Span,
  sides: [Bool],
  point: Int,
) {
  require block.first <= point <= block.last
  require lays_out(graph, without(set, tip), spans),
    is_block(graph, set, tip, spans, block),
    sides.size == set.size
  require every a in 0..set.size {
    every b in 0..set.size {
      if is_inside(graph, set, tip, spans, block, a)
          and is_inside(graph, set, tip, spans, block, b)
          and is_link(graph, a, b) {
        sides[a] == sides[b]
      }
    }
  }

  decreases point - block.first
  claim agree_up_to(graph, set, tip, spans, block, sides, point)

  if point == block.first { return }
  before = point - 1
  block_has_one_side(graph, set, tip, spans, block, sides, before)
}

// The block's nodes that begin by this point are all on the same side.
spec fn agree_up_to(
  graph: Graph,
  set: [Bool],
  tip: Int,
  spans: [Span],
  block: Span,
  sides: [Bool],
  point: Int,
) -> Bool {
  sides.size == spans.size and every a in 0..spans.size {
    every b in 0..spans.size {
      if is_inside(graph, set, tip, spans, block, a)
          and is_inside(graph, set, tip, spans, block, b)
          and spans[a].first <= point
          and spans[b].first <= point {
        sides[a] == sides[b]
      }
    }
  }
}

spec fn mirror(span: Span) -> Span { Span { first: -span.last, last: -span.first } }

// The block is all on one side of the tip in the inner layout, which can be turned to put it after.
proof fn turn_inner(
  graph: Graph,
  set: [Bool],
  tip: Int,
  outer: [Span],
  block: Span,
  spare: Int,
  inner: [Span],
) {
  require is_tip(graph, set, tip),
    lays_out(graph, without(set, tip), outer),
    is_block(graph, set, tip, outer, block)
  require is_far(graph, set, tip, spare),
    not is_inside(graph, set, tip, outer, block, spare),
    lays_out(graph, without(set, spare), inner)
  claim fits(graph, set)

  prove every node in 0..set.size {
    if is_inside(graph, set, tip, outer, block, node) { not meet(inner[node], inner[tip]) }
  }

  is_after = inner.map(span => span.first > inner[tip].last)
  block_has_one_side(graph, set, tip, outer, block, is_after, block.last)
  if every node, flag in is_after { flag or not is_inside(graph, set, tip, outer, block, node) } {
    turn_outer(graph, set, tip, outer, block, inner)
  } else {
    turn_outer(graph, set, tip, outer, block, inner.map(span => mirror(span)))
  }
}

// The inner layout has the tip's neighbors, and the block's nodes after the tip.
spec fn can_join(
  graph: Graph,
  set: [Bool],
  tip: Int,
  outer: [Span],
  block: Span,
  inner: [Span],
) -> Bool {
  is_tip(graph, set, tip)
    and lays_out(graph, without(set, tip), outer)
    and is_fenced(graph, set, tip, outer, block)
    and inner.size == set.size
    and (every node, span in inner {
      if is_inside(graph, set, tip, outer, block, node) {
        inner[tip].last < span.first and span.first <= span.last
      }
    })
    and every a in 0..set.size {
      every b in 0..set.size {
        if a != b and is_inside(graph, set, tip, outer, block, b) {
          (if is_near(graph, set, tip, a) {
            is_link(graph, a, b) == (inner[b].first <= inner[a].last)
          })
            and if is_inside(graph, set, tip, outer, block, a) {
              is_link(graph, a, b) == meet(inner[a], inner[b])
            }
        }
      }
    }
}

// Whether each of the tip's neighbors that reaches past the block is linked to all of its nodes.
spec fn is_spanned(graph: Graph, set: [Bool], tip: Int, outer: [Span], block: Span) -> Bool {
  every a in 0..outer.size {
    every b in 0..outer.size {
      if is_near(graph, set, tip, a)
          and outer[a].last > block.last
          and is_inside(graph, set, tip, outer, block, b) {
        is_link(graph, a, b)
      }
    }
  }
}

// That's true in one direction or the other. If it weren't, two neighbors would each be linked to a
// node that the other lacks, and in the inner layout one of them reaches at least as far as the
// other.
proof fn turn_outer(
  graph: Graph,
  set: [Bool],
  tip: Int,
  outer: [Span],
  block: Span,
  inner: [Span],
) {
  require can_join(graph, set, tip, outer, block, inner)
  claim fits(graph, set)

  if is_spanned(graph, set, tip, outer, block) {
    join(graph, set, tip, outer, block, inner)
    return
  }

  prove every a in 0..set.size {
    every b in 0..set.size {
      every c in 0..set.size {
        every d in 0..set.size {
          if is_near(graph, set, tip, a)
              and outer[a].last > block.last
              and is_inside(graph, set, tip, outer, block, b)
              and is_near(graph, set, tip, c)
              and outer[c].first < block.first
              and is_inside(graph, set, tip, outer, block, d) {
            is_link(graph, a, b) or is_link(graph, c, d)
          }
        }
      }
    }
  }

  turned = outer.map(span => mirror(span))
  prove every node in 0..set.size {
    is_inside(graph, set, tip, turned, mirror(block), node)
      == is_inside(graph, set, tip, outer, block, node)
  }

  join(graph, set, tip, turned, mirror(block), inner)
}

// The tip goes where the block began, and the block follows it as it does in the inner layout.
proof fn join(graph: Graph, set: [Bool], tip: Int, outer: [Span], block: Span, inner: [Span]) {
  require can_join(graph, set, tip, outer, block, inner), is_spanned(graph, set, tip, outer, block)
  claim fits(graph, set)

  spans =
    range_list(0, set.size).map(node => joined_span(graph, set, tip, outer, block, inner, node))
  prove every a in 0..set.size {
    every b in 0..set.size {
      if set[a] and set[b] and a != b { meet(spans[a], spans[b]) == is_link(graph, a, b) }
    }
  }

  shows_fit(graph, set, spans)
}

spec fn joined_span(
  graph: Graph,
  set: [Bool],
  tip: Int,
  outer: [Span],
  block: Span,
  inner: [Span],
  node: Int,
) -> Span {
  require 0 <= tip < inner.size, 0 <= node < inner.size, outer.size == inner.size

  inner_shift = block.first - inner[tip].last
  outer_shift = block.first - block.last + 2 * extent(inner)
  Span { first, last } = outer[node]
  if node == tip {
    Span { first: block.first, last: block.first }
  } else if is_near(graph, set, tip, node) {
    Span {
      first: min(first, block.first),
      last: if last > block.last {
        last + outer_shift
      } else {
        max(inner[node].last + inner_shift, block.first)
      },
    }
  } else if meet(outer[node], block) {
    Span { first: inner[node].first + inner_shift, last: inner[node].last + inner_shift }
  } else if first > block.last {
    Span { first: first + outer_shift, last: last + outer_shift }
  } else {
    outer[node]
  }
}
