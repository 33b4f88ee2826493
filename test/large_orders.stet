// Runs large inputs with known orders through the built package, checks the answers, and prints how
// long each took.

import overlaps { Interval, OrderedAnswer, Timeline, Verdict }
import random
import ./support/rows { backward_orders, row_orders, with_names }
import ./support/timing { report }

type Pairs = List<(Int, Int)>
data Wrong { what: Text }

const size = 500_000

// This is for arranging a site and comparing one node with all the others.
const time_limit = 10s

fn check(what: Str, is_right: Bool) {
  if not is_right { fail Wrong { what } }
}

fn run(title: Str, count: Size, pairs: [(Int, Int)], orders: [(Int, Int)]) -> OrderedAnswer {
  start = Clock.monotonic()
  answer = overlaps.arrange_with_orders(count, pairs, orders)
  report("{title}, {count} nodes, {pairs.size} pairs, {orders.size} orders", start)
  answer
}

// The pairs that overlap, sorted, each with its lower node first.
fn overlaps_of(intervals: [Interval]) -> Pairs {
  row = intervals.sorted_indexes((a, b) => a.first < b.first)
  var pairs = Pairs()
  for at, a in row {
    for b in row[at + 1..] {
      if intervals[b].first > intervals[a].last { break }
      pairs.push((min(a, b), max(a, b)))
    }
  }

  pairs.sorted()
}

fn run_backward_row() {
  orders = backward_orders(size)
  :timeline(timeline) = run("row", size, [], orders) else fail Wrong { what: "the row's kind" }
  expected =
    List.filled_by(size, node => Interval { first: size - 1 - node, last: size - 1 - node })
  check("the row", timeline.intervals() == expected and timeline.verdict(0, size - 1) is :after)

  closed = run("circle", size, [], orders + [(0, size - 1)])
  check("the circle", closed is :conflict(all) and all == List.filled_by(size, at => at))

  (names, named_orders) = with_names(size, orders)
  start = Clock.monotonic()
  answer = overlaps.arrange_named_with_orders(names, [], named_orders)
  report("the row by name", start)
  check("the named row", answer is :timeline(named) and named.intervals() == expected)
}

fn check_time(title: Str, start: MonotonicTime) {
  report(title, start)
  check("the time of {title}", Clock.monotonic() - start < time_limit)
}

fn compare_with_row(title: Str, row: [Int], at: Int) {
  orders = row_orders(row)
  var expected = List<Verdict>.filled(size, :overlap)
  for node in row[..at] { expected[node] = :before }
  for node in row[at + 1..] { expected[node] = :after }

  start = Clock.monotonic()
  answer = overlaps.arrange_with_orders(size, [], orders)
  :timeline(timeline) = answer else fail Wrong { what: title }
  check(title, timeline.verdicts(row[at]) == expected)
  check_time("arranging {title}, and comparing item {at} with all", start)

  (names, named_orders) = with_names(size, orders)
  named_start = Clock.monotonic()
  named_answer = overlaps.arrange_named_with_orders(names, [], named_orders)
  :timeline(named) = named_answer else fail Wrong { what: title }
  check("{title} by name", named.verdicts(names[row[at]]) == expected)
  check_time("the same by name", named_start)
}

fn compare_with_rows() {
  var rng = random.new(3), row = List.filled_by(size, node => node)
  compare_with_row("a row", row, size / 2)
  compare_with_row("a row", row, 0)
  compare_with_row("a reversed row", row.reversed(), 0)
  rng.shuffle(edit row)
  compare_with_row("a shuffled row", row, size / 2)
}

// Whatever the site's shape, this has to be quick. Some of the verdicts are then asked for singly.
fn compare_with_all(title: Str, timeline: Timeline, node: Int) {
  count = timeline.intervals().size
  start = Clock.monotonic()
  verdicts = timeline.verdicts(node)
  check_time("comparing a node of {title} with all", start)

  check("the number of verdicts of {title}", verdicts.size == count)
  for other in 0..count by count / 100 {
    check("a verdict of {title}", verdicts[other] == timeline.verdict(node, other))
  }
}

// Numbers the intervals at random, and gives true orders between those that are listed within
// `reach` of each other. Then it adds a false one.
fn run_site(title: Str, listed: [Interval], reach: Size) {
  var rng = random.new(1), nodes = List.filled_by(listed.size, node => node)
  rng.shuffle(edit nodes)
  var real = copy listed, orders = Pairs()
  for at, node in nodes { real[node] = listed[at] }
  while orders.size < size {
    at = rng.below(nodes.size)
    (a, b) = (nodes[at], nodes[(at + rng.below(reach)) % nodes.size])
    if real[a].last < real[b].first { orders.push((a, b)) }
  }

  pairs = overlaps_of(real)
  :timeline(timeline) = run(title, real.size, pairs, orders) else fail Wrong { what: title }
  found = timeline.intervals()
  check("the overlaps of {title}", overlaps_of(found) == pairs)
  check("the orders of {title}", orders.all(((a, b)) => found[a].last < found[b].first))
  check("the verdicts of {title}", orders[..100].all(((a, b)) => timeline.verdict(b, a) is :after))
  for node in [nodes[0], nodes[nodes.size / 2]] { compare_with_all(title, timeline, node) }

  answer =
    run("{title} with a false order", real.size, pairs, orders + [(orders[0].1, orders[0].0)])
  check("the conflict of {title}", answer is :conflict(positions) and positions.last() == size)
}

// The even nodes have every order among them many times over, and so do the odd ones.
fn ask_about_every_two() {
  var once = Pairs()
  for b in 0..300 {
    for a in b % 2..b by 2 { once.push((a, b)) }
  }

  orders = List.filled_by(size, at => once[at % once.size])
  :timeline(timeline) = run("two rows", 300, [], orders) else fail Wrong { what: "two rows" }
  start = Clock.monotonic()
  for b in 0..300 {
    for a in 0..b {
      both = (timeline.verdict(a, b), timeline.verdict(b, a))
      check(
        "a verdict",
        if a % 2 == b % 2 { both is (:before, :after) } else { both is (:open, :open) },
      )
    }
  }

  report("every two of 300 nodes", start)
}

fn main() {
  run_backward_row()
  compare_with_rows()
  run_site("band", List.filled_by(size, at => Interval { first: at, last: at + 8 }), size)

  // Short intervals make many small pieces, and a few long ones gather those into larger blocks.
  var rng = random.new(2)
  mixed = List.filled_by(size, at => Interval {
    first: 2 * at,
    last: 2 * at + rng.below(if rng.chance(0.002) { 16_000 } else { 5 }),
  })

  run_site("mixed", mixed, 20)

  // Each odd interval covers all before it. Four million pairs can't nest blocks much deeper.
  nested =
    List.filled_by(4_000, at => Interval { first: if at % 2 == 0 { at } else { 0 }, last: at })
  run_site("nested", nested, 4_000)

  // The first node is inside 2,000 blocks, and none of them should cost a pass over the whole site.
  beside = List.filled_by(size - 4_000, at => Interval { first: 4_000 + at, last: 4_000 + at })
  run_site("nested beside points", nested + beside, 4_000)

  // Two long intervals cross, with a third of the points under each and a third under both.
  points = List.filled_by(size - 2, at => Interval { first: at, last: at })
  crossing = [Interval { first: 0, last: 2 * size / 3 }, Interval { first: size / 3, last: size }]
  run_site("crossing", points + crossing, size)

  ask_about_every_two()
}
