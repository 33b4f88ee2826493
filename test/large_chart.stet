// Fits half a million intervals to wide and narrow pages through the built package, checks the
// bars, and prints how long each step took.

import overlaps { Interval }

data WrongChart { width: Int }

const size = 500_000

fn report(title: Str, start: MonotonicTime) {
  Console.print("{title}: {(Clock.monotonic() - start).ms()} ms")
}

fn main() {
  orders = List.filled_by(size - 1, node => (node + 1, node))
  var start = Clock.monotonic()
  :timeline(timeline) = overlaps.arrange_with_orders(size, [], orders) else panic("refused")
  report("arranging {size} nodes", start)

  for (width, share) in [(1_000_000_000, 2_000), (size, 1)] {
    start = Clock.monotonic()
    chart = overlaps.fit_to_width(timeline.intervals(), width)
    report("fitting them to {width} columns", start)

    firsts = List.filled_by(size, node => share * (size - 1 - node))
    expected = firsts.map(first => Interval { first, last: first + share - 1 })
    if chart != expected { fail WrongChart { width } }
  }
}
