// Fits half a million intervals to wide and narrow pages through the built package, checks the
// bars, and prints how long each step took.

import overlaps { Interval }
import ./support/rows { backward_orders }
import ./support/timing { report }

data WrongChart { width: Int }

const size = 500_000

fn main() {
  orders = backward_orders(size)
  var start = Clock.monotonic()
  :timeline(timeline) = overlaps.arrange_with_orders(size, [], orders) else panic("refused")
  report("arranging {size} nodes", start)

  for (width, share) in [(1_000_000_000, 2_000), (size, 1)] {
    start = Clock.monotonic()
    chart = overlaps.fit_to_width(timeline.intervals(), width)
    report("fitting them to {width} columns", start)

    firsts = List.filled_by(size, node => share * (size - 1 - node))
    expected = firsts.map(first => Interval { first, last: first + share - 1 })
    if chart != expected { fail WrongChart { width } }
  }

  fit_long_line()
}

// The line has a billion points. Each interval shares 1,000 of them with the next.
fn fit_long_line() {
  own = List.filled_by(size, at => Interval { first: 2_000 * at, last: 2_000 * at + 2_999 })
  for (width, share) in [(2 * size + 1, 1), (500 * (2 * size + 1), 500)] {
    start = Clock.monotonic()
    chart = overlaps.fit_to_width(own, width)
    report("fitting a long line to {width} columns", start)

    expected =
      List.filled_by(size, at => Interval { first: 2 * at * share, last: (2 * at + 3) * share - 1 })
    if chart != expected { fail WrongChart { width } }
  }

  // Each bar would have a column, but the overlap from 6,000 to 6,999 wouldn't.
  _ = overlaps.fit_to_width(own, 700_000) catch :too_narrow(1_000_001_000) { return }
  fail WrongChart { width: 700_000 }
}
