// The layers of a dig show that one pottery style ended before another began.

import overlaps

fn report(layers: [(Str, Str)]) {
  styles = ["plain", "corded", "glazed"]
  found_together = [("plain", "corded"), ("corded", "glazed")]

  match overlaps.arrange_named_with_orders(styles, found_together, layers) {
    :timeline(timeline) => {
      for at, interval in timeline.intervals() {
        Console.print("{styles[at]}: {interval.first} to {interval.last}")
      }

      Console.print("plain, compared with glazed: {timeline.verdict("plain", "glazed")}")
    }
    :conflict(positions) => Console.print("the orders at {positions} can't all hold")
    :bare_loop(_) | :triple(_) => Console.print("the pairs alone can't fit")
  }
}

fn main() {
  report([("glazed", "plain")])
  report([("glazed", "plain"), ("plain", "glazed")])
}
