// Draws a site's pottery styles as bars, on pages of several widths.

import overlaps { Interval }

fn draw(styles: [Str], intervals: [Interval], width: Int) {
  bars = overlaps.fit_to_width(intervals, width) catch error {
    Console.print("{error}")
    return
  }

  for at, bar in bars {
    row = " ".repeat(bar.first) + "=".repeat(bar.last - bar.first + 1)
    Console.print("|{row.pad_end(width)}| {styles[at]}")
  }
}

fn main() {
  styles = ["plain", "corded", "glazed"]
  found_together = [("plain", "corded"), ("corded", "glazed")]

  if overlaps.arrange_named(styles, found_together) is :intervals(intervals) {
    for width in [30, 5, 1] { draw(styles, intervals, width) }
  }
}
