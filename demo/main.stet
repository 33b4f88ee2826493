// An archaeologist's graves, each of which shows that two pottery styles were in use together.

import overlaps

fn report(title: Str, styles: [Str], found_together: [(Str, Str)]) {
  Console.print(title)
  match overlaps.arrange_named(styles, found_together) {
    :intervals(intervals) => {
      for at, interval in intervals {
        bar = "   ".repeat(interval.first) + "===".repeat(interval.last - interval.first + 1)
        Console.print("  {styles[at].pad_end(8)} {bar}")
      }
    }
    :bare_loop(nodes) => {
      Console.print("  No timeline fits. This loop has no shortcut: {route(nodes)} - {nodes[0]}")
    }
    :triple(triple) => {
      Console.print("  No timeline fits. None of these three can come between the other two:")
      Console.print("  {triple.a} is bypassed by {route(triple.b_to_c)}")
      Console.print("  {triple.b} is bypassed by {route(triple.c_to_a)}")
      Console.print("  {triple.c} is bypassed by {route(triple.a_to_b)}")
    }
  }
}

fn route(styles: [Str]) -> Text { styles.map(style => "{style}").join(" - ") }

fn main() {
  styles = ["plain", "corded", "combed", "painted", "glazed", "stamped"]
  graves: List<(Str, Str)> = [
    ("plain", "corded"),
    ("corded", "combed"),
    ("corded", "painted"),
    ("combed", "painted"),
    ("painted", "glazed"),
  ]

  report("If stamped ware was found with glazed:", styles, graves + [("stamped", "glazed")])
  report("If it was found with combed:", styles, graves + [("stamped", "combed")])

  both = [("stamped", "plain"), ("stamped", "painted")]
  report("If it was found with plain, and with painted:", styles, graves + both)
}
