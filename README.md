# overlaps
Decides whether a graph of overlaps could come from stretches along one line. You give it the pairs
that overlap, such as styles that were in use together. It gives you an integer interval for each
node, or the evidence that no arrangement on a line can fit. It can also keep orders that you
know, tell you which orders are certain, and fit the intervals to the width of a page.

Add it to a Stet program with `stet add PATH/TO/THIS/FOLDER local/overlaps`, and then:

```stet
import local/overlaps

fn main() {
  styles = ["plain", "corded", "glazed"]
  found_together = [("plain", "corded"), ("corded", "glazed")]

  match overlaps.arrange_named(styles, found_together) {
    :intervals(intervals) => {
      for at, interval in intervals {
        Console.print("{styles[at]}: {interval.first} to {interval.last}")
      }
    }
    :bare_loop(nodes) => Console.print("this loop has no shortcut: {nodes}")
    :triple(triple) => Console.print("{triple.a}, {triple.b} and {triple.c} have no order")
  }
}
```
```text
plain: 0 to 0
corded: 0 to 1
glazed: 1 to 1
```
demo/main.stet is a longer program, which draws a timeline and shows both kinds of refusal.

## Calls
| Call | Its nodes |
|-|-|
| `arrange(node_count, pairs)` | The numbers from 0 to `node_count - 1` |
| `arrange_named(nodes, pairs)` | Names, or any other keys |

A pair may be in either order or repeated, and pairing a node with itself changes nothing. Two nodes
that aren't paired are taken **not** to overlap, so a pair that you missed can cause a refusal.

| Answer | What it holds |
|-|-|
| `:intervals(list)` | An `Interval { first, last }` for each node, in the nodes' order. Both ends belong to it. |
| `:bare_loop(nodes)` | Four or more nodes, each linked to the next and the last to the first, with no shortcut. |
| `:triple(triple)` | Three nodes `a`, `b` and `c`, and the paths `a_to_b`, `b_to_c` and `c_to_a`. Each path avoids the third node and its neighbors. |

The intervals are one arrangement that fits, and there are usually others. Overlaps alone can't say
how long anything lasted, or which end of the line came first.

A call fails with `:unknown_node(i)` if pair `i` names a node that doesn't exist, with
`:repeated_node(i)` if name `i` was listed before, or with `:too_large` if the number of nodes or
pairs isn't from 0 to 2^30. The count can be any `Int`, and a negative one gets `:too_large` too.

A library of yours that's built for another language can pass on any of this package's errors, as in
`export fn … fails InputError`.

Time grows about in step with the input. A million nodes with up to ten million pairs took about 2
seconds for intervals or a loop, and up to 11 seconds for a triple.

Each node takes about 100 bytes, even if it's in no pair, so memory may run out well before 2^30.
If your numbers have large gaps, as ids do, pass them to `arrange_named`.

## Known orders, and which orders are certain
If you know that a ended before b began, give the order `(a, b)` to
`arrange_with_orders(node_count, pairs, orders)` or
`arrange_named_with_orders(nodes, pairs, orders)`. This is demo/layers.stet:

```stet
import local/overlaps

fn report(layers: [(Str, Str)]) {
  styles = ["plain", "corded", "glazed"]
  found_together = [("plain", "corded"), ("corded", "glazed")]

  match overlaps.arrange_named_with_orders(styles, found_together, layers) {
    :timeline(timeline) => {
      for at, interval in timeline.intervals() {
        Console.print("{styles[at]}: {interval.first} to {interval.last}")
      }

      Console.print("plain, compared with glazed: {timeline.verdict("plain", "glazed")}")
    }
    :conflict(positions) => Console.print("the orders at {positions} can't all hold")
    :bare_loop(_) | :triple(_) => Console.print("the pairs alone can't fit")
  }
}

fn main() {
  report([("glazed", "plain")])
  report([("glazed", "plain"), ("plain", "glazed")])
}
```
```text
plain: 1 to 1
corded: 0 to 1
glazed: 0 to 0
plain, compared with glazed: after
the orders at [0, 1] can't all hold
```

| Answer | What it holds |
|-|-|
| `:timeline(timeline)` | `timeline.intervals()` fit the pairs and keep every order. If the intervals that you'd get without orders already keep them, they're just those. |
| `:conflict(positions)` | The positions in your list, from 0 and ascending, of orders that can't all hold with the pairs. Without any one of them, the rest could. It needn't be the smallest conflict, or the only one. |
| `:bare_loop(nodes)`, `:triple(triple)` | What you'd get without orders, if the pairs alone can't fit. |

An order may be repeated, and then goes by its first position. One between two linked nodes, or a
node and itself, is a conflict by itself.

The intervals are still only one arrangement. `timeline.verdict(a, b)` speaks of all those that fit
the pairs and keep the orders, and you can ask as often as you like. The list of orders may be
empty.

| Verdict | What it means |
|-|-|
| `:overlap` | They're linked, or the same node. |
| `:before` | `a` ends before `b` begins in every one. |
| `:after` | `b` ends before `a` begins in every one. |
| `:open` | Some have it one way, and some the other. |

To compare one node with all, call `timeline.verdicts(a)`. It returns a list with the verdict of
`a` against each node, in the nodes' order, so those that are certainly before `a` have `:after`.
On a large site, that's far quicker than asking about each.

These calls can fail with an `InputError` as the others do, or with an `OrderError`. That's
`:unknown_in_order(i)` if order `i` names a node that doesn't exist, or `:too_many_orders` past 2^30
of them. A repeated name is reported first, then a pair's unknown node, then an order's, then size.
A question about a node that doesn't exist fails with `UnknownNode`.

500,000 nodes, four million pairs and 500,000 orders took under 2 seconds, for a timeline or a
conflict. A question takes time in step with the nodes and orders at most, and asking about every
two of 300 nodes took 0.2 seconds. `verdicts` takes time about in step with them too, and under 0.2
seconds for 500,000 nodes.

## Fitting a chart to a page
`fit_to_width(intervals, width)` takes the list from `:intervals(list)` or `timeline.intervals()`,
and returns a bar for each node, in the same order. A bar is an `Interval` of columns, from 0 to
`width - 1`. Your intervals don't change, so you can fit them again. This is demo/chart.stet:

```stet
import local/overlaps { Interval }

fn draw(styles: [Str], intervals: [Interval], width: Int) {
  bars = overlaps.fit_to_width(intervals, width) catch error {
    Console.print("{error}")
    return
  }

  for at, bar in bars {
    row = " ".repeat(bar.first) + "=".repeat(bar.last - bar.first + 1)
    Console.print("|{row.pad_end(width)}| {styles[at]}")
  }
}

fn main() {
  styles = ["plain", "corded", "glazed"]
  found_together = [("plain", "corded"), ("corded", "glazed")]

  if overlaps.arrange_named(styles, found_together) is :intervals(intervals) {
    for width in [30, 5, 1] { draw(styles, intervals, width) }
  }
}
```
```text
|===============               | plain
|==============================| corded
|               ===============| glazed
|==   | plain
|=====| corded
|  ===| glazed
that width would lose a bar or an overlap, but 2 would work
```

If the line has P points, point p begins at column `p * width / P`, rounded down, and runs until the
next begins. A bar goes from the beginning of its first point to the end of its last.

| `ChartError` | What it means |
|-|-|
| `:bad_width` | The width isn't from 1 to 2^30. That's an error even with no nodes. |
| `:bad_interval(i)` | Interval `i` is the first that runs backward, or has an end outside 0 to 2^30 - 1. Only a list of your own can have one. |
| `:too_narrow(points)` | Sharing the columns would leave a bar with none, or change which bars overlap. It holds the number of points, since that width always works. A narrower one may too. |

The line runs from the lowest point in your list to the highest, so a part of the list fills the
page too. To draw a few nodes at the scale of the whole site, fit them all and then pick their bars.

Every whole number on that line is a point. A site's whole list needs a column for each, since a
narrower page would leave some node with none. But a part of the list, your own years, or bars that
you've already fitted often fit in fewer. Then some points get no column, and it depends on the
width which they are, so a page can be refused though a narrower one works.

Time grows about in step with the nodes, however wide the page or long the line. 500,000 nodes took
under 10 milliseconds with a column for each point, and about 40 with fewer.

## Saving intervals and bars
`json.encode(intervals)` writes each interval or bar as an object, as in `[{"first":0,"last":1}]`,
and `json.decode<List<Interval>>(text)` reads them back. Reading takes any whole numbers as the
ends, and leaves it to `fit_to_width` to refuse a bad interval. A timeline can't be saved, so
arrange again to get verdicts.

If your program already saves a record that holds intervals, its first release after an upgrade may
ask you to run `stet accept`. What it writes doesn't change.

## If your program has claims
Your own claims can rely on those of all five calls, with names of your own type too. Any claim,
even one about something else, makes your first release prove the search again. That takes about
half a minute, or over a minute with orders, and writes proofs/found/ for you to commit.

A release refuses the four `arrange` calls under `must not panic` or `must terminate`, since those
lines don't go by this package's claims. Write `claim never panics` and `claim terminates` on the
function that makes the call instead. `must only panic explicitly` works.

## What's proved, checked and tested
**Proved,** of `arrange` and `arrange_named`. The claims are in overlaps.stet, and rules.stet and
named_rules.stet define their terms. For `arrange_named` they speak of your own names and pairs.
- Every graph gets an answer. A call always ends and never panics, and it fails only for a repeated
  name, an unknown node, a negative count or too large an input.
- A count outside 0 to 2^30 gets an error, whatever `Int` it is, and with orders too. That's
  `:too_large`, unless a fault that's reported first applies (proofs/numbers.stet).
- The error names the first repeated name, or if there's none, the first pair with an unknown node.
- Every node has an interval, and two overlap exactly when their nodes are linked. The line's points
  are numbered from 0 without gaps.
- A loop has four or more different nodes, each linked to the next, and no shortcut. You get one
  whenever the graph has one.
- A triple has a path between each pair that avoids the third node and its neighbors.
- No shorter path could take the place of one of a triple's. No shorter loop without a shortcut
  passes through a loop's last node and the two next to it.
- A loop or a triple rules out every arrangement on a line, so pairs that came from real intervals
  are never refused (proved.stet).
- You get the same kind of answer if you renumber or reorder the nodes, or reorder, flip or repeat
  the pairs (proofs/kinds.stet).

**Proved,** of the calls with orders, `verdict` and `verdicts`. order_rules.stet defines the terms,
and for named nodes they speak of each name's position in your list.
- A call always ends and never panics. It fails only for a repeated name, a pair's unknown node, an
  order's unknown node or a size that's out of range, and reports the first of those that applies.
- A timeline's intervals keep every order, and two overlap exactly when their nodes are linked. Its
  points are numbered from 0 without gaps.
- No arrangement of your pairs keeps all of a conflict's orders, and without any one of them, some
  arrangement keeps the rest. Its positions ascend, and each is the first that its order has.
- A loop or a triple is a real one.
- With numbered nodes, you get the same loop or triple as from `arrange`. You get the same intervals
  too, if those already keep every order.
- A verdict is `:before` or `:after` exactly when every arrangement that fits your pairs and orders
  agrees, and `:overlap` exactly when the nodes are linked or the same. A question always ends,
  never panics, and fails just when it names an unknown node.
- Asking about all the nodes at once gives one verdict for each, the same as asking about it alone.
- Pairs and orders that came from real intervals are never refused, and no verdict goes against
  those intervals (proofs/orders.stet).

**Proved,** of `fit_to_width`. chart_rules.stet defines the terms.
- A chart with any bars begins at the first column and ends at the last. No bar goes outside them,
  and each is at least one column wide.
- The columns are shared evenly among the points from your list's lowest to its highest, by the rule
  under "Fitting a chart to a page". Each bar has just the columns of its points.
- Whichever call your intervals came from, two bars overlap exactly when their nodes are linked, and
  the bars keep every order (proofs/charts.stet).
- A call always ends and never panics. It fails exactly when a row of the `ChartError` table
  applies, and gives the first that does. The width that `:too_narrow` asks for works, and intervals
  that this package gave you never get `:bad_interval`.
- A site's whole list, from any of the calls, is refused if it has more points than columns.

**Where the proofs stop.**
- The named calls are proved for names that are `Int`, `Text` or `Str`. Other keys go through the
  same code, but translating them to numbers and back is only tested, with one record type, unless
  a claim of yours relies on it.
- They assume that memory doesn't run out, and take the claims of Stet's own libraries as given.
- They don't say that the evidence is small. You may get a loop of a million nodes from a graph
  that also has one of four, and the same goes for a triple's paths and for a conflict.

**Checked on every call.** `arrange` also checks its answer against your pairs before it returns it,
and would panic at a wrong one. That check is proved to accept just the right answers, and to pass.
With orders, it runs before the intervals are moved to keep them.

`stet add` reports 1 call of `panic`, 9 unproved guards and 7 loops that may not end, since it
doesn't go by the claims. They're that check, the lookups that turn numbers back into names, a sum
in fitting, and loops in search/ and orders/. The proofs that every call gets an answer rule them
all out, for the types of names that they cover. The first `stet add` on a machine can take over a
minute.

**Only tested.**
- That the line has one point for each group of mutually linked nodes that no other node could join.
  That's run on every graph of six nodes, and on random larger ones, where a slow model also judges
  the answer's kind and its paths' lengths.
- That a timeline has one point for each such group too. The widths of its bars, and the width that
  its chart needs, depend on that. It's run on small graphs, where a slow model also judges the
  conflicts and the verdicts.
- That if any order is between linked nodes, or a node and itself, the first such is the conflict.
- That with names and orders, you get the same loop or triple as from `arrange_named`, and the same
  intervals if those already keep every order.
- The wording of the errors.
- The form of the JSON, and that it reads back as it was.
- That a program which adds the package can be released, with or without claims of its own.
- That a library of yours can pass each error on to another language. That's run from Python, and
  only checked for the others.
- Speed. The tests run graphs of a million nodes, and lists of half a million orders or bars, and
  print their times. Their only limit is ten seconds for comparing one node with all.
