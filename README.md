# overlaps
An archaeologist knows which pottery styles were in use together, and a lab knows which fragments
overlap, but neither has positions. This Stet package takes such pairs, and decides whether they
could come from stretches along one line. It gives you an integer interval for each *node*, such as
a style, or else the evidence that no arrangement on a line can fit. It can also keep orders that
you know, tell you which orders are certain, and fit the intervals to the width of a page.

## Getting started
Make a program, and add this package to it:

```sh
stet new pottery tool empty
cd pottery
stet add PATH/TO/THIS/FOLDER local/overlaps
```
Put this in src/main.stet, and `stet run src/main.stet` prints the three lines below it.

```stet
import local/overlaps

fn main() {
  styles = ["plain", "corded", "glazed"]
  found_together = [("plain", "corded"), ("corded", "glazed")]

  match overlaps.arrange_named(styles, found_together) {
    :intervals(intervals) => {
      for at, interval in intervals {
        Console.print("{styles[at]}: {interval.first} to {interval.last}")
      }
    }
    :bare_loop(nodes) => Console.print("this loop has no shortcut: {nodes}")
    :triple(triple) => Console.print("{triple.a}, {triple.b} and {triple.c} have no order")
  }
}
```
```text
plain: 0 to 0
corded: 0 to 1
glazed: 1 to 1
```
The longer program in demo/main.stet draws a timeline and shows both kinds of refusal.

## Arranging pairs
`arrange_named(nodes, pairs)` takes names, or any other keys, as its nodes. If your nodes are the
numbers from 0 to `node_count - 1`, call `arrange(node_count, pairs)`.

A pair may be in either order or repeated, and pairing a node with itself changes nothing. Two nodes
are *linked* if you paired them. Any other two are taken **not** to overlap, so a pair that you
missed can cause a refusal.

| Answer | What it means |
|-|-|
| `:intervals(list)` | The pairs fit. The list has an `Interval { first, last }` for each node, in the nodes' order. Both ends belong to the interval. |
| `:bare_loop(nodes)` | They can't fit. Each of these four or more nodes is linked to the next, and the last to the first, with no shortcut. |
| `:triple(triple)` | They can't fit. The nodes `a`, `b` and `c` are joined by the paths `a_to_b`, `b_to_c` and `c_to_a`, and each path avoids the third node and its neighbors. |

The intervals are one arrangement that fits, and there are usually others. Overlaps alone can't say
how long anything lasted, or which end of the line came first. The line's *points* are numbered from
0 without gaps, with one for each group of mutually linked nodes that no other node could join.

## Keeping orders, and asking which are certain
If you know that a ended before b began, give the order `(a, b)` to
`arrange_named_with_orders(nodes, pairs, orders)` or
`arrange_with_orders(node_count, pairs, orders)`. This is demo/layers.stet:

```stet
import local/overlaps

fn report(layers: [(Str, Str)]) {
  styles = ["plain", "corded", "glazed"]
  found_together = [("plain", "corded"), ("corded", "glazed")]

  match overlaps.arrange_named_with_orders(styles, found_together, layers) {
    :timeline(timeline) => {
      for at, interval in timeline.intervals() {
        Console.print("{styles[at]}: {interval.first} to {interval.last}")
      }

      Console.print("plain, compared with glazed: {timeline.verdict("plain", "glazed")}")
    }
    :conflict(positions) => Console.print("the orders at {positions} can't all hold")
    :bare_loop(_) | :triple(_) => Console.print("the pairs alone can't fit")
  }
}

fn main() {
  report([("glazed", "plain")])
  report([("glazed", "plain"), ("plain", "glazed")])
}
```
```text
plain: 1 to 1
corded: 0 to 1
glazed: 0 to 0
plain, compared with glazed: after
the orders at [0, 1] can't all hold
```

| Answer | What it means |
|-|-|
| `:timeline(timeline)` | `timeline.intervals()` fit the pairs and keep every order. If the intervals that you'd get without orders already keep them, they're just those. |
| `:conflict(positions)` | The orders at these positions in your list, from 0 and ascending, can't all hold with the pairs. Without any one of them, the rest could. |
| `:bare_loop(nodes)`, `:triple(triple)` | The pairs alone can't fit, and this is what you'd get without orders. |

An order may be repeated, and then goes by its first position. If any order is between two linked
nodes, or a node and itself, the first such order is the whole conflict.

The intervals are still only one arrangement. `timeline.verdict(a, b)` speaks of all those that fit
the pairs and keep the orders, and you can ask as often as you like. The list of orders may be
empty.

| Verdict | What it means |
|-|-|
| `:overlap` | They're linked, or the same node. |
| `:before` | `a` ends before `b` begins in every arrangement. |
| `:after` | `b` ends before `a` begins in every arrangement. |
| `:open` | Some arrangements have it one way, and some the other. |

To compare one node with all, call `timeline.verdicts(a)`. It returns a list with the verdict of
`a` against each node, in the nodes' order, so those that are certainly before `a` have `:after`.
On a large site, that's far quicker than asking about each.

## Fitting a chart to a page
`fit_to_width(intervals, width)` takes the list from `:intervals(list)` or `timeline.intervals()`,
and returns a bar for each node, in the same order. A bar is an `Interval` of columns, from 0 to
`width - 1`. Your intervals don't change, so you can fit them again. This is demo/chart.stet:

```stet
import local/overlaps { Interval }

fn draw(styles: [Str], intervals: [Interval], width: Int) {
  bars = overlaps.fit_to_width(intervals, width) catch error {
    Console.print("{error}")
    return
  }

  for at, bar in bars {
    row = " ".repeat(bar.first) + "=".repeat(bar.last - bar.first + 1)
    Console.print("|{row.pad_end(width)}| {styles[at]}")
  }
}

fn main() {
  styles = ["plain", "corded", "glazed"]
  found_together = [("plain", "corded"), ("corded", "glazed")]

  if overlaps.arrange_named(styles, found_together) is :intervals(intervals) {
    for width in [30, 5, 1] { draw(styles, intervals, width) }
  }
}
```
```text
|===============               | plain
|==============================| corded
|               ===============| glazed
|==   | plain
|=====| corded
|  ===| glazed
that width would lose a bar or an overlap, but 2 would work
```

The line runs from the lowest point in your list to the highest, and every whole number on it is a
point. If it has P points, counted from 0, point p begins at column `p * width / P`, rounded down,
and runs until the next begins. A bar goes from the beginning of its first point to the end of its
last. A part of the list fills the page too, so to draw a few nodes at the scale of the whole site,
fit them all and then pick their bars.

A site's whole list needs a column for each point, since a narrower page would leave some node with
none. But a part of the list, your own years, or bars that you've already fitted often fit in fewer.
Then some points get no column, and it depends on the width which they are, so a page can be refused
though a narrower one works.

## Saving intervals and bars
`json.encode(intervals)` writes each interval or bar as an object, as in `[{"first":0,"last":1}]`,
and `json.decode<List<Interval>>(text)` reads them back. Reading takes any whole numbers as the
ends, and leaves it to `fit_to_width` to refuse a bad interval. A timeline can't be saved, so
arrange again to get verdicts.

## Errors
A loop, a triple or a conflict is an answer. A call only fails for one of the faults in this table.

| Error | Its type | What it means |
|-|-|-|
| `:repeated_node(i)` | `InputError` | Name `i` was listed before. |
| `:unknown_node(i)` | `InputError` | Pair `i` names a node that doesn't exist. |
| `:unknown_in_order(i)` | `OrderError` | Order `i` names a node that doesn't exist. |
| `:too_many_orders` | `OrderError` | There are more than 2^30 orders. |
| `:too_large` | `InputError` | The number of nodes or pairs isn't from 0 to 2^30. The count can be any `Int`, and a negative one gets this too. |
| `UnknownNode {}` | `UnknownNode` | A question to a timeline names a node that doesn't exist. |
| `:bad_width` | `ChartError` | The width isn't from 1 to 2^30. That's an error even with no nodes. |
| `:bad_interval(i)` | `ChartError` | Interval `i` runs backward, or has an end outside 0 to 2^30 - 1. Only a list of your own can have one. |
| `:too_narrow(points)` | `ChartError` | Sharing the columns would leave a bar with none, or change which bars overlap. It holds the number of points, since that width always works. A narrower one may too. |

If your input has several faults, you get the one that's highest in the table, with the lowest `i`.
A library of yours that's built for another language can pass any of them on, as in
`export fn … fails InputError`.

## What's proved, and what's only tested
### Proved
The compiler proves the following for every input. Each call's claims are at the top of its code,
rules.stet and the three `_rules.stet` files define their terms, and proved.stet lists what's proved
from them.

Every call gets an answer or an error.
- A call always ends and never panics, whatever count, node or width you give it.
- It fails exactly when a row of the table of errors applies. It gives the first row that does,
  though which comes first of `:too_many_orders` and `:too_large` is neither proved nor tested.

The intervals are right.
- Every node has an interval, and two overlap exactly when their nodes are linked. A timeline's
  intervals also keep every order. The line's points are numbered from 0 without gaps.
- Pairs and orders that came from real intervals never get a loop, a triple or a conflict.
- Without orders, you get the same kind of answer if you renumber or reorder the nodes, or reorder,
  flip or repeat the pairs.
- `arrange_with_orders` gives the same loop or triple as `arrange`. It gives the same intervals too,
  if those already keep every order.

The refusals are right.
- A loop has four or more different nodes, each linked to the next, and no shortcut. A triple has a
  path between each pair that avoids the third node and its neighbors. Either one rules out every
  arrangement on a line.
- `arrange` and `arrange_named` give a loop whenever the graph has one. No shorter loop without a
  shortcut passes through its last node and the two next to that, and no shorter path could take the
  place of one in their triples.
- No arrangement of your pairs keeps all of a conflict's orders, and without any one of them, some
  arrangement keeps the rest. Its positions ascend, and each is the first that its order has.

The verdicts are right.
- A verdict is `:before` or `:after` exactly when every arrangement that fits your pairs and orders
  agrees, and `:overlap` exactly when the nodes are linked or the same. So no verdict goes against
  the real intervals that your pairs and orders came from.
- Asking about all the nodes at once gives one verdict for each, the same as asking about it alone.

The charts are right.
- A chart with any bars begins at the first column and ends at the last. No bar goes outside them,
  and each is at least one column wide.
- Each bar has just the columns of its points, by the rule under "Fitting a chart to a page".
- Whichever call your intervals came from, two bars overlap exactly when their nodes are linked, and
  the bars keep every order. Those intervals never get `:bad_interval`.
- A site's whole list is refused if it has more points than columns. The width that `:too_narrow`
  asks for works.

The proofs assume that memory doesn't run out, and take the claims of Stet's own libraries as given.
Those of the named calls cover names that are `Int`, `Text` or `Str`.

Each of the four `arrange` calls also checks what its search found against your pairs, before it
moves any intervals to keep your orders, and would panic at a wrong answer. That check is proved to
accept just the right answers, and to pass.

### Only tested
- Names of other types are translated to numbers and back correctly. They go through the same code,
  and the tests use one record type. If a claim of yours relies on this, your release proves it.
- The line has one point for each group, with or without orders. The widths of the bars, and the
  width that a chart needs, depend on that. The tests try every graph of six nodes, smaller ones
  with orders, and random larger ones, and slow models also judge their answers and verdicts.
- The first order between linked nodes, or a node and itself, is the conflict.
- `arrange_named_with_orders` gives the same loop or triple as `arrange_named`, and the same
  intervals if those already keep every order.
- The errors have the right words.
- The JSON has the form that's shown above, and reads back as it was.
- A program that adds the package can be released, with or without claims of its own.
- A library can pass each type of error on to another language. That's run from Python, and only
  checked by the compiler for the others.
- Large inputs are answered quickly. The tests run graphs of a million nodes, and lists of half a
  million orders or bars, and print their times. Their only limit is ten seconds for comparing one
  node with all.

To check all of this yourself, run `stet prove --thorough` and `stet test --thorough --scripts` in
this folder, and then the two scripts in slow/.

## Limits
The table of errors gives the largest counts and widths that the calls accept.

**Memory may run out well before 2^30 nodes,** and that stops your program with no error to catch.
Every node takes memory, even if it's in no pair. Ten million nodes with no pairs took 90 bytes each
without orders, and 144 with one order. With one order and Ints as names they took 190, counting the
list of names. If your numbers have large gaps, as ids do, pass them to a named call.

**The evidence needn't be the smallest, or the only one.** You may get a loop of a million nodes
from a graph that also has one of four, and the same goes for a triple's paths and for a conflict.

**Time grows about in step with the input.**

| Job | How long it takes |
|-|-|
| Arranging | A million nodes with up to ten million pairs took about 2 seconds for intervals or a loop, and up to 11 seconds for a triple. |
| Keeping orders | 500,000 nodes, four million pairs and 500,000 orders took under 2 seconds, for a timeline or a conflict. |
| `verdict` | A question takes time in step with the nodes and orders at most. Asking about every two of 300 nodes took 0.2 seconds. |
| `verdicts` | It takes time about in step with the nodes and orders, and took under 0.2 seconds for 500,000 nodes. |
| Fitting | The time goes by the nodes, however wide the page or long the line. 500,000 nodes took under 10 milliseconds with a column for each point, and about 40 with fewer. |

## Adding, releasing and upgrading
The first `stet add` on a machine can take over a minute. It reports 1 call of `panic`, 4 unproved
guards and 7 loops that may not end, since it doesn't go by the claims. They're the check of the
search's answer, the lookups that turn numbers back into names, and loops in search/ and orders/.
The proofs rule them all out, for the types of names that they cover.

Your own claims can rely on those of all the calls, with names of your own type too. Any claim, even
one about something else, makes your first release prove the search again. That takes about half a
minute, or over a minute with orders, and writes proofs/found/ for you to commit.

A release refuses the four `arrange` calls under `must not panic` or `must terminate`, since those
lines don't go by this package's claims. Write `claim never panics` and `claim terminates` on the
function that makes the call instead. `must only panic explicitly` works.

If you upgrade from a version whose intervals weren't JSON, and your program already saves a record
that holds them, its next release may ask you to run `stet accept`. What it writes doesn't change.
