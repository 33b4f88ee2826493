# overlaps
Decides whether a graph of overlaps could come from stretches along one line. You give it the pairs
that overlap, such as styles that were in use together. It gives you an integer interval for each
node, or the evidence that no arrangement on a line can fit.

Add it to a Stet program with `stet add PATH/TO/THIS/FOLDER local/overlaps`, and then:

```stet
import local/overlaps

fn main() {
  styles = ["plain", "corded", "glazed"]
  found_together = [("plain", "corded"), ("corded", "glazed")]

  match overlaps.arrange_named(styles, found_together) {
    :intervals(intervals) => {
      for at, interval in intervals {
        Console.print("{styles[at]}: {interval.first} to {interval.last}")
      }
    }
    :bare_loop(nodes) => Console.print("this loop has no shortcut: {nodes}")
    :triple(triple) => Console.print("{triple.a}, {triple.b} and {triple.c} have no order")
  }
}
```
```text
plain: 0 to 0
corded: 0 to 1
glazed: 1 to 1
```
demo/main.stet is a longer program, which draws a timeline and shows both kinds of refusal.

## Calls
| Call | Its nodes |
|-|-|
| `arrange(node_count, pairs)` | The numbers from 0 to `node_count - 1` |
| `arrange_named(nodes, pairs)` | Names, or any other keys |

A pair may be in either order or repeated, and pairing a node with itself changes nothing. Two nodes
that aren't paired are taken **not** to overlap, so a pair that you missed can cause a refusal.

| Answer | What it holds |
|-|-|
| `:intervals(list)` | An `Interval { first, last }` for each node, in the nodes' order. Both ends belong to it. |
| `:bare_loop(nodes)` | Four or more nodes, each linked to the next and the last to the first, with no shortcut. |
| `:triple(triple)` | Three nodes `a`, `b` and `c`, and the paths `a_to_b`, `b_to_c` and `c_to_a`. Each path avoids the third node and its neighbors. |

The intervals are one arrangement that fits, and there are usually others. Overlaps alone can't say
how long anything lasted, or which end of the line came first.

A call fails with `:unknown_node(i)` if pair `i` names a node that doesn't exist, with
`:repeated_node(i)` if name `i` was listed before, or with `:too_large` past 2^30 nodes or pairs.

Time grows about in step with the input. A million nodes with up to ten million pairs took up to
about 2 seconds, and 5 seconds for a triple whose paths needed all million nodes.

## What's proved, checked and tested
**Checked on every call.** Before `arrange` returns, it checks its answer against your pairs, and it
panics if that's wrong. The check is proved to accept exactly these answers (rules.stet):
- Every node has an interval, and two overlap exactly when their nodes are linked.
- A loop has four or more different nodes, and no shortcut.
- A triple has a path between each pair that avoids the third node and its neighbors.

**Proved.**
- Such a loop or triple rules out every arrangement on a line, so `arrange` never returns one for
  pairs that came from real intervals (proved.stet).
- `arrange` fails with an error exactly when a pair names an unknown node or the input is too large.

**Only tested.**
- That the search always ends with an answer that passes the check, and so never panics. It's run on
  every graph of up to seven nodes, on random larger ones, and on graphs of a million nodes.
- Which error is reported, and how `arrange_named` translates names to numbers and back.
