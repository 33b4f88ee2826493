# Notes

## Rules that must always hold
1. Every node gets an interval, and two of them overlap exactly when I linked their nodes. They keep
   every order that I gave. All of that goes for bars fitted to a width too.
2. A loop that I'm shown has four or more different nodes, each linked to the next, and no shortcut.
3. Three nodes that I'm shown come with a path between each pair that avoids the third and its
   neighbors.
4. I'm shown a conflict only when no arrangement of my pairs keeps the orders in it, and none of
   them is spare.
5. I get an answer for every graph, however long, dense or scattered it is. It's never a refusal
   when some arrangement on a line would fit my pairs and keep my orders.
6. Any bad count gets an error that I can catch. So does a pair, an order or a question that names a
   node that I don't have, which is never dropped or guessed at.
7. I'm told "before" or "after" exactly when every arrangement that fits my pairs and orders agrees.
   The verdicts are the same whether I ask about each node or about all at once.
8. My fitted chart begins at the first column and ends at the last. No bar goes outside them, and
   each is at least one column wide.
9. A width is too narrow for my list only when sharing it would lose a bar or change which bars
   overlap.

## Other rules
- Intervals that only touch overlap, as 0 to 1 and 1 to 2 do.
- Too many orders are reported before a bad count or too many pairs.
- A fault in my input is reported even if the pairs can't fit.
- The same lists of nodes, pairs and orders always give the same answer. Shuffling them may give
  another one, of the same kind.
