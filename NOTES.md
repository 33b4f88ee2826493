# Notes

## Open questions about the spec
None.

## Rules that must always hold
1. Two of my intervals overlap exactly when I linked their nodes, and every node gets one. That goes
   for intervals fitted to a width too.
2. A loop that I'm shown has four or more different nodes, each linked to the next, and no shortcut.
3. Three nodes that I'm shown come with a path between each pair that avoids the third and its
   neighbors.
4. I'm never refused when some arrangement on a line would fit my pairs and keep my orders.
5. I get an answer for every graph, however long, dense or scattered it is.
6. A pair, an order or a question that names a node that I don't have is reported, and never dropped
   or guessed at.
7. My intervals keep every order that I gave, fitted to a width or not.
8. I'm shown a conflict only when no arrangement of my pairs keeps the orders in it, and none of
   them is spare.
9. I'm told "before" or "after" exactly when every arrangement that fits my pairs and orders agrees.
10. My fitted chart begins at the first column and ends at the last, and no bar goes outside them.
11. Every node's bar is at least one column wide.
12. A width is too narrow for my list only when sharing it would lose a bar or change which bars
    overlap.
13. Whatever count I give, a bad one gets an error that I can catch.
14. Asking about all the nodes at once gives the same verdicts as asking about each.

## Other rules
- Intervals that only touch overlap, as 0 to 1 and 1 to 2 do.
- Evidence needn't be the smallest in the graph.
- A program under `must not panic` or `must terminate` may be refused when it calls this.
- A graph that has both kinds of evidence gets the loop.
- Pairs that can't fit get the same loop or triple whatever the orders say.
- If the intervals that the pairs get alone keep every order, those are the ones returned.
- A conflict needn't be the smallest. But if any order is between two linked nodes, or a node and
  itself, the first such order is the conflict. A repeated order goes by its first position.
- If the input has several faults, a repeated name is reported first, then a pair's unknown node,
  then an order's, then too many orders, then a bad count or too many pairs. Of several of one kind,
  it's the first. A fault is reported even if the pairs can't fit.
- The points of the line are numbered from 0 without gaps, one for each group of mutually linked
  nodes that no other node could join.
- The same lists of nodes, pairs and orders always give the same answer. Shuffling them may give
  another one, of the same kind.
- If I fit a list that I made or cut down myself, its line runs from its lowest point to its
  highest. An interval that runs backward, or has an end outside 0 to 2^30 - 1, is an error.
- In fitting, a width outside 1 to 2^30 is reported first, then the first such interval, then a
  width that's too narrow.
