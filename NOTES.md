# Notes

## Open questions about the spec
- **Do intervals that only touch overlap?** The spec doesn't say. Here both ends belong to an
  interval, so 0 to 1 and 1 to 2 overlap.
- **How small is "a small structure"?** Here each path is as short as it can be for the nodes
  that were chosen, but the graph may hold far smaller evidence elsewhere. A ring of a million nodes
  that's listed before a ring of four is the one that's shown. Looking for the smallest would take
  a search from every node, and time would no longer grow in step with the input. Evidence can't
  always be short: the long ring by itself has only the whole ring to show.
- **Must a program under `must not panic` or `must terminate` be able to call this?** Here it can't.
  Allowing it would mean dropping the panic at a wrong answer, giving the lookups of names a
  fallback that could hide a bug, and rewriting three loops around a count.

## Rules that must always hold
1. Two of my intervals overlap exactly when I linked their nodes, and every node gets one.
2. A loop that I'm shown has four or more different nodes, each linked to the next, and no shortcut.
3. Three nodes that I'm shown come with a path between each pair that avoids the third and its
   neighbors.
4. I'm never refused when some arrangement on a line would fit.
5. I get an answer for every graph, however long, dense or scattered it is.
6. A pair that names a node that I don't have is reported, and never dropped or guessed at.

## Other rules
- A graph that has both kinds of evidence gets the loop.
- If the input has several faults, a repeated name is reported before an unknown node, and both
  before its size. Of several of one kind, it's the first.
- The points of the line are numbered from 0 without gaps, one for each group of mutually linked
  nodes that no other node could join.
- The same nodes and pairs in the same order always give the same answer. Another order may give
  another one, of the same kind.
