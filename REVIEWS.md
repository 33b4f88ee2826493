# Reviews

## 2027-01-08, at f7cedaa
**No bug found.**

### What I tried
The trials used a separate program that added the package.
- 30,000 graphs of up to 13 nodes, built from known intervals and sometimes spoiled, with true,
  false and repeated orders. Each ran by number and by odd names (empty, blank, a NUL, two spellings
  of é). Every answer and verdict agreed with a model that lists all the arrangements.
- Each of their timelines at ten widths: one too few, just enough, one more, around 2^30, and the
  ends of Int. Also 30,000 lists of a caller's own, with ends at and past the limits. Every bar and
  error was as README.md says. The package's chart tests also pass as JavaScript and as Wasm.
- Ten shapes of site, such as stars, deep nests and many ties, each listed forward, backward and
  shuffled. With up to 800,000 nodes, ten million pairs and 500,000 orders, the slowest took 2.1
  seconds to arrange and under 10 ms to fit. The bars kept every pair and order.
- 500,000 names that might hash alike, such as multiples of 2^44 or texts that differ only in the
  middle. The slowest took half a second.
- Releasing callers: one that only fits, under `must not panic` and `must terminate`, one under
  `must only panic explicitly`, and one whose claims rely on a fitted timeline, by number and with
  its own type of name. The demos in README.md print what it shows.

### Known gaps, for the owner to decide
1. **A site with more points than the page has columns gets no chart.** A chain of 100 nodes at
   width 80 fails with `:too_narrow(99)`. This is the open question in NOTES.md. The refusal is
   what keeps unlinked bars apart, but such a site can't go in the report.
2. **Any other list can be refused as too narrow when its bars would fit,** since each whole number
   from its lowest end to its highest counts as a point.
   - The two end nodes of that chain, alone at width 80, also get `:too_narrow(99)`.
   - The years 1200 to 1500 and 1400 to 1800, at width 80, get `:too_narrow(601)`.
   - The ticket's three bars at width 10, fitted again to width 5, get `:too_narrow(10)`, though
     their intervals fit that width.
3. **Running out of memory stops the caller's program,** with no error to catch. With 8 GB allowed,
   `arrange(1 << 30, [(0, (1 << 30) - 1)])` did that, as ids used for numbers could. README.md's 100
   bytes a node is right without orders. With orders, ten million nodes took 145 bytes each, or 190
   with Ints as names, counting the caller's list.
4. **Evidence can be far larger than it need be.** Among 1,000 nodes with no pairs, the orders
   (i + 1, i) for i from 0 to 998, then (0, 999) and (999, 0), give a conflict of 1,000 orders,
   though the last two conflict by themselves. A ring of a million nodes beside a ring of four gives
   the loop of a million. NOTES.md allows this, but it leaves a lot to check by hand.
