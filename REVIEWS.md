# Reviews

## 2027-01-08, at f7cedaa
**No bug found.**

### What I tried
The trials used a separate program that added the package.
- 30,000 graphs of up to 13 nodes, built from known intervals and sometimes spoiled, with true,
  false and repeated orders. Each ran by number and by odd names (empty, blank, a NUL, two spellings
  of é). Every answer and verdict agreed with a model that lists all the arrangements.
- Each of their timelines at ten widths: one too few, just enough, one more, around 2^30, and the
  ends of Int. Also 30,000 lists of a caller's own, with ends at and past the limits. Every bar and
  error was as README.md says. The package's chart tests also pass as JavaScript and as Wasm.
- Ten shapes of site, such as stars, deep nests and many ties, each listed forward, backward and
  shuffled. With up to 800,000 nodes, ten million pairs and 500,000 orders, the slowest took 2.1
  seconds to arrange and under 10 ms to fit. The bars kept every pair and order.
- 500,000 names that might hash alike, such as multiples of 2^44 or texts that differ only in the
  middle. The slowest took half a second.
- Releasing callers: one that only fits, under `must not panic` and `must terminate`, one under
  `must only panic explicitly`, and one whose claims rely on a fitted timeline, by number and with
  its own type of name. The demos in README.md print what it shows.

### Known gaps, for the owner to decide
1. **A site with more points than the page has columns gets no chart.** A chain of 100 nodes at
   width 80 fails with `:too_narrow(99)`. This is the open question in NOTES.md. The refusal is
   what keeps unlinked bars apart, but such a site can't go in the report.
2. **Any other list can be refused as too narrow when its bars would fit,** since each whole number
   from its lowest end to its highest counts as a point.
   - The two end nodes of that chain, alone at width 80, also get `:too_narrow(99)`.
   - The years 1200 to 1500 and 1400 to 1800, at width 80, get `:too_narrow(601)`.
   - The ticket's three bars at width 10, fitted again to width 5, get `:too_narrow(10)`, though
     their intervals fit that width.
3. **Running out of memory stops the caller's program,** with no error to catch. With 8 GB allowed,
   `arrange(1 << 30, [(0, (1 << 30) - 1)])` did that, as ids used for numbers could. README.md's 100
   bytes a node is right without orders. With orders, ten million nodes took 145 bytes each, or 190
   with Ints as names, counting the caller's list.
4. **Evidence can be far larger than it need be.** Among 1,000 nodes with no pairs, the orders
   (i + 1, i) for i from 0 to 998, then (0, 999) and (999, 0), give a conflict of 1,000 orders,
   though the last two conflict by themselves. A ring of a million nodes beside a ring of four gives
   the loop of a million. NOTES.md allows this, but it leaves a lot to check by hand.

## 2027-01-08, a second review, at fc667c2
**No bug found.**

### What I tried
These are things that the review above didn't try, again from separate programs.
- The promise that today's calls don't change. One program held this package and the one from before
  the ticket (978d77e). On the sites below they gave the same answers, and the large ones took about
  the same time. The two callers in slow/ were released with the old package, upgraded, and released
  unchanged.
- 4,000 sites of up to 397 nodes, some spoiled, with true, false and repeated orders. A model that
  works out what the orders force agreed with all 950 conflicts and 826,200 verdicts. Each timeline
  had a point for each group, which README.md says is only tested on small graphs.
- The same sites with names that are variants, optionals, tuples, byte lists, i128s and Decimals.
  Each got the answer that it got by number. Callers whose claims rely on both named calls and on
  fitting were released with eleven such types, and `stet prove deps` passes.
- Large refusals, such as wheels, spiders, a tent and a few pairs repeated 200,000 times, and sites
  whose blocks nest at every scale. With up to 300,000 nodes or 1.8 million pairs, numbered forward,
  backward and at random, the slowest took 1.8 seconds.
- 100,000 timelines that outlived their names, were copied, and were asked by four tasks at once.
  Every answer was right, and memory stayed at 14 MB.
- Calls from a server, from another package, and through that one from Python.

### More gaps, for the owner to decide
The four above still stand, since the code hasn't changed.

5. **A negative node count stops the caller's program.** With `n` read from input,
   `arrange(n, []) catch …` panics with "not a valid Size" at -1, and at the largest Int, though
   2^30 + 1 gets `:too_large`. The signature does ask for a `Size`, and the panic is on the caller's
   line. But README.md doesn't mention that, and says that a call never panics.
6. **Intervals and timelines can't be saved as JSON as they are.** `json.encode(intervals)` doesn't
   build, and a caller isn't allowed to add `Interval is Json`. Saving `(first, last)` pairs works,
   and they can be read back and fitted. A later run has to arrange again to get verdicts.
7. **A caller's library can't pass `InputError` on to Python.** An `export fn` that says
   `fails InputError` is refused as `not-exportable`, though `OrderError` and `ChartError` go
   through. Catching it and failing with a type of one's own works. The package has no `export fn`
   itself, so another language needs such a wrapper.
8. **Comparing one node with all the others is slow on a very large site.** On the 500,000 nodes of
   the ticket's case 6, arranging and asking 1,000 questions about node 0 took about a second, or
   2.3 with the nodes shuffled. At that rate, asking about every node would take minutes. That's
   within what README.md promises of a question. Every two of 2,000 such nodes took 2 seconds.
