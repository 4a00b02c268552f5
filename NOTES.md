# Notes

## Open questions about the spec
- **What is a pass?** Here it's one whole Leiden iteration: local moving, refinement and
  aggregation, repeated on ever coarser graphs until nothing more merges. A run can be stopped
  between passes, or before the first, but not in the middle of one.
- **Which levels are reported?** Each pass builds its own hierarchy, and those of different passes
  don't nest. So the levels are those of the last pass that was kept, and the coarsest is the
  answer.
- **What if a starting community isn't connected?** It's split into its connected pieces, and not
  refused. That never lowers either score.
- **Should `tolerance` be a share of the whole score?** It is now, so weight that no pass can change
  ends the search sooner. With the constant Potts model, one self-loop of 10^9 beside 60,000 edges of
  1 cut 31 passes to 1, and cost 7% of the other edges' score. The alternatives are to leave
  self-loops out of it, or to measure against what the first pass gained.
- **Should a pass that rounding makes worse be dropped?** It is now, so that scores never fall at
  all, though the spec would let them. Anything else that the pass found goes with it, if that gained
  even less than the rounding lost. The only case that's known takes tens of thousands of tiny edges
  at one node. The alternative is to keep every pass, and let scores fall in their last digits.

## Rules that must always hold
1. Every community that I get back is connected through its own edges, at every level, even if I
   stop the run early.
2. No pass lowers my score, apart from rounding, so the answer is never worse than my starting
   partition.
3. Each community lies wholly inside one community at the next coarser level.
4. Each of my nodes is in exactly one community at each level.
5. The same input and seed give me the same answer.
6. A sweep over the nodes takes time in proportion to the size of my graph.

## Other rules that a user would notice
- "The same input" includes the order in which nodes and edges were added.
- Communities are numbered in the order of their first nodes, and list their nodes in the order that
  those were added.
- There's always at least one level, and no level repeats the one before it. A run with no passes has
  just one.
- A self-loop counts once in a community's weight, and twice in its node's degree.
- A graph with no edges has a modularity of 0.
- A constant Potts score that's too large for a float is reported as an infinity. The search itself
  isn't affected.
- An edge that's some 10^308 times lighter than the heaviest loses precision, and may count as 0. For
  the constant Potts model, the resolution counts as a weight here.
- A partition that names an unknown node, or a node twice, is refused. An empty community is ignored.
- `scores[0]` is the starting partition's score after it has been split into connected pieces.
- If rounding misleads a pass into a partition that scores lower, that pass is dropped and the search
  ends. Its entry in `scores` repeats the one before.
- `has_converged` means that the last pass gained no more than the tolerance. Another pass might
  still gain something.
- Local moving stops once it has done the work of 100 full sweeps at a level, and leaves the rest to
  coarser levels and later passes.
- Asking for a level that doesn't exist is the caller's mistake, and panics.
- A graph holds at most 2^32 − 1 nodes. A full one still takes edges between the nodes that it has.
