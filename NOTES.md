# Notes

## Open questions about the spec
None.

## Rules that must always hold
1. Every community that I get back is connected through its own edges, at every level, even if I
   stop the run early.
2. No pass lowers my score, apart from rounding, so the answer is never worse than my starting
   partition, unless I ask for folding.
3. Each community lies wholly inside one community at the next coarser level.
4. Each of my nodes is in exactly one community at each level.
5. The same input and seed give me the same answer.
6. A sweep over the nodes takes time in proportion to the size of my graph. In a tiered search, so
   does a pass, however many communities or border groups there are.
7. Every community of every tier is connected through its own edges, and lies wholly inside one
   border group and one community of the tier before, even if I stop early.
8. A community is split only if its parts together score at least as much as it would whole, at the
   finer tier's resolution, apart from rounding.
9. Each of my nodes is in exactly one community of each tier, and the same input and seed give the
   same tiers.
10. Folding never parts two nodes that the tier's passes put together.
11. A tier's own score and weights are those of the communities that I get.
12. Without a least size, nothing is folded, and no time is spent on folding.
13. A later tier's passes never split my community into parts that score exactly what it would whole,
    going by the weights and the resolution as I gave them.
14. A tier that repeats the one before has the same communities, with their true weights and their
    score at its own resolution.

## Other rules that a user would notice
- A pass is one whole Leiden iteration: local moving, refinement and aggregation, repeated on ever
  coarser graphs until nothing more merges. A run can be stopped between passes, or before the first,
  but not in the middle of one.
- The levels are those of the last pass that was kept, and the coarsest is the answer.
- A starting community that isn't connected is split into its connected pieces, and not refused.
- `tolerance` is a share of the whole score, including weight that no pass can change.
- "The same input" includes the order in which nodes and edges were added.
- Communities are numbered in the order of their first nodes, and list their nodes in the order that
  those were added.
- There's always at least one level, and no level repeats the one before it. A run with no passes has
  just one.
- A self-loop counts once in a community's weight, and twice in its node's degree.
- A graph with no edges has a modularity of 0.
- A constant Potts score that's too large for a float is reported as an infinity. The search itself
  isn't affected.
- An edge that's some 10^308 times lighter than the heaviest loses precision, and may count as 0. For
  the constant Potts model, the resolution counts as a weight here.
- A partition that names an unknown node, or a node twice, is refused. An empty community is ignored.
- `scores[0]` is the starting partition's score after it has been split into connected pieces.
- If rounding misleads a pass into a partition that scores lower, that pass is dropped and the search
  ends. Anything else that the pass found goes with it. Its entry in `scores` repeats the one before.
- `has_converged` means that the last pass gained no more than the tolerance. Another pass might
  still gain something.
- Local moving stops once it has done the work of 100 full sweeps at a level, and leaves the rest to
  coarser levels and later passes.
- Asking for a level that doesn't exist is the caller's mistake, and panics.
- A graph holds at most 2^32 − 1 nodes. A full one still takes edges between the nodes that it has.

Of a tiered search:
- There's one tier for each resolution, in that order, counted from 0. The options' own resolution is
  ignored, even if it's a bad one.
- There's at least one resolution. Each is finite, at least 0, and higher than the one before.
  Otherwise the call is refused, naming the first bad position, or saying that the list is empty.
- Without borders or folding, tier 0 has exactly the communities and scores of an ordinary search.
- Each later tier splits the communities of the one before, seeking the best score at its own
  resolution. One that splits none is still reported. Its first score is that of the tier before, at
  the new resolution.
- A later tier's first pass takes about twice as long as another. Before its own iteration, it runs
  one from single nodes, and takes up that split for each community that it's better for.
- A later tier's passes only split a community for a gain of more than about 10^-14 of the weight that
  the split cuts. Anything less counts as a tie.
- Every score is that of the whole graph, with the edges between communities and across borders.
- Adding a resolution to the end of the list leaves the earlier tiers as they were.
- The nodes that the borders leave out form one more group. A group needn't be connected, and an empty
  one is ignored. An unknown or a repeated node is refused with its place, as a fault of the borders.
- A starting community that crosses a border is refused, with the place of its first node that isn't
  in the same group as its node 0. That's so even if none of its connected pieces would cross.
- Of several faults, the first in this order is reported: the resolutions, the tolerance, the borders,
  an unknown or a repeated node in the start, and a crossing.
- The tolerance and the limit on passes apply to each tier separately.
- The callback is asked before each pass, so not once a tier has converged or reached the limit. After
  one no it isn't asked again. That tier keeps what it has, and the later ones repeat it, each scored
  at its own resolution. None of these has converged.
- The tiers after a no, or after tier 0 with a limit of no passes, take little more time than writing
  them out. With ten edges for each node, 50 of them take about one ordinary pass at most.
- Each community has its parent's number (none in tier 0), the weight of its own edges and that of
  the edges that leave it. Those are running sums in the caller's units, in which a self-loop counts
  once. One that's too large for a float is infinity.

Of folding:
- A tiered search takes a least size, counted in nodes. A community with fewer is tiny. The default is
  1, and neither 0 nor 1 folds anything. It may be larger than the graph. A negative one is the
  caller's mistake, like a negative limit on passes.
- When a tier's passes end, even early, its tiny communities are folded one at a time. A tier that ran
  no pass isn't folded. A pass that was dropped, or changed nothing, still ran.
- The smallest goes first. In a tie, it's the one whose first node was added earliest.
- It joins the neighbor with which it shares the most edge weight in total. In a tie, it joins the
  smaller, and then the one whose first node was added earliest.
- By rule 7, a neighbor has to be in the same border group, and have the same parent.
- Totals are compared exactly, so neither the order of the edges nor an overflow makes or breaks a
  tie. Ten edges of 0.1 outweigh one of 1, since the float 0.1 is a little over a tenth.
- Sizes and weights are those after the folds so far. A joined community that's still tiny is folded
  in its turn, and one with nowhere to go stays as it is.
- A parent whose folded parts would score less than it does stays whole. Folded parts that tie with
  it stay apart, since rule 13 is only about passes.
- Folding isn't a pass, and may lower the score, even below the start's. The callback isn't asked
  about it. A tier's `scores` and `has_converged` stay as its passes left them. Its `score()`,
  numbering, lookups, parents and weights describe the folded communities, and the next tier begins
  from those.
- Folding is quick on large graphs, whatever the least size.
