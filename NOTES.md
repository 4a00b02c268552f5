# Notes

## Open questions about the spec
None.

## Rules that must always hold
1. Every community that I get back, at every level or tier, is connected through its own edges, even
   if I stop early.
2. Each of my nodes is in exactly one community at each level or tier.
3. Communities nest, even if I stop early. A level's lie wholly inside those of the next coarser
   level, and a tier's lie wholly inside one border group and one community of the tier before.
4. The same input and seed give me the same levels or tiers.
5. No pass lowers my score, apart from rounding, so the answer is never worse than my starting
   partition, unless I ask for folding.
6. A later tier's passes split my community only if its parts together score more than it would whole,
   going by the weights and that tier's resolution as I gave them. Once they're folded, the parts
   still score at least as much as the whole, apart from rounding.
7. Folding never parts two nodes that the tier's passes put together.
8. A tier's score and weights are those of the communities that I get, at its own resolution, even if
   it only repeats the communities of the tier before.
9. A sweep over the nodes takes time in proportion to the size of my graph. In a tiered search, so
   does a pass, however many communities or border groups there are.

## Other rules that a user would notice
- A pass is one whole Leiden iteration: local moving, refinement and aggregation, repeated on ever
  coarser graphs until nothing more merges.
- Local moving stops once it has done the work of 100 full sweeps at a level, and leaves the rest to
  coarser levels and later passes.
- If rounding misleads a pass into a lower score, the search ends. Anything else that the pass found
  is dropped with it, and its entry in `scores` repeats the one before.
- The levels are those of the last pass that was kept. There's always at least one, and a run with no
  passes has just one.
- "The same input" includes the order in which nodes and edges were added.
- Communities are numbered in the order of their first nodes, and list their nodes in the order that
  those were added.
- An answer doesn't change when nodes or edges are added to its graph afterward.
- An empty list in a partition or in the borders is ignored.
- A self-loop counts once in a community's weight, and twice in its node's degree.
- A graph with no edges has a modularity of 0.
- A constant Potts score that's too large for a float doesn't affect the search itself.
- An edge that's some 10^308 times lighter than the heaviest loses precision, and may count as 0. For
  the constant Potts model, the resolution counts as a weight here.
- A graph holds at most 2^32 − 1 nodes. A full one still takes edges between the nodes that it has.
- Of several faults, an ordinary search reports the first of the tolerance, the resolution and the
  start. Scoring ignores the tolerance, and reports the resolution before the communities.

Of a tiered search:
- There's at least one resolution. Each is finite, at least 0, and higher than the one before.
  Otherwise the call is refused, naming the first bad position, or saying that the list is empty. The
  options' own resolution isn't checked.
- A border group needn't be connected. An unknown or a repeated node in one is refused with its place.
- A starting community that crosses a border is refused, with the place of its first node that isn't
  in the same group as its node 0. That's so even if none of its connected pieces would cross.
- Of several faults, the first in this order is reported: the resolutions, the tolerance, the borders,
  an unknown or a repeated node in the start, and a crossing.
- A later tier's first pass begins with an extra iteration from single nodes, and takes up that split
  for each community that it's better for.
- A later tier's passes count a gain of up to about 10^-14 of the weight that a split cuts as a tie.
- The callback isn't asked once a tier has converged or reached the limit on passes, or after its
  first no. The tier that it stopped hasn't converged, and nor have those that repeat it.
- With a limit of no passes, the tiers after tier 0 are as quick as those after a no.
- A community's weights are running sums, in the caller's units.

Of folding:
- A community with fewer nodes than the least size is tiny. A least size of 0 folds nothing, and one
  may be larger than the graph.
- A pass that was dropped, or changed nothing, still ran, so its tier is folded. The callback isn't
  asked about folding.
- Tiny communities are folded one at a time. Of two that are the same size, the one whose first node
  was added earliest goes first.
- Of two neighbors that share the same weight with it, it joins the smaller, and then the one whose
  first node was added earliest.
- Totals are compared exactly, so neither the order of the edges nor an overflow makes or breaks a
  tie. Ten edges of 0.1 outweigh one of 1, since the float 0.1 is a little over a tenth.
- Sizes and weights are those after the folds so far, and a joined community that's still tiny is
  folded in its turn. A tier's numbering, lookups and parents describe the folded communities.
- A parent whose folded parts would score less than it does stays whole. Folded parts that tie with
  it stay apart.
