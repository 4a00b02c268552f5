# Notes

## Open questions about the spec
- **What is a pass?** Here it's one whole Leiden iteration: local moving, refinement and
  aggregation, repeated on ever coarser graphs until nothing more merges. A run can be stopped
  between passes, or before the first, but not in the middle of one.
- **Which levels are reported?** Each pass builds its own hierarchy, and those of different passes
  don't nest. So the levels are those of the last pass, and the coarsest is the answer.
- **What if a starting community isn't connected?** It's split into its connected pieces, and not
  refused. That never lowers either score.

## Rules that must always hold
1. Every community that I get back is connected through its own edges, at every level, even if I
   stop the run early.
2. No pass lowers my score, apart from rounding, so the answer is never worse than my starting
   partition.
3. Each community lies wholly inside one community at the next coarser level.
4. Each of my nodes is in exactly one community at each level.
5. The same input and seed give me the same answer.
6. A sweep over the nodes takes time in proportion to the size of my graph.
