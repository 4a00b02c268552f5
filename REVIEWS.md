# Reviews

## 2027-01-06, of fb4c650
One small bug was found. Everything was tried through a program that adds the package.

### What was tried
- 20,000 random graphs of up to 70 nodes, against a separate model in exact fractions. They had ties,
  self-loops, repeated edges, weights from the smallest float to nearly the largest, starts, borders,
  early stops and least sizes up to 2^56. Connectedness, nesting of tiers, scores, weights and rule 8
  all held. Tier 0 was folded just as the ticket says, and no tier that ran a pass kept a tiny
  community that had somewhere to go.
- Twelve shapes of up to 40,000 nodes, such as stars, wheels and cliques, each with six kinds of
  weights and thirteen settings. No call took over 1.3 s. A path of two million nodes folds in 1 s.
- 20,000 cells with 20 planted types and 400 subtypes. Modularity's tiers had just those numbers of
  communities. Each later tier scored the same as a fresh search with the tier before as its borders.
- Bad resolutions, tolerances, borders and starts, odd text as nodes, and editing a graph after a search.

### Bugs
1. **A later tier breaks up a community in an exact tie, if its weights are such as 0.1.**
   - Input: nodes 0 to 6, with an edge of 0.1 between each pair, and
     `find_tiers([0.05, 0.1], Options { objective: :constant_potts })`.
   - Right answer: tier 1 is {0 1 2 3 4 5 6}, like tier 0. The weight and the resolution are the same
     float, so every partition scores exactly 0, and NOTES.md says "In a tie the community stays
     whole". It does stay whole with weights of 1 and resolutions of 0.5 and 1.
   - What it did: tier 1 is {0} {1} {2} {3} {4} {5} {6}, with the scores 0 and 0, for each seed from 0
     to 99. Cliques of 8 to 15 nodes and of 100 break up too, while those of 6, 20 and 50 stay whole.
     No score is lost, but the user gets crumbs in place of a subtype.

### For the owner to decide
These weren't counted as bugs.
- **A deadline can be overrun by much more than a pass.** With 200,000 nodes, two million random edges
  and 50 resolutions, a callback that said no at once got its tiers after 11.6 s. With one resolution
  that took 0.5 s, and a pass takes about 2 s. README.md suggests a callback for keeping to a deadline.
- **Folding can take five ordinary passes,** where README.md's "Speed" says at most about one. Join
  every pair a, b of 2,048 nodes by a weight of 8^−k, where k is the bit length of a xor b, and use the
  constant Potts model at 2. A least size of 2,048 adds 1.3 s, and a pass by modularity takes 0.25 s.
  That's still quick, as the ticket asks.
- **One heavy self-loop ends a search early, and it's reported as converged.** README.md warns of
  this, and you've accepted it for ordinary searches. It affects tiers too. With 20,000 nodes, 60,000
  random edges of 1 and the constant Potts model at 0 and 0.001, a self-loop of 10^9 cut tier 1 from
  28 passes to 2, and cost 3.6% of the other edges' score.

Two other gaps that NOTES.md names seem harmless. An edge of 10^-30 beside one of 10^300 is ignored by
the passes, as it says, though folding and the weights still count it. And this review has no graph to
offer for the open question, of a parent that stays whole after folding.
