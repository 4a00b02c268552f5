# Reviews

## 2027-01-06, of fb4c650
One small bug was found. Everything was tried through a program that adds the package.

### What was tried
- 20,000 random graphs of up to 70 nodes, against a separate model in exact fractions. They had ties,
  self-loops, repeated edges, weights from the smallest float to nearly the largest, starts, borders,
  early stops and least sizes up to 2^56. Connectedness, nesting of tiers, scores, weights and rule 8
  all held. Tier 0 was folded just as the ticket says, and no tier that ran a pass kept a tiny
  community that had somewhere to go.
- Twelve shapes of up to 40,000 nodes, such as stars, wheels and cliques, each with six kinds of
  weights and thirteen settings. No call took over 1.3 s. A path of two million nodes folds in 1 s.
- 20,000 cells with 20 planted types and 400 subtypes. Modularity's tiers had just those numbers of
  communities. Each later tier scored the same as a fresh search with the tier before as its borders.
- Bad resolutions, tolerances, borders and starts, odd text as nodes, and editing a graph after a search.

### Bugs
1. **A later tier breaks up a community in an exact tie, if its weights are such as 0.1.**
   - Input: nodes 0 to 6, with an edge of 0.1 between each pair, and
     `find_tiers([0.05, 0.1], Options { objective: :constant_potts })`.
   - Right answer: tier 1 is {0 1 2 3 4 5 6}, like tier 0. The weight and the resolution are the same
     float, so every partition scores exactly 0, and NOTES.md says "In a tie the community stays
     whole". It does stay whole with weights of 1 and resolutions of 0.5 and 1.
   - What it did: tier 1 is {0} {1} {2} {3} {4} {5} {6}, with the scores 0 and 0, for each seed from 0
     to 99. Cliques of 8 to 15 nodes and of 100 break up too, while those of 6, 20 and 50 stay whole.
     No score is lost, but the user gets crumbs in place of a subtype.

### For the owner to decide
These weren't counted as bugs.
- **A deadline can be overrun by much more than a pass.** With 200,000 nodes, two million random edges
  and 50 resolutions, a callback that said no at once got its tiers after 11.6 s. With one resolution
  that took 0.5 s, and a pass takes about 2 s. README.md suggests a callback for keeping to a deadline.
- **Folding can take five ordinary passes,** where README.md's "Speed" says at most about one. Join
  every pair a, b of 2,048 nodes by a weight of 8^−k, where k is the bit length of a xor b, and use the
  constant Potts model at 2. A least size of 2,048 adds 1.3 s, and a pass by modularity takes 0.25 s.
  That's still quick, as the ticket asks.
- **One heavy self-loop ends a search early, and it's reported as converged.** README.md warns of
  this, and you've accepted it for ordinary searches. It affects tiers too. With 20,000 nodes, 60,000
  random edges of 1 and the constant Potts model at 0 and 0.001, a self-loop of 10^9 cut tier 1 from
  28 passes to 2, and cost 3.6% of the other edges' score.

Two other gaps that NOTES.md names seem harmless. An edge of 10^-30 beside one of 10^300 is ignored by
the passes, as it says, though folding and the weights still count it. And this review has no graph to
offer for the open question, of a parent that stays whole after folding.

## 2027-01-06, again, of 58d1b63
This looked where the review above didn't, mostly at ordinary searches, through programs that add the
package. It found no new kind of bug, but the one above also happens with the default options and
weights of 1.

### What was tried
- 12,000 ordinary searches of random graphs of up to 40 nodes, with starts, limits on passes and
  extreme seeds. Levels were connected and nested, scores and `Graph.score` matched exact fractions,
  and each search stopped just when it should. Scaling the weights by a power of two, swapping each
  edge's ends and shuffling the start changed no answer.
- 30,000 more with weights many orders of magnitude apart and a tolerance of 0. None left a move of
  one node that gained more than a trifle, and a resolution of 0 always gave the connected pieces.
- 40,000 graphs with weights of 1, whose tier 1 was folded just as a separate model folded it.
- Ten shapes of 20,000 nodes, with five kinds of weights and 72 settings. At the default tolerance,
  no search took over 0.8 s or 37 passes, or had over 13 levels.
- Joined cliques, stars and paths with known good answers, from single nodes and from one community.
- A release with ten more types of node, such as optionals, arrays and decimals. Lookups of 300,000
  similar keys, eight tasks searching one graph, and a search inside a callback.
- README.md's three examples, the demo, and `stet prove deps` in a program that adds the package.

### Bugs
1. **A later tier breaks up a community in an exact tie by modularity too, with whole-number weights.**
   This breaks the same rule as the bug above, so a fix should be tried on both.
   - Input: `add_edge(a, b)` for each a from 0 to 30 and each b from 31 to 61, and then
     `find_tiers([0.5, 1.0])`.
   - Right answer: tier 1 is one community of 62 nodes, like tier 0. At resolution 1 it scores exactly
     0, no split scores more, and NOTES.md says "In a tie the community stays whole". It does stay
     whole with 30 or 32 nodes on each side.
   - What it did: tier 1 is 31 pairs, with the scores 0 and 0, for each seed from 0 to 99. Sides of 43,
     55, 62 and 63 break up too. Sides of 9 stay whole with weights of 1 or 2, but give nine pairs with
     weights of 3, though README.md says of modularity that the unit of weight doesn't matter.

### For the owner to decide
These weren't counted as bugs.
- **Two plain groups can be missed altogether, with every seed that was tried.** Take two cliques of
  20 with weights of 1, and join each node to its twin in the other by an edge of 1.1. The cliques
  score 0.445, but `find_communities` gives the 20 pairs of twins, scoring 0.005, and has converged.
  That's so for seeds 0 to 99, even with a tolerance of 0. With twins joined by 1, it finds the
  cliques. The spec doesn't promise the best partition, and README.md says that quality is only
  tested, but someone with paired samples could be misled.
- **A tolerance of 0 can take thousands of passes,** where the comment on `Options` says hundreds. Take
  a path of n nodes in which the edge from i − 1 to i weighs i, and the constant Potts model at n/2.
  20,000 nodes took 2,768 passes and 26 s, 40,000 took 5,725 passes and 134 s, and 80,000 were stopped
  after 450 s. The default tolerance took 0.6 s for 40,000, and scored 2.6% less.
- **README.md's command for timing your own machine took 12 minutes here,** and passed. README.md
  doesn't say that it runs six shapes and their checks. The two searches that it quotes at 10 s and
  100 s took 26 s and 216 s, with the same numbers of passes.
