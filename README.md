# leiden
A Stet package that finds communities in a weighted, undirected graph: groups of nodes that are more
tightly linked to each other than to the rest. It uses the Leiden algorithm (Traag, Waltman and van
Eck, 2019). It looks for a good partition, and doesn't promise the best.

Add it to your project with `stet add PATH_TO_THIS_FOLDER graphs/leiden`, and then:

```stet
import graphs/leiden { Graph, Options }

fn main() {
  var graph = Graph<Text>.new()
  for (a, b) in [("ann", "bo"), ("bo", "cy"), ("cy", "ann"), ("di", "ed"), ("ed", "flo")] {
    graph.add_edge(a, b, 2.0)
  }

  graph.add_edge("cy", "di", 0.5)

  found = graph.find_communities(Options { resolution: 1.0, seed: 42 })
  for members in found.communities() { Console.print(members.join(" ")) }
  Console.print("modularity {found.score().to_fixed(3)}")
}
```
```text
ann bo cy
di ed flo
modularity 0.434
```

demo/main.stet goes on to starting partitions, levels and tiers.

## Types and subtypes
Separate searches at two resolutions seldom nest. To find communities and the communities within
each, give `find_tiers` a rising list of resolutions. It returns a tier for each.

```stet
import graphs/leiden { Graph, Options }

fn main() {
  var graph = Graph<Text>.new()
  for (a, b, weight) in [
    ("a", "b", 8.0), ("a", "c", 4.0), ("b", "c", 4.0), ("c", "d", 6.0),
    ("d", "e", 4.0), ("d", "f", 4.0), ("e", "f", 8.0),
  ] {
    graph.add_edge(a, b, weight)
  }

  for tier in graph.find_tiers([1.0, 5.0], Options { objective: :constant_potts }) {
    Console.print("resolution {tier.resolution}, score {tier.score()}")
    for number, members in tier.communities() {
      within = tier.summaries[number].parent.map(parent => ", within {parent}") else ""
      Console.print("  {number}: {members.join(" ")}{within}")
    }
  }
}
```
```text
resolution 1, score 26
  0: a b c
  1: d e f
resolution 5, score 6
  0: a b, within 0
  1: c, within 0
  2: d, within 1
  3: e f, within 1
```

An ordinary search at 5 would put c with d, across the two types. If you've already named some types,
pass them as in `borders: [["c", "d"]]`, and no community will cross them.

A later tier's passes only split a community if its parts score more than it does whole. In a tie it
stays whole, by either score and in any unit of weight.

Tiers aren't levels:

| | Levels | Tiers |
|-|-|-|
| What they are | The fragments that one search merged on the way to its answer | Answers, each sought within the communities of the one before |
| Resolution | The same for all, and only the last level seeks the best score at it | One for each, which you choose |
| How many | As many as the search needed, and none repeats | One for each resolution, even if it splits nothing |
| Number 0 | The finest | The coarsest |

## Folding tiny communities
Fine tiers often have crumbs that are too small to study. Give a `least_size`, and after each tier's
passes, any community with fewer nodes joins the neighbor with which it shares the most weight. The
smallest goes first.

```stet
import graphs/leiden { Graph, Options }

fn main() {
  var graph = Graph<Text>.new()
  for (a, b, weight) in [("a", "b", 4.0), ("c", "d", 4.0), ("x", "a", 1.5), ("x", "c", 1.0)] {
    graph.add_edge(a, b, weight)
  }

  for size in [1, 2] {
    tier = graph.find_tiers([1.0], Options { objective: :constant_potts }, least_size: size)[0]
    listed = tier.communities().map(members => members.join(" ")).join(" | ")
    Console.print("least size {size}: {listed}, score {tier.score()}")
  }
}
```
```text
least size 1: a b | c d | x, score 6
least size 2: a b x | c d, score 5.5
```

Folding may lower the score, even below your start's, and the next tier begins from the folded
communities. No fold crosses a border or leaves its parent, so a tiny community with no neighbor
inside those stays as it is. A tier that ran no pass isn't folded.

## Calls
A node can be of any type that could be a Map's key and owns its data, so use Text and not Str.
Weights are positive and finite. Repeated edges add up, and self-loops are allowed.

| On a `Graph` | What it does |
|-|-|
| `add_edge(a, b, weight = 1.0)` | Adds an edge, and either end that's new. |
| `add_node(node)` | Adds a node that may have no edges. |
| `find_communities(options, start)` | Returns a `Clustering`. Both arguments are optional. `start` is a list of communities to begin from, and a node that it leaves out begins alone. |
| `find_communities_while(options, start, should_continue)` | The same, but asks before each pass, as in `_ => Clock.monotonic() < deadline`. |
| `find_tiers(resolutions, options, start, borders, least_size)` | Returns a list of `Tier`s. Only `resolutions` is required, and the options' own resolution is ignored. `start` is for tier 0. `borders` is a list of groups that no community may cross, and the nodes that it leaves out form one more. `least_size` is 1 by default, which folds nothing. |
| `find_tiers_while(resolutions, options, start, borders, should_continue, least_size)` | The same, but asks before each pass, giving the `tier`, its `pass_count` and its `score`. After a no, that tier keeps what it has, which is folded if it ran a pass, and the later ones repeat it. |
| `score(communities, options)` | Scores any partition. |

| On a `Clustering` | What it gives |
|-|-|
| `communities()`, `community_of(node)` | The answer, as lists of nodes or as one node's position among those lists. |
| `level_count()`, `communities_at(level)`, `community_at(level, node)` | The nested levels. Level 0 is the finest, and the last is the answer. |
| `score()`, `scores` | The answer's score, and the scores before the first pass and after each one. |
| `has_converged` | False if you stopped the search early. True doesn't mean that the answer is the best. |

| On a `Tier` | What it gives |
|-|-|
| `resolution`, `communities()`, `community_of(node)` | Its resolution, and its communities as on a `Clustering`. |
| `summaries[community]` | That community's `parent` in the tier before (none in tier 0), the `own_weight` of the edges inside it, and the `leaving_weight` of those that leave it. |
| `score()`, `scores` | The whole graph's score at this resolution, and those before the tier's first pass and after each one. Folding isn't a pass, so `score()` may be below the last of `scores`. |
| `has_converged` | False if you stopped this tier early. `tolerance` and `max_passes` apply to each tier separately. |

A tiered search fails with an `InputError` for a bad tolerance, or an unknown or a repeated node in
`start`, as any search does. It fails with a `TierError` for bad resolutions, bad borders or a start
that crosses one.

| Option | Default | Meaning |
|-|-|-|
| `objective` | `:modularity` | Or `:constant_potts`. |
| `resolution` | `1.0` | At least 0. A higher one gives more and smaller communities. |
| `seed` | `0` | Another seed may give another answer. |
| `tolerance` | `0.0001` | The search ends when a pass raises the score by no more than this share of it. With 0, the passes can run to thousands and grow with the graph, so bound them by `max_passes` or a callback. |
| `max_passes` | none | The search also ends after this many passes. |

## Scores
Say that a community has `n` nodes, whose weighted degrees add up to `K`, and that its own edges
weigh `e`. All the graph's edges weigh `m`, and the resolution is `γ`. Each score is a sum over the
communities:

- **Modularity** adds up `e/m − γ (K/2m)²`. The unit of weight doesn't matter. In a large graph it
  tends to merge small groups.
- **The constant Potts model** adds up `e − γ n(n − 1)/2`, and has no such bias. Here `γ` is the
  weight that a community needs for each pair of its nodes, so set it well below a typical edge's
  weight. With weights of 1, the default of 1 leaves every node alone.

Self-loops and very heavy edges can make up most of a score. `tolerance` is a share of the whole, so
lower it for such a graph, or the search may end after one pass. That goes for tiers too.

With a `tolerance` of 0, the search goes on while there's any gain. The passes can then run to
thousands, and grow with the graph. Take a path where the edge from i − 1 to i weighs i, by the constant
Potts model at half the number of nodes: 10,000 nodes take 1,451 passes, and 20,000 take 2,768. To bound
the passes, set `max_passes`, stop the search from a callback, or keep the tolerance above 0. The default
takes 27 passes on the longer path, and scores 2.5% less.

## A converged answer can be far from the best
`has_converged` only means that the last pass gained next to nothing. Take two cliques of 20 with
weights of 1, and join each node to its twin in the other by an edge of 1.1. The search pairs up the
twins and converges with a modularity of 0.005, where the two cliques score 0.445. Other seeds may not
help: each from 0 to 99 gives those pairs.

So if you suspect some groups, compare `graph.score(groups, options)` with the answer's score, or pass
them as the `start`. A search that starts from the two cliques keeps them.

## Speed
Each sweep over the nodes takes time in proportion to the nodes and edges. On one core, a million
nodes with ten million edges and clear communities take 2 passes, about 10 seconds and under 1 GB.
A graph with little structure keeps gaining slightly: a million nodes with three million random edges
take 69 passes and 100 seconds, so raise `tolerance` or set `max_passes` if that's too long. To time
your own machine, run `stet build test/large_graphs.stet -o tmp/large && tmp/large 1000000`.
Scores are added up exactly, so with weights that are spread over hundreds of orders of magnitude, a
search by modularity can take three times as long.

A tier takes about as long as an ordinary search, however many communities or border groups there
are. Two tiers of 100,000 nodes with 600,000 edges and clear communities take under half a second.
Folding a tier usually takes less than one ordinary pass, but can take several, since it may read an
edge again each time that a tiny community doubles in size. On a graph of 2,048 nodes and two million
edges that's built to make it do so, a least size of 2,048 adds about a second, or six ordinary passes.

## Deadlines
Your callback is only asked between passes, so a deadline can be overrun by the sum of these:
- **The work until it's next asked.** That's a pass, or two for a later tier's first. Between tiers it
  includes folding one and setting up the next.
- **The wait after the no.** The stopped tier is folded, if you asked for that and it ran a pass, and
  each later tier is copied from it and scored. That grows with the nodes times the resolutions that
  are left. With 200,000 nodes, two million edges and 50 resolutions, it's about one ordinary pass at
  most, by either score.

So on such a graph, leave time for three or four ordinary passes, and for folding.

## What's proved
The proofs are checked for nodes that are Int or Text, and rely on the claims of Stet's own
union-find, Set and random numbers. In them, a score is whatever the package computes. That it follows
the formulas above, with your objective and resolution, is only tested.

Of every search, ordinary or tiered, folded or not, and wherever it was stopped:
- Every community, at every level or tier, is connected through its own edges.
- Each node is in exactly one community at each level or tier, and looking it up gives the one that
  lists it.
- `score()` is the score of the communities that you get.
- The `scores` of a search, or of one tier, never fall. This is checked on every pass: one that scores
  lower, as rounding can make it, is dropped. The last of them is `score()`, unless the tier was
  folded, which may lower it.

Of an ordinary search:
- Each community lies wholly inside one at the next level, and no level repeats the one before.
- `scores[0]` is the score of your `start`, once its communities are split into their connected
  pieces. With no passes, those pieces are the answer.
- No pass that ran scored more than the answer. The levels are the connected pieces of those that the
  kept pass built. (†)
- It's refused just when the resolution or the tolerance is bad, or `start` has an unknown or a
  repeated node.

Of a tiered search:
- There's one tier for each resolution, in order.
- Every community lies wholly inside one border group. After tier 0, it also lies wholly inside one
  community of the tier before, which is its `parent`.
- A later tier's first score is that of the tier before, at the new resolution. With no passes, it
  repeats the tier before. That tier 0 begins from your `start` is only tested.
- Folding never parts two nodes that the tier's passes put together, and leaves `scores` and
  `has_converged` as they were. (†)
- It's refused just when the resolutions or the tolerance are bad, `start` or `borders` has an unknown
  or a repeated node, or `start` crosses a border.

(†) This is proved of the search in core/. Handing its result on to you is only tested.

When either kind of search is refused, which fault and place it names is only tested.

Also:
- A search ends and doesn't panic, if the same is true of your callback and memory doesn't run out.
  For `find_tiers_while`, that's proved of the whole call only with the default `least_size`.
- No index, whole-number sum or conversion in the package can fail. But your call panics if it asks
  for a level that doesn't exist, or gives a negative `least_size` or `max_passes`. A score or a
  weight that's too large for a float is an infinity.
- `add_edge` records just the edge that it was given, or fails and changes nothing. It fails just
  when the weight is bad or the new ends would exceed the limit on nodes.
- Giving `Graph.score` the communities from `find_communities`, with the same options, gives `score()`
  again, to the last bit. This is proved for Text nodes alone.
- The compiler checks that `find_communities` and `find_tiers` read no clock, outside randomness or
  anything else beyond their arguments.

Your own `stet release` checks the package's guards again, for your node type. The first one can
take a minute or so for that. `stet add` mentions two loops that may not end, because it
doesn't use the claims that prove that they do.

## What's only tested
- A score is right to 15 digits, and the better of two partitions never scores lower, so a pass is
  dropped only if it really is worse. This is tested against exact arithmetic, on small graphs whose
  weights are up to 10^100 apart.
- Scores match their textbook definitions, and neither a pass nor splitting the start lowers the
  textbook score, apart from rounding. This is tested on generated graphs of up to 24 nodes, and on
  six shapes of 100,000 nodes with varied weights and a poor start. With weights from the smallest
  float to the largest, passes are judged by the package's own score.
- The communities are good ones. The proofs would allow passes that changed nothing. The tests expect
  the karate club's best partition, the cliques of a ring, and groups that were planted among 100,000
  nodes.
- The search stops when `tolerance`, `max_passes` or your callback says to, and no sooner.
- The same input and seed give the same answer. Six answers and one list of tiers are recorded, down
  to the bits of their scores, and both plain and optimized builds have to repeat them.
- A later tier's passes split a community only if its parts score more than it would whole. This is
  tested for each community against exact arithmetic, on graphs of up to 24 nodes with weights from
  the smallest float to the largest, and on generated ties. A resolution that's 10^-13 of itself past
  such a tie has to split it. Each split is weighed again after folding, where it may tie, or lose
  10^-12 of the weight that it cuts.
- On small generated graphs: without borders or folding, tier 0 is an ordinary search. Folded or not,
  more resolutions don't change the earlier tiers, the summaries' weights are right, even in the tiers
  after a no, and the callback is asked just when it should be.
- A stopped search returns promptly. With 200,000 nodes, two million edges and 50 resolutions, the
  tiers that run no pass may take 1.5 times as long as an ordinary search of one pass by that score.
- Which communities are folded, in what order and into which neighbors. The proofs would allow folding
  nothing, or too much. It's compared with a slow, exact model on graphs of up to 24 nodes. A path of
  200,000 nodes and six shapes of 100,000 are timed, and have to be left with no tiny community that
  has a neighbor.
- Tiers are good ones, and the proofs would allow tiers that split nothing. The tests expect the best
  tiers of small graphs for 100 seeds, and 2,500 types with their 10,000 subtypes.
- A tier's pass takes at most six times as long as an ordinary one, on six shapes of 100,000 nodes,
  with one border group and with 20,000.
- A pass takes roughly linear time. It's timed on six shapes, at three sizes up to 130,000 nodes, with
  three sets of options, and may take about three times as long as the slowest that was measured.
- A program can add the package and be released, with its own callback and six types of node. That's
  slow/importer.sh, which the gate doesn't run.
