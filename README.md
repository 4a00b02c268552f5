# leiden
This Stet package finds communities in a weighted, undirected graph. A community is a group of nodes
that are more tightly linked to each other than to the rest, such as cells of one type, or files that
belong in one module. The package uses the Leiden algorithm (Traag, Waltman and van Eck, 2019). It
looks for a good partition, and doesn't promise the best, so read the [limits](#limits) too.

## Finding communities
Add the package to your project with `stet add PATH_TO_THIS_FOLDER graphs/leiden`. Then put this in
src/main.stet, and run it with `stet run src/main.stet`.

```stet
import graphs/leiden { Graph, Options }

fn main() {
  var graph = Graph<Text>.new()
  for (a, b) in [("ann", "bo"), ("bo", "cy"), ("cy", "ann"), ("di", "ed"), ("ed", "flo")] {
    graph.add_edge(a, b, 2.0)
  }

  graph.add_edge("cy", "di", 0.5)

  found = graph.find_communities(Options { resolution: 1.0, seed: 42 })
  for members in found.communities() { Console.print(members.join(" ")) }
  Console.print("modularity {found.score().to_fixed(3)}")
}
```
```text
ann bo cy
di ed flo
modularity 0.434
```

The search makes passes over the graph until its score stops rising. A higher `resolution` gives more
and smaller communities. The fragments that it merged on the way are kept as *levels*, from the
finest, level 0, up to the answer. demo/main.stet is a longer example.

## Finding communities within communities
Separate searches at two resolutions seldom nest. So to find types and their subtypes, give
`find_tiers` a rising list of resolutions. It returns a *tier* for each, in order. Tier 0 is the
coarsest, and each later one splits the communities of the one before, its *parents*, wherever that
pays. Unlike a level, a tier is an answer at its own resolution, and may repeat the one before.

```stet
import graphs/leiden { Graph, Options }

fn main() {
  var graph = Graph<Text>.new()
  for (a, b, weight) in [
    ("a", "b", 8.0), ("a", "c", 4.0), ("b", "c", 4.0), ("c", "d", 6.0),
    ("d", "e", 4.0), ("d", "f", 4.0), ("e", "f", 8.0),
  ] {
    graph.add_edge(a, b, weight)
  }

  for tier in graph.find_tiers([1.0, 5.0], Options { objective: :constant_potts }) {
    listed = tier.communities().map(members => members.join(" ")).join(" | ")
    Console.print("resolution {tier.resolution}: {listed}")
  }
}
```
```text
resolution 1: a b c | d e f
resolution 5: a b | c | d | e f
```

If you already know some types, pass them as in `borders: [["c", "d"]]`, and no community will cross
them. The nodes that you leave out form one more group.

To be rid of crumbs, pass a `least_size`, which is 1 by default. After a tier's passes, each community
with fewer nodes is *folded* into the neighbor with which it shares the most weight in total, smallest
first. One with no neighbor inside its own border group and parent stays as it is. Folding may lower
the score, even below your start's, and the next tier begins from the folded communities.

## What you can rely on
### What's proved
These hold for every graph, wherever you stop the search.
- **Every community is connected** through its own edges, at every level and tier.
- **Every node is in exactly one community** of each level or tier, and looking it up gives that one.
- **Communities nest.** A level's lie inside the next level's, and no level repeats the one before. A
  tier's lie inside one border group, and inside their `parent` in the tier before.
- **The score is that of the communities that you get.** An ordinary search begins at the score of
  your start, once that's split into connected pieces. A later tier begins at the score of the tier
  before, at the new resolution. With no passes, you get just those pieces, or that tier again.
- **The score never falls from pass to pass.** This is checked on every pass, and one that scores lower
  is dropped. Only folding can lower it, and that never parts nodes that the passes put together.
- **Only bad input is refused, and it always is.** That means a bad weight, resolution or tolerance,
  too many nodes, an unknown or a repeated node, or a start that crosses a border. A refused edge
  changes nothing.
- **A search ends and doesn't panic,** if the same is true of your callback and memory doesn't run out.

The proofs are checked for Int and Text nodes, and rely on the claims of Stet's own libraries. In them,
a score is whatever the package computes. The rule on folding is proved in core/, and handing its
result on to you is only tested. That all of `find_tiers_while` ends without a panic is proved only
for the default `least_size`.

### What's only tested
- **The communities are good ones.** The proofs would allow a search that did nothing. The tests expect
  the best answers for small graphs, and groups that were planted among 100,000 nodes.
- **Scores follow the [formulas](#scores),** to 15 digits on small graphs whose weights are up to 10^100
  apart, so a pass is dropped only if it's really worse. Splitting your start into pieces doesn't
  lower its score, and the tiers' weights are right.
- **The same input and seed give the same answer,** to the last bit. The compiler also checks that a
  search reads no clock or outside randomness of its own. Adding a resolution to the end of the list
  changes no earlier tier.
- **Tier 0 begins from your start.** Without borders or folding, it's the same as an ordinary search.
- **A later tier's passes split a community only if that raises the score,** so a tie stays whole.
  Once it's folded, a split may tie, or lose up to 10^-12 of the weight that it cuts.
- **Folding joins the right communities,** as judged by a slow, exact model.
- **A search stops just when it should,** and a refusal names the right fault and place.
- **A pass takes roughly linear time,** however many communities or borders there are. Folding is quick
  for any least size, and a stopped search returns promptly.
- **A program that adds the package can be released.** Run slow/importer.sh to check that.

## Reference
A node can be of any type that could be a Map's key and owns its data, so use Text and not Str.
Weights are positive and finite. Repeated edges add up, and self-loops are allowed.

| On a `Graph` | What it does |
|-|-|
| `add_edge(a, b, weight = 1.0)`, `add_node(node)` | Adds an edge with its ends, or a lone node. |
| `find_communities(options, start)` | Returns a `Clustering`. Both arguments are optional. `start` lists communities to begin from, and a node that it leaves out begins alone. |
| `find_tiers(resolutions, options, start, borders, least_size)` | Returns a list of `Tier`s. Only `resolutions` is required, and the options' resolution is ignored. |
| `find_communities_while(options, start, should_continue)` | Asks your callback before each pass, as in `_ => Clock.monotonic() < deadline`. |
| `find_tiers_while(resolutions, options, start, borders, should_continue, least_size)` | Does the same for tiers. After a no, that tier keeps what it has, and the later ones repeat it. A tier is folded only if it ran a pass. |
| `score(communities, options)` | Scores any partition, just as a search would. |

Bad input fails with a `GraphError` or an `InputError`. Bad resolutions, bad borders and a start that
crosses one fail with a `TierError`.

| On an answer | What it gives |
|-|-|
| `communities()`, `community_of(node)` | The lists of nodes, or the position of one node's list. |
| `score()`, `scores` | The whole graph's score, and those before the first pass and after each one. Folding isn't a pass, so it doesn't change `scores` or `has_converged`. |
| `has_converged` | Whether the last pass gained no more than the tolerance. It's false if you stopped the search. |
| `level_count()`, `communities_at(level)`, `community_at(level, node)` | A `Clustering`'s levels. |
| `resolution`, `summaries[community]` | A `Tier`'s resolution, and a community's `parent` (none in tier 0), `own_weight` and `leaving_weight`. |

| Option | Default | Meaning |
|-|-|-|
| `objective` | `:modularity` | The score to raise, which can also be `:constant_potts`. |
| `resolution` | `1.0` | It has to be at least 0. |
| `seed` | `0` | Another seed may give another answer. |
| `tolerance` | `0.0001` | A search, or one tier, ends when a pass raises the score by no more than this share of it. |
| `max_passes` | none | A search, or one tier, also ends after this many passes. |

### Scores
Say that a community has `n` nodes, whose weighted degrees add up to `K`, and that its own edges weigh
`e`. All the graph's edges weigh `m`, and the resolution is `γ`. Each score is a sum over the
communities.
- **Modularity** adds up `e/m − γ (K/2m)²`. The unit of weight doesn't matter. In a large graph it
  tends to merge small groups.
- **The constant Potts model** adds up `e − γ n(n − 1)/2`, and has no such bias. Set `γ` well below a
  typical edge's weight. With weights of 1, the default of 1 leaves every node alone.

## Limits
**A converged answer can be far from the best.** Take two cliques of 20 with weights of 1, and join
each node to its twin in the other by an edge of 1.1. With each seed from 0 to 99, the search pairs up
the twins and scores 0.005, where the two cliques score 0.445. So if you suspect some groups, compare
them by `graph.score`, or pass them as the `start`.

**The rule on ties is about a whole community.** When a split gains overall, a tied group inside it may
come apart too. Take a clique of seven with weights of 0.1, one of whose nodes has an edge of 0.01 to a
pair joined by 1. By the constant Potts model at 0 and 0.1, tier 1 has the pair and seven single nodes.

**Self-loops and very heavy edges can end a search or a tier after one pass,** since `tolerance` is a
share of the whole score. Lower it for such a graph.

**A tolerance of 0 can take thousands of passes,** and more as the graph grows. One path of 20,000 nodes
with rising weights takes 2,768, where the default takes 27 and scores 2.5% less. Bound the passes by
`max_passes` or a callback.

**Large graphs take a while.** These are rough figures, for one core and a million nodes. Ten million
edges with clear communities take 10 to 20 seconds and under 1 GB. Three million random edges keep
gaining slightly, and take about two minutes unless you raise `tolerance` or set `max_passes`.
- A tier takes about as long as an ordinary search, though a later tier's first pass counts as two.
- Folding a tier usually takes less than one pass, but took six on a graph that was built to slow it.
- Weights that span hundreds of orders of magnitude can make modularity three times as slow.

To time your own machine, run `stet build test/large_graphs.stet -o tmp/large && tmp/large 100000`. It
searches six shapes of graph with that many nodes and checks the answers, which takes under a minute.
With a million nodes, it takes roughly eight minutes.

**A deadline can be overrun,** because your callback is only asked between passes. After a no, the
stopped tier may still be folded, and the later ones are copied and scored, which grows with the nodes
times the resolutions that are left. With 200,000 nodes, two million edges and 50 resolutions, that
copying takes about one pass. There, leave time for three or four passes in all, and for folding.

**Some mistakes panic.** Those are asking for a level that doesn't exist, and giving a negative
`least_size` or `max_passes`. A score or a total weight that's too large for a float is an infinity.

**Your first `stet release` can take a few minutes,** since it checks the package's guards again for
your node type. `stet add` mentions two loops that may not end, because it doesn't use the claims that
prove that they do.
