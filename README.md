# leiden
A Stet package that finds communities in a weighted, undirected graph: groups of nodes that are more
tightly linked to each other than to the rest. It uses the Leiden algorithm (Traag, Waltman and van
Eck, 2019). It looks for a good partition, and doesn't promise the best.

Add it to your project with `stet add PATH_TO_THIS_FOLDER graphs/leiden`, and then:

```stet
import graphs/leiden { Graph, Options }

fn main() {
  var graph = Graph<Text>.new()
  for (a, b) in [("ann", "bo"), ("bo", "cy"), ("cy", "ann"), ("di", "ed"), ("ed", "flo")] {
    graph.add_edge(a, b, 2.0)
  }

  graph.add_edge("cy", "di", 0.5)

  found = graph.find_communities(Options { resolution: 1.0, seed: 42 })
  for members in found.communities() { Console.print(members.join(" ")) }
  Console.print("modularity {found.score().to_fixed(3)}")
}
```
```text
ann bo cy
di ed flo
modularity 0.434
```

demo/main.stet goes on to starting partitions and levels.

## Calls
A node can be of any type that could be a Map's key and owns its data, so use Text and not Str.
Weights are positive and finite. Repeated edges add up, and self-loops are allowed.

| On a `Graph` | What it does |
|-|-|
| `add_edge(a, b, weight = 1.0)` | Adds an edge, and either end that's new. |
| `add_node(node)` | Adds a node that may have no edges. |
| `find_communities(options, start)` | Returns a `Clustering`. Both arguments are optional. `start` is a list of communities to begin from, and a node that it leaves out begins alone. |
| `find_communities_while(options, start, should_continue)` | The same, but asks before each pass, as in `_ => Clock.monotonic() < deadline`. |
| `score(communities, options)` | Scores any partition. |

| On a `Clustering` | What it gives |
|-|-|
| `communities()`, `community_of(node)` | The answer, as lists of nodes or as one node's position among those lists. |
| `level_count()`, `communities_at(level)`, `community_at(level, node)` | The nested levels. Level 0 is the finest, and the last is the answer. |
| `score()`, `scores` | The answer's score, and the scores before the first pass and after each one. |
| `has_converged` | False if you stopped the search early. |

| Option | Default | Meaning |
|-|-|-|
| `objective` | `:modularity` | Or `:constant_potts`. |
| `resolution` | `1.0` | At least 0. A higher one gives more and smaller communities. |
| `seed` | `0` | Another seed may give another answer. |
| `tolerance` | `0.0001` | The search ends when a pass raises the score by no more than this share of it. |
| `max_passes` | none | The search also ends after this many passes. |

## Scores
Say that a community has `n` nodes, whose weighted degrees add up to `K`, and that its own edges
weigh `e`. All the graph's edges weigh `m`, and the resolution is `γ`. Each score is a sum over the
communities:

- **Modularity** adds up `e/m − γ (K/2m)²`. The unit of weight doesn't matter. In a large graph it
  tends to merge small groups.
- **The constant Potts model** adds up `e − γ n(n − 1)/2`, and has no such bias. Here `γ` is the
  weight that a community needs for each pair of its nodes, so set it well below a typical edge's
  weight. With weights of 1, the default of 1 leaves every node alone.

Self-loops and very heavy edges can make up most of a score. `tolerance` is a share of the whole, so
lower it for such a graph, or the search may end after one pass.

## Speed
Each sweep over the nodes takes time in proportion to the nodes and edges. On one core, a million
nodes with ten million edges and clear communities take 2 passes, about 10 seconds and under 1 GB.
A graph with little structure keeps gaining slightly: a million nodes with three million random edges
take 69 passes and 100 seconds, so raise `tolerance` or set `max_passes` if that's too long. To time
your own machine, run `stet build test/large_graphs.stet -o tmp/large && tmp/large 1000000`.
Scores are added up exactly, so with weights that are spread over hundreds of orders of magnitude, a
search by modularity can take three times as long.

## What's proved
Of every search, however many passes it ran and wherever your callback stopped it:
- Every community, at every level, is connected through its own edges.
- Each community lies wholly inside one at the next level, and no level repeats the one before.
- Each node is in exactly one community at each level, and the lists agree with the lookups.
- `score()` is the score of the communities that you get, to the last bit.
- The search begins from your `start`, split just as far as it must be to be connected. `scores[0]`
  is the score of those pieces, and with no passes they're the answer.
- The scores never fall. This holds because it's checked on every pass: one that scores lower, as
  rounding can make it, is dropped.
- No pass that ran scored more than the answer. The levels are those of the pass that was kept, each
  split just as far as it must be. These two are proved of core/search.stet, and handing its result
  on to you is only tested.
- It's refused just when the resolution or the tolerance is bad, or `start` has an unknown or a
  repeated node.
- It ends and doesn't panic, if the same is true of your callback and memory doesn't run out.

Also:
- `add_edge` records just the edge that it was given, or fails and changes nothing. It fails just
  when the weight is bad or the new ends would exceed the limit on nodes.
- No index, sum or conversion in the package can fail, unless you ask for a level that doesn't exist.
- The compiler checks that `find_communities` reads no clock, outside randomness or other port.

The proofs are checked for nodes that are Int or Text. That `Graph.score` of the returned lists gives
`score()` again is checked for Text alone. They rely on the claims of Stet's own union-find, Set and
random numbers. In them, a score is whatever core/scoring.stet computes.

Your own `stet release` checks the package's guards again, for your node type. The first one can
take a minute or so for that. `stet add` mentions two loops that may not end, because it
doesn't use the claims that prove that they do.

## What's only tested
- A score is right to 15 digits, and the better of two partitions never scores lower, so a pass is
  dropped only if it really is worse. This is tested against exact arithmetic, on small graphs whose
  weights are up to 10^100 apart.
- Scores match their textbook definitions, and neither a pass nor splitting the start lowers the
  textbook score, apart from rounding. This is tested on generated graphs of up to 24 nodes, and on
  six shapes of 100,000 nodes with varied weights and a poor start. With weights from the smallest
  float to the largest, passes are judged by the package's own score.
- The communities are good ones. The proofs would allow passes that changed nothing. The tests expect
  the karate club's best partition, the cliques of a ring, and groups that were planted among 100,000
  nodes.
- The search stops when `tolerance`, `max_passes` or your callback says to, and no sooner.
- The same input and seed give the same answer. Six answers are recorded, down to the bits of their
  scores, and both plain and optimized builds have to repeat them.
- A pass takes roughly linear time. It's timed on six shapes, at three sizes up to 130,000 nodes, with
  three sets of options, and may take about three times as long as the slowest that was measured.
- A program can add the package and be released, with its own callback and six types of node. That's
  slow/importer.sh, which the gate doesn't run.
