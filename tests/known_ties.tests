// Communities that score exactly the same whole as split, seen as a user of the package sees them.

import leiden { Graph, Options, Summary, Tier }
import ./helpers { potts, written }

fn clique(size: Int, weight: F64) -> Graph<Text> {
  var graph = Graph<Text>.new()
  for a in 0..size {
    for b in a + 1..size { graph.add_edge("{a}", "{b}", weight) }
  }

  graph
}

// Each node has an edge to each node on the other side.
fn two_sides(side: Int, weight: F64) -> Graph<Text> {
  var graph = Graph<Text>.new()
  for a in 0..side {
    for b in side..2 * side { graph.add_edge("{a}", "{b}", weight) }
  }

  graph
}

fn counts(tiers: [Tier<Text>]) -> List<Int> { tiers.map(tier => tier.communities().size) }

test "a clique stays whole when the resolution reaches its weight" {
  (size, weight, score) = each((7, 0.1, 1.05), (11, 0.3, 8.25), (19, 0.7, 59.85))
  tiers = clique(size, weight).find_tiers([weight / 2.0, weight], potts(each(0..100)))
  expect counts(tiers) == [1, 1]
  expect tiers[0].score().is_near(score, 1e-12) and tiers[1].score() == 0.0
}

test "two sides stay whole when pairs would have the same modularity" {
  tiers = two_sides(31, 1.0).find_tiers([0.5, 1.0], Options { seed: each(0..100) })
  expect counts(tiers) == [1, 1] and tiers.map(tier => tier.score()) == [0.5, 0.0]
  expect tiers[1].summaries == [Summary { parent: 0, own_weight: 961.0, leaving_weight: 0.0 }]
}

test "a tie stays whole in any unit of weight" {
  graph = two_sides(9, each(1.0, 2.0, 3.0, 0.1))
  expect counts(graph.find_tiers([0.5, 1.0], Options { seed: each(0..100) })) == [1, 1]
}

test "a tie stays whole while another community splits" {
  var graph = clique(7, 0.1)
  for (a, b, weight) in [("a", "b", 1.0), ("c", "d", 1.0), ("b", "c", 0.3)] {
    graph.add_edge(a, b, weight)
  }

  tiers = graph.find_tiers([0.05, 0.1], potts(each(0..100)))
  expect written(tiers) == ["0123456 abcd", "0123456 ab cd"]
  expect tiers[0].score().is_near(3.05, 1e-14) and tiers[1].score().is_near(1.8, 1e-14)
  expect tiers[1].summaries.map(summary => summary.parent) == [0, 1, 1]
}

test "a tied group may come apart when its community's split gains overall" {
  var graph = clique(7, 0.1)
  graph.add_edge("0", "a", 0.01)
  graph.add_edge("a", "b", 1.0)
  expect written(graph.find_tiers([0.0, 0.1], potts(each(0..100))))
    == ["0123456ab", "0 1 2 3 4 5 6 ab"]
}

test "a split with a small but clear gain is made, just past a tie" {
  tiers = clique(7, 0.1).find_tiers([0.05, 0.1, 0.1000001], potts(each(0..100)))
  expect counts(tiers) == [1, 1, 7]
  expect tiers[2].scores[0].is_near(-0.0000021, 1e-15) and tiers[2].score() == 0.0
}

// These sums drift so far that moving a single node looks like a gain.
test "a tie stays whole when its weight is spread over a great many edges" {
  (weight, edge_count) = (each(0.1, 0.3, 0.7), 1 << 18)
  var graph = Graph<Text>.new()
  for _ in 0..edge_count { graph.add_edge("a", "b", weight) }
  (options, resolution) = each((potts(0), weight * F64(edge_count)), (Options {}, 2.0))
  expect counts(graph.find_tiers([0.0, resolution], options)) == [1, 1]
}
