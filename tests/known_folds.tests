// Graphs whose folded tiers are known, seen as a user of the package sees them.

import leiden { Graph, Options }
import ./helpers { graph_of, potts, weights_in, written }

// Two triangles, and a node x that's too loosely tied to join either.
fn with_crumb(x_to_d: F64 = 1.5, first_node: Str = "a") -> Graph<Text> {
  var graph = Graph<Text>.new()
  graph.add_node(first_node)
  for (a, b) in [("a", "b"), ("a", "c"), ("b", "c"), ("d", "e"), ("d", "f"), ("e", "f")] {
    graph.add_edge(a, b, 4.0)
  }

  for (node, weight) in [("a", 1.0), ("b", 1.0), ("d", x_to_d)] {
    graph.add_edge("x", node, weight)
  }

  graph
}

test "a least size of 0 or 1 folds nothing, and nor does leaving it out" {
  options = potts(each(0..100))
  tiers = with_crumb().find_tiers([1.0], options, least_size: each(0, 1))
  expect written(tiers) == ["abc def x"] and tiers[0].score() == 18.0
  expect written(with_crumb().find_tiers([1.0], options)) == ["abc def x"]
  expect written(with_crumb().find_tiers_while([1.0], options, _ => true)) == ["abc def x"]
}

test "a tiny community joins the neighbor with which it shares the most in total" {
  tiers = with_crumb().find_tiers([1.0], potts(each(0..100)), least_size: each(2, 3))
  expect written(tiers) == ["abcx def"] and tiers[0].score() == 17.0
  expect weights_in(tiers[0]) == [(14.0, 1.5), (12.0, 1.5)]
  expect tiers[0].scores.last() == 18.0 and tiers[0].has_converged
}

test "a tie goes to the earlier neighbor, and folded communities are numbered afresh" {
  options = potts(each(0..100))
  tied = with_crumb(2.0).find_tiers([1.0], options, least_size: 2)
  expect written(tied) == ["abcx def"] and tied[0].score() == 17.0

  tiers = with_crumb(2.5, first_node: "x").find_tiers([1.0], options, least_size: 2)
  expect written(tiers) == ["xdef abc"] and tiers[0].score() == 17.5
  expect tiers[0].community_of("d") == 0 and tiers[0].community_of("a") == 1
}

test "a tie goes to the smaller neighbor, even if it's the later one" {
  graph = graph_of([
    ("a", "b", 4.0),
    ("a", "c", 4.0),
    ("b", "c", 4.0),
    ("p", "q", 4.0),
    ("x", "a", 0.5),
    ("x", "p", 0.5),
  ])

  tiers = graph.find_tiers([1.0], potts(each(0..100)), least_size: 2)
  expect written(tiers) == ["abc pqx"] and tiers[0].score() == 10.5
  expect weights_in(tiers[0]) == [(12.0, 0.5), (4.5, 0.5)]
}

test "the smallest goes first, and a joined community that's still tiny is folded too" {
  graph = graph_of([
    ("a", "b", 8.0),
    ("a", "c", 8.0),
    ("b", "c", 8.0),
    ("p", "q", 4.0),
    ("p", "a", 2.0),
    ("x", "q", 0.5),
  ])

  options = potts(each(0..100))
  expect written(graph.find_tiers([1.0], options)) == ["abc pq x"]
  once = graph.find_tiers([1.0], options, least_size: 3)
  expect written(once) == ["abc pqx"] and once[0].score() == 22.5
  twice = graph.find_tiers([1.0], options, least_size: 4)
  expect written(twice) == ["abcpqx"] and twice[0].score() == 15.5
}

test "a tiny community with nowhere to go stays, however large the least size" {
  var graph = with_crumb()
  graph.add_edge("u", "v", 4.0)
  graph.add_node("z")
  options = potts(each(0..100))
  small = graph.find_tiers([1.0], options, least_size: 3)
  expect written(small) == ["abcx def uv z"] and small[0].score() == 20.0
  large = graph.find_tiers([1.0], options, least_size: each(100, 1 << 56))
  expect written(large) == ["abcdefx uv z"] and large[0].score() == 9.5
  expect written(graph_of([]).find_tiers([1.0, 2.0], options, least_size: 3)) == ["", ""]
}

test "the next tier begins from the folded communities" {
  tiers = with_crumb().find_tiers([0.0625, 1.0, 2.0], potts(each(0..100)), least_size: 2)
  expect written(tiers) == ["abcdefx", "abcx def", "abcx def"]
  expect tiers.map(tier => tier.score()) == [26.1875, 17.0, 8.0]
  expect tiers[1].summaries.map(summary => summary.parent) == [0, 0]
  expect tiers[2].summaries.map(summary => summary.parent) == [0, 1]
  expect tiers[1].scores[0] == 6.5 and tiers[1].scores.last() == 18.0
  expect tiers[2].scores[0] == 8.0 and tiers[2].scores.last() == 12.0
}

test "a tier that ran no pass isn't folded" {
  options = Options { ..potts(each(0..100)), max_passes: 0 }
  tiers = with_crumb().find_tiers([1.0], options, least_size: 2)
  expect written(tiers) == ["a b c d e f x"] and tiers[0].score() == 0.0
}

test "after a no at once, every tier is the start's pieces, unfolded" {
  graph = graph_of([("a", "b", 4.0), ("b", "c", 1.0), ("c", "d", 2.0)])
  (resolutions, options) = ([1.0, 4.0, 1024.0], potts(each(0..100)))
  tiers = graph.find_tiers_while(resolutions, options, [["a", "b", "d"]], [], _ => false, 3)
  expect written(tiers) == ["ab c d", "ab c d", "ab c d"]
  expect tiers.map(tier => tier.score()) == [3.0, 0.0, -1020.0]
  expect tiers.all(tier => weights_in(tier) == [(4.0, 1.0), (0.0, 3.0), (0.0, 2.0)])
  expect tiers[1..].all(tier => tier.summaries.map(summary => summary.parent) == [0, 1, 2])
  expect not tiers.any(tier => tier.has_converged)
}

test "a tier that was stopped early is folded" {
  var ask_count = 0
  tiers = with_crumb().find_tiers_while([1.0, 2.0], potts(each(0..100)), least_size: 2, _ => {
    ask_count += 1
    ask_count == 1
  })

  expect written(tiers) == ["abcx def", "abcx def"] and ask_count == 2
  expect tiers.map(tier => tier.score()) == [17.0, 8.0]
  expect tiers.map(tier => tier.scores) == [[0.0, 18.0], [8.0]]
  expect not tiers.any(tier => tier.has_converged)
}

test "a heavy self-loop doesn't keep a node from being folded" {
  var graph = with_crumb()
  graph.add_edge("x", "x", 12.5)
  tiers = graph.find_tiers([1.0], Options { seed: each(0..100) }, least_size: 2)
  expect written(tiers) == ["abcx def"] and weights_in(tiers[0]) == [(26.5, 1.5), (12.0, 1.5)]
  expect tiers[0].score().is_near(0.396796875, 1e-15)
  expect tiers[0].scores.last() is some(last) and last.is_near(0.578359375, 1e-15)
}

test "folding may lower the score below the start's" {
  start: List<List<Text>> = [["a", "b", "c"], ["d", "e", "f"]]
  tier = with_crumb().find_tiers([1.0], potts(each(0..100)), start, least_size: 2)[0]
  expect tier.scores == [18.0, 18.0] and tier.score() == 17.0
}

test "no fold crosses a border" {
  (graph, options) = (with_crumb(), potts(each(0..100)))
  expect written(graph.find_tiers([1.0], options, [], [["a", "b", "c"]], 2)) == ["abc defx"]
  expect written(graph.find_tiers([1.0], options, [], [["x"]], 2)) == ["abc def x"]
}

test "no fold leaves its parent, even for a heavier neighbor" {
  // At the first resolution, x is worth adding to a pair but not to a triangle.
  graph = graph_of([
    ("a", "b", 8.0),
    ("a", "c", 8.0),
    ("b", "c", 8.0),
    ("p", "q", 8.0),
    ("x", "a", 2.75),
    ("x", "p", 2.5),
  ])

  options = potts(each(0..100))
  expect written(graph.find_tiers([1.0, 2.0], options)) == ["abc pqx", "abc pq x"]
  expect written(graph.find_tiers([1.0, 2.0], options, least_size: 2)) == ["abc pqx", "abc pqx"]
}
