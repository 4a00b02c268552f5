// Graphs whose best tiers are known, seen as a user of the package sees them.

import leiden { Graph, Options, Place, Summary, TierProgress }
import ./helpers { graph_of, potts, weights_in, written }

// Two triangles, joined by an edge that's heavier than the others at its ends.
fn triangles() -> Graph<Text> {
  graph_of([
    ("a", "b", 8.0),
    ("a", "c", 4.0),
    ("b", "c", 4.0),
    ("c", "d", 6.0),
    ("d", "e", 4.0),
    ("d", "f", 4.0),
    ("e", "f", 8.0),
  ])
}

test "each tier splits the one before, where a separate search wouldn't nest" {
  options = potts(each(0..100))
  tiers = triangles().find_tiers([0.25, 1.0, 5.0, 9.0], options)
  expect written(tiers) == ["abcdef", "abc def", "ab c d ef", "a b c d e f"]
  expect tiers.map(tier => tier.resolution) == [0.25, 1.0, 5.0, 9.0]
  expect tiers.map(tier => tier.score()) == [34.25, 26.0, 6.0, 0.0]
  expect tiers[1..].map(tier => tier.scores[0]) == [23.0, 2.0, -2.0]
  expect tiers.all(tier => tier.has_converged)
  expect tiers[2].community_of("d") == 2 and tiers[2].community_of("z") is none

  separate = triangles().find_communities(Options { ..options, resolution: 5.0 })
  expect separate.communities() == [["a", "b"], ["c", "d"], ["e", "f"]]
}

test "modularity is that of the whole graph, and a tier that splits nothing is reported" {
  graph = graph_of([
    ("a", "b", 1.0),
    ("a", "c", 1.0),
    ("b", "c", 1.0),
    ("c", "d", 1.0),
    ("d", "e", 1.0),
    ("d", "f", 1.0),
    ("e", "f", 1.0),
    ("x", "y", 93.0),
  ])

  tiers = graph.find_tiers([1.0, 2.0, 5.0], Options { seed: each(0..100) })
  expect written(tiers) == ["abcdef xy", "abcdef xy", "abc def x y"]
  for at, score in [0.1302, -0.7396, -2.1145] { expect tiers[at].score().is_near(score, 1e-15) }
}

test "with no passes, every tier is the start's connected pieces" {
  options = Options { ..potts(each(0..100)), max_passes: 0 }
  tiers = triangles().find_tiers([0.25, 1.0, 5.0], options, [["a", "b", "e", "f"]])
  expect written(tiers) == ["ab c d ef", "ab c d ef", "ab c d ef"]
  expect tiers.map(tier => tier.scores) == [[15.5], [14.0], [6.0]]
  expect not tiers.any(tier => tier.has_converged)
}

test "a graph with no nodes has tiers with no communities" {
  options = Options { objective: each(leiden.Objective.all), seed: each(0..100) }
  tiers = graph_of([]).find_tiers([1.0, 4.0], options)
  expect tiers.size == 2
    and tiers.all(tier => tier.communities().is_empty() and tier.score() == 0.0)
}

test "resolutions have to be finite, at least 0 and rising" {
  graph = triangles()
  expect graph.find_tiers([]) fails :no_resolutions
  expect graph.find_tiers([each(-1.0, F64.nan(), F64.infinity())]) fails :bad_resolution_at(0)
  expect graph.find_tiers([1.0, 1.0]) fails :bad_resolution_at(1)
  expect graph.find_tiers([2.0, 1.0]) fails :bad_resolution_at(1)
  expect graph.find_tiers([0.5, each(F64.nan(), F64.infinity())]) fails :bad_resolution_at(1)
  expect graph.find_tiers([1.0, 3.0, 2.0, -1.0]) fails :bad_resolution_at(2)
  expect graph.find_tiers([0.0, 5e-324, F64.max_value()]).size == 3
}

test "the options' resolution is ignored, but their tolerance and the start are checked" {
  graph = triangles()
  options = Options { ..potts(0), resolution: each(9.0, -1.0, F64.nan()) }
  expect written(graph.find_tiers([1.0], options)) == ["abc def"]
  expect graph.find_tiers([1.0], Options { tolerance: -1.0 }) fails :bad_tolerance(_)
  expect graph.find_tiers([1.0], start: [["z"]]) fails :unknown_node(_)
  expect graph.find_tiers([1.0], start: [["a"], ["a"]]) fails :repeated_node(_)
}

test "no community crosses a border" {
  tiers = triangles().find_tiers([0.25, 5.0], potts(each(0..100)), borders: [["c", "d"]])
  expect written(tiers) == ["ab cd ef", "ab cd ef"]
  expect tiers.map(tier => tier.score()) == [21.25, 7.0]
}

test "the nodes that are left out are one group, an empty one is ignored, and one may be in pieces" {
  graph = triangles()
  expect written(graph.find_tiers([0.25], potts(0), borders: [[]])) == ["abcdef"]
  expect written(graph.find_tiers([0.25], potts(0), borders: [["a"]])) == ["a bcdef"]
  expect written(graph.find_tiers([0.25], potts(0), borders: [[], ["f", "a"]])) == ["a bcde f"]
}

test "bad borders are refused with their place, and so is a start that crosses one" {
  graph = triangles()
  expect graph.find_tiers([1.0], borders: [["z"]]) fails :unknown_border_node(Place {
    community: 0,
    position: 0,
  })

  expect graph.find_tiers([1.0], borders: [["a"], ["b", "a"]]) fails :repeated_border_node(Place {
    community: 1,
    position: 1,
  })

  start: List<List<Text>> = [["e", "f"], ["a", "b", "c"]]
  expect graph.find_tiers([1.0], Options {}, start, [["c", "d"]]) fails :crosses_border(Place {
    community: 1,
    position: 2,
  })

  // No edge joins these two, and empty lists still count in the place.
  expect graph.find_tiers([1.0], Options {}, [[], ["f", "a"]], [["a"]]) fails :crosses_border(
    Place { community: 1, position: 1 }
  )
}

test "faults are reported in order: resolutions, tolerance, borders, start and crossing" {
  graph = graph_of([("a", "b", 1.0)])
  var options = Options { tolerance: -1.0, seed: each(0..100) }
  var start: List<List<Text>> = [["a", "b"], ["y"]], borders: List<List<Text>> = [["a"], ["z"]]
  expect graph.find_tiers([2.0, 1.0], options, start, borders) fails :bad_resolution_at(1)
  expect graph.find_tiers([1.0, 2.0], options, start, borders) fails :bad_tolerance(_)

  options.tolerance = 0.0
  expect graph.find_tiers([1.0, 2.0], options, start, borders) fails :unknown_border_node(Place {
    community: 1,
    position: 0,
  })

  borders = [["a"]]
  expect graph.find_tiers([1.0, 2.0], options, start, borders) fails :unknown_node(Place {
    community: 1,
    position: 0,
  })

  start = [["a", "b"]]
  expect graph.find_tiers([1.0, 2.0], options, start, borders) fails :crosses_border(Place {
    community: 0,
    position: 1,
  })
}

test "an edge that crosses a border counts in the scores and the weights" {
  graph = graph_of([("a", "b", 1.0), ("b", "c", 6.0), ("c", "d", 1.0)])
  tiers = graph.find_tiers([1.0, 5.0], Options { seed: each(0..100) }, borders: [["a", "b"]])
  expect written(tiers) == ["ab cd", "a b c d"]
  expect tiers.map(tier => tier.score()) == [-0.25, -1.953125]
  expect weights_in(tiers[0]) == [(1.0, 6.0), (1.0, 6.0)]
  expect weights_in(tiers[1]) == [(0.0, 1.0), (0.0, 7.0), (0.0, 7.0), (0.0, 1.0)]
  expect tiers[1].summaries.map(summary => summary.parent) == [0, 0, 1, 1]
}

test "an answer stays as it was when its graph grows" {
  var graph = graph_of([("a", "b", 1.0)])
  options = Options { seed: each(0..100) }
  (found, tiers) = (graph.find_communities(options), graph.find_tiers([1.0, 3.0], options))
  graph.add_edge("b", "c", 5.0)
  expect found.communities() == [["a", "b"]] and found.score() == 0.0
  expect written(tiers) == ["ab", "a b"] and tiers.map(tier => tier.score()) == [0.0, -1.5]
  expect found.community_of("c") is none and tiers.all(tier => tier.community_of("c") is none)

  again = graph.find_communities(options)
  expect again.communities() == [["a", "b", "c"]] and again.score() == 0.0
}

test "after the callback says no, the later tiers repeat the one that it stopped" {
  var seen = List<TierProgress>()
  tiers = triangles().find_tiers_while([0.25, 1.0, 5.0], potts(each(0..100)), [], [], progress => {
    seen.push(progress)
    progress.tier == 0
  })

  expect seen.last() == TierProgress { tier: 1, pass_count: 0, score: 23.0 }
  expect written(tiers) == ["abcdef", "abcdef", "abcdef"]
  expect tiers.map(tier => tier.score()) == [34.25, 23.0, -37.0]
  expect tiers.map(tier => tier.has_converged) == [true, false, false]
}

test "each community has a parent, and the weights of its own edges and of those that leave it" {
  tiers = triangles().find_tiers([0.25, 1.0, 5.0, 9.0], potts(each(0..100)))
  expect tiers[0].summaries == [Summary { parent: none, own_weight: 38.0, leaving_weight: 0.0 }]
  expect tiers[2].summaries.map(summary => summary.parent) == [0, 0, 1, 1]
  expect weights_in(tiers[2]) == [(8.0, 8.0), (0.0, 14.0), (0.0, 14.0), (8.0, 8.0)]
}

test "a self-loop counts once" {
  graph = graph_of([("a", "a", 3.0), ("a", "b", 2.0)])
  tiers = graph.find_tiers([1.0, 4.0], potts(each(0..100)))
  expect written(tiers) == ["ab", "a b"] and tiers.map(tier => tier.score()) == [4.0, 3.0]
  expect weights_in(tiers[0]) == [(5.0, 0.0)] and weights_in(tiers[1]) == [(3.0, 2.0), (0.0, 2.0)]
}

test "a weight that overflows is infinity, and a tiny one beside it is kept" {
  (huge, tiny, infinity) = (F64.max_value(), 5e-324, F64.infinity())
  graph = graph_of([("a", "b", huge), ("a", "b", huge), ("b", "c", tiny), ("c", "c", tiny)])
  expect weights_in(graph.find_tiers([1.0], potts(0), borders: [["c"]])[0])
    == [(infinity, tiny), (tiny, tiny)]
  expect weights_in(graph.find_tiers([1.0], potts(0), borders: [["a"], ["b"]])[0])
    == [(0.0, infinity), (0.0, infinity), (tiny, tiny)]
}
