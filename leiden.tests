import ./core/samples { extreme_sample, is_nested, sample, uneven_sample }
import ./tests/drawn_graphs { Stop, graph_of, labels_at, options_of, start_of }

import random

test "nodes are numbered in the order that they first appear" {
  var graph = Graph<Text>.new()
  graph.add_node("cy")
  graph.add_edge("ann", "bo", 2.5)
  graph.add_edge("bo", "cy")
  graph.add_node("ann")
  expect graph.node_count() == 3 and graph.edge_count() == 2
  expect graph.edges == [Edge { a: 1, b: 2, weight: 2.5 }, Edge { a: 2, b: 0, weight: 1.0 }]
}

test "a weight that isn't positive and finite is refused, and adds no node" {
  var graph = Graph<Text>.new()
  weight = each(0.0, -0.0, -1.0, F64.nan(), F64.infinity(), -F64.infinity())
  expect graph.add_edge("ann", "bo", weight) fails :bad_weight(_)
  expect graph.node_count() == 0 and graph.edge_count() == 0
}

test "a graph that's full, or nearly, takes an edge just if its ends fit" {
  nodes = Set.of([0, 1, 2])
  (a, b, limit) = (each(0..5), each(0..5), each(3..=5))
  expect has_room_for(nodes, a, b, limit) == (nodes.union(Set.of([a, b])).size <= limit)
}

test "levels are connected and nest, however early the run stops" (seed: Int, stop: Stop) {
  drawn = sample(seed)
  found = graph_of(drawn).find_communities(options_of(drawn, seed, stop), start_of(drawn))
  levels = List.filled_by(found.level_count(), level => labels_at(found, level, drawn))
  expect levels.all(labels => drawn.is_connected(labels))
  for at in 1..levels.size {
    expect is_nested(levels[at - 1], levels[at]) and levels[at - 1] != levels[at]
  }

  expect found.communities() == found.communities_at(levels.size - 1)
  expect found.community_of("n0") == found.community_at(levels.size - 1, "n0")
}

test "scores never fall, and the last is the answer's" (seed: Int, stop: Stop) {
  drawn = sample(seed)
  graph = graph_of(drawn)
  options = options_of(drawn, seed, stop)
  found = graph.find_communities(options, start_of(drawn))
  var before = drawn.score(drawn.labels)
  for score in found.scores {
    expect score >= before - drawn.rounding()
    before = score
  }

  answer = labels_at(found, found.level_count() - 1, drawn)
  expect found.score().is_near(drawn.score(answer), drawn.rounding())
  expect found.score() == graph.score(found.communities(), options)
}

test "the same input and seed give the same answer" (seed: Int) {
  drawn = sample(seed)
  options = options_of(drawn, seed, :when_done)
  first = graph_of(drawn).find_communities(options, start_of(drawn))
  second = graph_of(drawn).find_communities(options, start_of(drawn))
  expect first.levels == second.levels and first.scores == second.scores
}

test "a limit on passes stops the same search after just that many" {
  var graph = Graph<Int>.new(), rng = random.new(1)
  for _ in 0..1200 { graph.add_edge(rng.below(400), rng.below(400)) }
  whole = graph.find_communities(Options { tolerance: 0.0 })
  expect whole.scores.size > 6

  limit = each(0..5)
  found = graph.find_communities(Options { tolerance: 0.0, max_passes: limit })
  expect found.scores == whole.scores[..limit + 1] and not found.has_converged
}

test "the seed decides where a cycle is cut" {
  var graph = Graph<Int>.new(), answers = Set<List<List<Int>>>()
  for node in 0..30 { graph.add_edge(node, (node + 1) % 30) }
  for seed in 0..5 {
    answers.add(graph.find_communities(Options { seed }).communities())
  }

  expect answers.size > 1
}

test "weights and resolutions of wildly different sizes break no rule" (seed: Int) {
  drawn = extreme_sample(seed)
  found = graph_of(drawn).find_communities(options_of(drawn, seed, :when_done), start_of(drawn))
  expect drawn.is_connected(labels_at(found, found.level_count() - 1, drawn))
  expect found.has_converged and not found.scores.any(score => score.is_nan())
  for pass in 1..found.scores.size { expect found.scores[pass] >= found.scores[pass - 1] }
}

test "a group that stands apart is found, however heavy the rest of the graph is" (seed: Int) {
  drawn = uneven_sample(seed)
  options = Options { objective: drawn.objective, resolution: min(drawn.resolution, 1.0), seed }
  var graph = graph_of(drawn)

  // The rest begins from its own answer, so it has little to gain that could carry the pass.
  start = graph.find_communities(options).communities()
  for (a, b) in [("x", "y"), ("y", "z"), ("z", "x")] { graph.add_edge(a, b, 1.25) }
  expect graph.find_communities(options, start).communities().has(["x", "y", "z"])
}

test "failures say what was wrong" {
  place = Place { community: 2, position: 1 }
  expect "{GraphError.bad_weight(-1.5)}" == "an edge's weight must be positive and finite, not -1.5"
  expect "{InputError.bad_resolution(-2.0)}"
    == "the resolution must be finite and at least 0, not -2"
  expect "{InputError.unknown_node(place)}" == "node 1 of community 2 isn't in the graph"
  expect "{InputError.repeated_node(place)}" == "node 1 of community 2 was already listed"
}

test "nodes can be named by pieces of a text, as when a file is read" {
  var graph = Graph<Text>.new()
  [ann, bo, cy] = "ann bo cy".words().list() else panic("there are three words")
  graph.add_edge(ann, bo)
  graph.add_node(cy)
  found = graph.find_communities()
  expect found.community_of(bo) == 0 and found.community_at(0, cy) == 1
}
