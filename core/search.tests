import ./samples { edges_of }

test "a pass can leave a community in pieces, and the next begins from those pieces" {
  edges =
    edges_of([(2, 5, 1.0), (0, 5, 1e13), (2, 3, 1e13), (1, 0, 1e8), (0, 3, 1e20), (4, 0, 3.0)])
  scoring = Scoring.new(6, edges, :modularity, 1.0)
  network = Network.of(edges, scoring)
  var rng = random.new(0)
  start = Partition.singletons(6)
  first = run_pass(network, start, edit rng)
  pieces = connected_pieces(edges, first[first.size - 1])
  expect pieces.count > first[first.size - 1].count

  second = run_pass(network, pieces, edit rng)
  problem = Problem { edges, usable: edges, scoring, start }
  outcome = search(problem, Settings {}, scores => scores.size <= 2)
  expect outcome.levels == connected_levels(6, edges, second)
}

test "a pass that rounding leaves with a lower score is dropped" {
  // Node 0 is better off with node 1, but its light links to it are lost in a running sum.
  heavy = edges_of([(0, 1, 1.0), (0, 2, 1.0 + 5e-12)])
  edges = heavy + List.filled(60_000, Edge { a: 0, b: 1, weight: 1e-16 })
  scoring = Scoring.new(3, edges, :constant_potts, 0.75)
  start = Partition.of([0, 0, 1])
  var rng = random.new(0)
  proposals = run_pass(Network.of(edges, scoring), start, edit rng)
  score = scoring.score(edges, start)
  expect (score - scoring.score(edges, proposals[proposals.size - 1])).is_near(1e-12, 1e-15)

  outcome = search(Problem { edges, usable: edges, scoring, start }, Settings {}, _ => true)
  expect outcome.levels == [start] and outcome.scores == [score, score] and outcome.has_converged
}

test "nodes are only joined along the usable edges, but the score counts every edge" {
  edges = edges_of([(0, 1, 1.0), (1, 2, 6.0), (2, 3, 1.0)])
  scoring = Scoring.new(4, edges, :modularity, 1.0)
  (usable, start) = ([edges[0], edges[2]], Partition.singletons(4))
  problem = Problem { edges, usable, scoring, start }
  outcome = search(problem, Settings { seed: each(0..10) }, _ => true)
  expect outcome.levels == [Partition.of([0, 0, 1, 1])]
  expect outcome.scores.last() == 2.0 / 8.0 - 2.0 * 0.25
}
