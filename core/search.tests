fn edges_of(links: [(u32, u32, F64)]) -> List<Edge> {
  links.map(((a, b, weight)) => Edge { a, b, weight })
}

test "a pass can leave a community in pieces, and the next begins from those pieces" {
  edges =
    edges_of([(2, 5, 1.0), (0, 5, 1e13), (2, 3, 1e13), (1, 0, 1e8), (0, 3, 1e20), (4, 0, 3.0)])
  scoring = Scoring.new(6, edges, :modularity, 1.0)
  network = Network.of(edges, scoring)
  var rng = random.new(0)
  first = run_pass(network, Partition.singletons(6), edit rng)
  pieces = connected_pieces(edges, first[first.size - 1])
  expect pieces.count > first[first.size - 1].count

  second = run_pass(network, pieces, edit rng)
  outcome = search(edges, scoring, Partition.singletons(6), 0, 0.0, scores => scores.size <= 2)
  expect outcome.levels == connected_levels(6, edges, second)
}
