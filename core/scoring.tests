import ./samples { sample }

fn score(edges: [Edge], labels: [u32], objective: Objective, resolution: F64) -> F64 {
  scoring = Scoring.new(labels.size, edges, objective, resolution)
  scoring.score_of(scoring.quality(edges, Partition.of(labels)))
}

// Two triangles, 0 1 2 and 3 4 5, with an edge between them.
fn triangles(weight: F64) -> List<Edge> {
  ends: List<(u32, u32)> = [(0, 1), (1, 2), (2, 0), (3, 4), (4, 5), (5, 3), (2, 3)]
  ends.map(((a, b)) => Edge { a, b, weight })
}

test "scores agree with the textbook definitions" (seed: Int) {
  drawn = sample(seed)
  found = score(drawn.edges, drawn.labels, drawn.objective, drawn.resolution)
  expect found.is_near(drawn.score(drawn.labels), drawn.rounding())
}

test "modularity doesn't depend on the unit of weight" {
  edges = triangles(each(1.0, 5e-324, 1e-200, 1e200, F64.max_value()))
  expect score(edges, [0, 0, 0, 1, 1, 1], :modularity, 1.0).is_near(5.0 / 14.0, 1e-15)
}

test "the constant Potts model charges the resolution for each pair in a community" {
  expect score(triangles(1.0), [0, 0, 0, 1, 1, 1], :constant_potts, 0.5) == 3.0
  expect score(triangles(1.0), [0, 0, 0, 0, 0, 0], :constant_potts, 0.5) == -0.5
}

test "a constant Potts score is infinite only if it's really too large" {
  largest = F64.max_value()
  expect score(triangles(largest), [0, 0, 0, 1, 1, 1], :constant_potts, largest) == 0.0
  expect score(triangles(largest), [0, 0, 0, 1, 1, 1], :constant_potts, 1.0) == F64.infinity()
}

expect score([], [0, 0], :modularity, 1.0) == 0.0
expect score([], [], each(Objective.all), 0.0) == 0.0
