import ./samples { extreme_sample, sample, uneven_sample, whole }

fn score(edges: [Edge], labels: [u32], objective: Objective, resolution: F64) -> F64 {
  scoring = Scoring.new(labels.size, edges, objective, resolution)
  scoring.score_of(scoring.quality(edges, Partition.of(labels)))
}

// Two triangles, 0 1 2 and 3 4 5, with an edge between them.
fn triangles(weight: F64) -> List<Edge> {
  ends: List<(u32, u32)> = [(0, 1), (1, 2), (2, 0), (3, 4), (4, 5), (5, 3), (2, 3)]
  ends.map(((a, b)) => Edge { a, b, weight })
}

test "scores agree with the textbook definitions" (seed: Int) {
  drawn = sample(seed)
  found = score(drawn.edges, drawn.labels, drawn.objective, drawn.resolution)
  expect found.is_near(drawn.score(drawn.labels), drawn.rounding())
}

test "a score is right to 15 digits, however uneven the weights are" (seed: Int) {
  drawn = uneven_sample(seed)
  found = score(drawn.edges, drawn.labels, drawn.objective, drawn.resolution)
  (numerator, denominator) = drawn.exact_score(drawn.labels)
  expected = numerator.mul(whole(1.0))
  error = whole(found).mul(denominator).sub(expected)
  expect error.abs().mul_int(1_000_000_000_000_000).compare(expected.abs()) <= 0
}

// The search drops a pass that scores lower, so it would lose all that such a pass had found.
test "the better of two partitions never scores lower, however little it gains" (seed: Int) {
  drawn = uneven_sample(seed)
  before = score(drawn.edges, drawn.labels, drawn.objective, drawn.resolution)
  exact_before = drawn.exact_score(drawn.labels).0
  for edge in drawn.edges.first_items(8) {
    var moved = copy drawn.labels
    moved[edge.a] = moved[edge.b]
    after = score(drawn.edges, moved, drawn.objective, drawn.resolution)
    order = drawn.exact_score(moved).0.compare(exact_before)
    expect (order < 0 or after >= before) and (order > 0 or after <= before)
  }
}

test "scoring at many resolutions gives the same bits as scoring at each" (seed: Int) {
  drawn = each(sample(seed), uneven_sample(seed), extreme_sample(seed))
  resolutions = [0.0, 5e-324, 0.3, 1.0, 1.5, 2.0, 50.0, 1e101, F64.max_value()]
  found = scores_at(drawn.edges, Partition.of(drawn.labels), drawn.objective, resolutions)
  expect found.map(each_score => each_score.bits())
    == resolutions.map(at => score(drawn.edges, drawn.labels, drawn.objective, at).bits())
}

test "modularity doesn't depend on the unit of weight" {
  edges = triangles(each(1.0, 5e-324, 1e-200, 1e200, F64.max_value()))
  expect score(edges, [0, 0, 0, 1, 1, 1], :modularity, 1.0).is_near(5.0 / 14.0, 1e-15)
}

test "the constant Potts model charges the resolution for each pair in a community" {
  expect score(triangles(1.0), [0, 0, 0, 1, 1, 1], :constant_potts, 0.5) == 3.0
  expect score(triangles(1.0), [0, 0, 0, 0, 0, 0], :constant_potts, 0.5) == -0.5
}

test "a constant Potts score is infinite only if it's really too large" {
  largest = F64.max_value()
  expect score(triangles(largest), [0, 0, 0, 1, 1, 1], :constant_potts, largest) == 0.0
  expect score(triangles(largest), [0, 0, 0, 1, 1, 1], :constant_potts, 1.0) == F64.infinity()
}

expect score([], [0, 0], :modularity, 1.0) == 0.0
expect score([], [], each(Objective.all), 0.0) == 0.0
