import ./samples {
  Sample, edges_of, extreme_sample, groups_in, is_nested, least_size_for, sample, uneven_sample,
}

test "each tier is what its passes left, folded as the slow model does" (seed: Int) {
  drawn = each(sample(seed), uneven_sample(seed), extreme_sample(seed))
  resolutions = [0.125, 0.5, 1.0].map(factor => factor * drawn.resolution)
  (groups, least_size) = (groups_in(drawn, seed), least_size_for(seed))
  max_passes = each(1, 100)

  (edges, start) = (drawn.edges, Partition.of(drawn.labels))
  tiered = TieredProblem {
    edges,
    objective: drawn.objective,
    resolutions,
    groups,
    start,
    least_size,
  }

  var before = copy start, fences = copy groups
  for at, tier in search_tiers(tiered, Settings { seed, max_passes }, (_, _) => true) {
    scoring = Sample { ..drawn, resolution: tier.resolution }.scoring()
    usable = inner_edges(edges, fences)
    parents = if at > 0 { Parents { communities: before, edges, scoring } } else { none }
    problem = Problem { edges, usable, scoring, start: before, parents }
    passes = search(problem, Settings { seed }, scores => scores.size <= max_passes)
    expect tier.scores == passes.scores and tier.has_converged == passes.has_converged

    unfolded = passes.levels[passes.levels.size - 1].labels
    expect is_nested(unfolded, tier.partition.labels)
    expect tier.partition == Partition.of(drawn.folded(unfolded, fences, least_size))
    expect tier.score == scoring.score(drawn.edges, tier.partition)
    (before, fences) = (tier.partition, tier.partition.labels)
  }
}

// Folds {0 1} {2 3} {4}, whose one parent is a path. Once 4 has joined {2 3}, the edge between the
// two parts has to pay for six pairs.
fn folded_path(middle_weight: F64, resolution: F64) -> List<u32> {
  edges = edges_of([(0, 1, 9.0), (1, 2, middle_weight), (2, 3, 9.0), (3, 4, 0.01)])
  scoring = Scoring.new(5, edges, :constant_potts, resolution)
  (parts, parent) = (Partition.of([0, 0, 1, 1, 2]), Partition.of([0, 0, 0, 0, 0]))
  expect scoring.score(edges, parts) > scoring.score(edges, parent)
  parents = Parents { communities: parent, edges, scoring }
  fold_tier(Problem { edges, usable: edges, scoring, start: parent, parents }, parts, 2).labels
}

test "a parent stays whole if folding would leave its parts scoring less" {
  expect folded_path(6.001, 1.0) == [0, 0, 0, 0, 0]
}

test "folded parts that tie with their parent stay apart, even after rounding" {
  expect folded_path(6.0, 1.0) == [0, 0, 1, 1, 1]
  expect folded_path(1.8, 0.3) == [0, 0, 1, 1, 1]
}
