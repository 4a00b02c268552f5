import ./samples { Sample, extreme_sample, is_nested, sample, uneven_sample }

test "each tier is what its passes left, folded as the slow model does" (seed: Int) {
  drawn = each(sample(seed), uneven_sample(seed), extreme_sample(seed))
  resolutions = [0.125, 0.5, 1.0].map(factor => factor * drawn.resolution)
  groups = drawn.labels.map(label => u32(Int(label) % (1 + seed.floor_mod(3))))
  (least_size, max_passes) = ([2, 3, 4, 7, 100][seed.floor_mod(5)], each(1, 100))

  var before = Partition.of(drawn.labels), fences = copy groups
  tiers = search_tiers(
    drawn.edges,
    drawn.objective,
    resolutions,
    groups,
    before,
    seed,
    0.0,
    least_size,
    (_, scores) => scores.size <= max_passes,
  )
  for at, tier in tiers {
    scoring = Sample { ..drawn, resolution: tier.resolution }.scoring()
    usable = inner_edges(drawn.edges, fences)
    passes = search(
      drawn.edges,
      usable,
      scoring,
      before,
      should_split: at > 0,
      seed,
      0.0,
      scores => scores.size <= max_passes,
    )
    expect tier.scores == passes.scores and tier.has_converged == passes.has_converged

    unfolded = passes.levels[passes.levels.size - 1].labels
    expect is_nested(unfolded, tier.partition.labels)
    expect tier.partition == Partition.of(drawn.folded(unfolded, fences, least_size))
    expect tier.score == scoring.score(drawn.edges, tier.partition)
    (before, fences) = (tier.partition, tier.partition.labels)
  }
}
