import ./core/samples {
  Sample, extreme_sample, groups_in, is_nested, least_size_for, sample, steep_sample, tied_sample,
  uneven_sample,
}
import ./tests/drawn_graphs { Stop, borders_of, graph_of, labels_in, options_of, start_of }

import random

type Weights = plain | uneven | steep | extreme | tied

fn sample_with(weights: Weights, seed: Int) -> Sample {
  match weights {
    :plain => sample(seed)
    :uneven => uneven_sample(seed)
    :steep => steep_sample(seed)
    :extreme => extreme_sample(seed)
    :tied => tied_sample(seed)
  }
}

// The sample's own resolution, among others that are both near it and far from it.
fn resolutions_of(drawn: Sample) -> List<F64> {
  var resolutions = [0.1, 1.0, 1.1, 3.0, 1e15].map(factor => factor * drawn.resolution)
  resolutions.extend([0.3, 2.0])
  resolutions.retain(resolution => resolution.is_finite())
  resolutions.sort_by(resolution => resolution)
  resolutions.dedup()
  resolutions
}

fn tiers_of(drawn: Sample, seed: Int, stop: Stop, least_size: Size = 1) -> List<Tier<Text>> {
  (options, borders) = (options_of(drawn, seed, stop), borders_of(groups_in(drawn, seed)))
  graph_of(drawn).find_tiers(resolutions_of(drawn), options, start_of(drawn), borders, least_size)
}

test "tiers are connected, nest and keep to the borders, however early they stop" (
  seed: Int,
  weights: Weights,
  stop: Stop,
) {
  drawn = sample_with(weights, seed)
  tiers =
    tiers_of(drawn, seed, stop, each(1, least_size_for(seed))).map(tier => labels_in(tier, drawn))
  expect tiers.all(
    labels => drawn.is_connected(labels) and is_nested(labels, groups_in(drawn, seed))
  )
  for at in 1..tiers.size { expect is_nested(tiers[at], tiers[at - 1]) }
}

test "without borders, tier 0 is an ordinary search" (seed: Int, weights: Weights, stop: Stop) {
  drawn = sample_with(weights, seed)
  (graph, options) = (graph_of(drawn), options_of(drawn, seed, stop))
  tier = graph.find_tiers([drawn.resolution], options, start_of(drawn))[0]
  found = graph.find_communities(options, start_of(drawn))
  expect tier.communities() == found.communities() and tier.scores == found.scores
  expect tier.has_converged == found.has_converged
}

test "a tier's scores rise from the tier before's to its own" (
  seed: Int,
  weights: Weights,
  stop: Stop,
) {
  drawn = sample_with(weights, seed)
  graph = graph_of(drawn)
  tiers = tiers_of(drawn, seed, stop)
  for at, tier in tiers {
    options = Options { objective: drawn.objective, resolution: tier.resolution }
    expect at == 0 or tier.scores[0] == graph.score(tiers[at - 1].communities(), options)
    expect tier.score() == graph.score(tier.communities(), options)
    for pass in 1..tier.scores.size { expect tier.scores[pass] >= tier.scores[pass - 1] }
  }
}

test "in exact arithmetic, a split gains, or if it's folded, loses no more than rounding" (
  seed: Int,
  weights: Weights,
) {
  drawn = sample_with(weights, seed)
  least_size = each(1, least_size_for(seed))
  tiers = tiers_of(drawn, seed, each(:after_one_pass, :when_done), least_size)
  for at in 1..tiers.size {
    (parents, parts) = (labels_in(tiers[at - 1], drawn), labels_in(tiers[at], drawn))
    if parts == parents { continue }

    // At resolution 0, a score is just the weight inside the communities.
    judge = Sample { ..drawn, resolution: tiers[at].resolution }
    weigher = Sample { ..drawn, resolution: 0.0 }
    (score, weight) = (judge.exact_score(parts).0, weigher.exact_score(parts).0)
    for parent in Set.of(parents) {
      first = parents.find(parent) else panic("it has a node")
      rejoined = List.filled_by(parts.size, node => {
        parts[if parents[node] == parent { first } else { node }]
      })

      if rejoined == parts { continue }

      // Rounding is measured against the edges that this split cuts, and not the whole score.
      loss = judge.exact_score(rejoined).0.sub(score)
      cut = weigher.exact_score(rejoined).0.sub(weight)
      expect loss.mul_int(1_000_000_000_000).compare(cut) <= 0
      expect least_size > 1 or loss.sign() < 0
    }
  }
}

test "a tied community stays whole, however many edges it has" (seed: Int) {
  set_time_limit(120s)
  drawn = tied_sample(seed, doublings: each(0, 4, 8))
  options = options_of(drawn, seed, :when_done)
  tiers = graph_of(drawn).find_tiers([0.0, drawn.resolution], options, start_of(drawn))
  expect tiers.all(tier => tier.communities().size == 2)
}

test "a community is split when the resolution is just past a tie" (seed: Int) {
  drawn = tied_sample(seed)

  // NOTES.md lets weights lose precision when they're further apart than this.
  if drawn.edges.any(edge => edge.weight / 1e308 > drawn.edges[0].weight) { return }

  resolutions = [0.0, drawn.resolution, drawn.resolution * (1.0 + 1e-13)]
  options = options_of(drawn, seed, :when_done)
  tiers = graph_of(drawn).find_tiers(resolutions, options, start_of(drawn))
  expect tiers[2].communities().size == drawn.node_count
}

test "the same input gives the same tiers, whatever resolutions follow them" (seed: Int) {
  drawn = sample(seed)
  resolutions = resolutions_of(drawn)
  fewer = resolutions[..1 + seed.floor_mod(resolutions.size)]
  options = options_of(drawn, seed, :when_done)
  least_size = each(1, least_size_for(seed))
  tiers = tiers_of(drawn, seed, :when_done, least_size)
  borders = borders_of(groups_in(drawn, seed))
  for at, tier in graph_of(drawn).find_tiers(fewer, options, start_of(drawn), borders, least_size) {
    expect tier.communities() == tiers[at].communities() and tier.scores == tiers[at].scores
  }
}

test "the tolerance and the limit on passes apply to each tier separately" {
  var graph = Graph<Int>.new(), rng = random.new(1)
  for _ in 0..1200 { graph.add_edge(rng.below(400), rng.below(400)) }
  resolutions = [0.5, 2.0, 6.0]
  for tier in graph.find_tiers(resolutions, Options { tolerance: 0.0, max_passes: 1 }) {
    expect tier.scores.size == 2 and not tier.has_converged
  }

  tolerance = each(0.0, 0.01)
  for tier in graph.find_tiers(resolutions, Options { tolerance }) {
    expect tier.has_converged
    for pass in 1..tier.scores.size {
      is_small = tier.scores[pass] - tier.scores[pass - 1] <= tolerance * tier.scores[pass].abs()
      expect is_small == (pass == tier.scores.size - 1)
    }
  }
}

test "a start is refused just if it crosses a border" (seed: Int) {
  drawn = sample(seed)
  var rng = random.new(seed), groups = groups_in(drawn, seed)
  groups[rng.below(groups.size)] = u32(rng.below(3))
  graph = graph_of(drawn)
  if is_nested(drawn.labels, groups) {
    expect graph.find_tiers([1.0], Options {}, start_of(drawn), borders_of(groups)) succeeds
  } else {
    expect graph.find_tiers(
      [1.0],
      Options {},
      start_of(drawn),
      borders_of(groups),
    ) fails :crosses_border(_)
  }
}

test "a tiered search's failures say what was wrong" {
  place = Place { community: 2, position: 1 }
  expect "{TierError.no_resolutions}" == "the list of resolutions is empty"
  expect "{TierError.bad_resolution_at(3)}"
    == "resolution 3 must be finite, at least 0 and higher than any before it"
  expect "{TierError.unknown_border_node(place)}" == "node 1 of border group 2 isn't in the graph"
  expect "{TierError.repeated_border_node(place)}" == "node 1 of border group 2 was already listed"
  expect "{TierError.crosses_border(place)}"
    == "node 1 of starting community 2 is across a border from its node 0"
}

test "the callback is asked before each pass, until its first no" (seed: Int, stop: Stop) {
  drawn = sample(seed)
  var expected = List<TierProgress>(), seen = List<TierProgress>()
  least_size = each(1, least_size_for(seed))
  unstopped = tiers_of(drawn, seed, stop, least_size)
  for tier, found in unstopped {
    for pass_count in 0..found.scores.size - 1 {
      expected.push(TierProgress { tier, pass_count, score: found.scores[pass_count] })
    }
  }

  // It says no just once, or never.
  var rng = random.new(seed)
  yes_count = rng.below(expected.size + 1)
  graph = graph_of(drawn)
  tiers = graph.find_tiers_while(
    resolutions_of(drawn),
    options_of(drawn, seed, stop),
    start_of(drawn),
    borders_of(groups_in(drawn, seed)),
    progress => {
      seen.push(progress)
      seen.size != yes_count + 1
    },
    least_size,
  )

  expect seen == expected.first_items(yes_count + 1) and tiers.size == unstopped.size
  for at, tier in tiers {
    if expected.get(yes_count) is some(last) and at >= last.tier {
      options = Options { objective: drawn.objective, resolution: tier.resolution }
      expect tier.communities() == tiers[last.tier].communities() and not tier.has_converged
      expect tier.score() == graph.score(tier.communities(), options)
      expect tier.scores.size == 1 + if at == last.tier { last.pass_count } else { 0 }
    } else {
      expect tier.communities() == unstopped[at].communities()
      expect tier.has_converged == unstopped[at].has_converged
    }
  }
}

fn expect_true_summaries(tiers: [Tier<Text>], drawn: Sample) {
  for at, tier in tiers {
    communities = tier.communities()
    expect tier.summaries.size == communities.size
    for community, nodes in communities {
      var weight_by_ends = [0.0, 0.0, 0.0]
      for edge in drawn.edges {
        weight_by_ends[[edge.a, edge.b].count(end => nodes.has("n{end}"))] += edge.weight
      }

      expect tier.summaries[community] == Summary {
        parent: if at == 0 { none } else { tiers[at - 1].community_of(nodes[0]) },
        own_weight: weight_by_ends[2],
        leaving_weight: weight_by_ends[1],
      }
    }
  }
}

test "a summary describes its community" (seed: Int, weights: Weights, stop: Stop) {
  drawn = sample_with(weights, seed)
  expect_true_summaries(tiers_of(drawn, seed, stop, each(1, least_size_for(seed))), drawn)
}

test "after a no, each tier has the same communities, their true weights and its own score" (
  seed: Int,
  weights: Weights,
) {
  drawn = sample_with(weights, seed)
  graph = graph_of(drawn)
  yes_count = each(0, 1, 3)
  var asked = List<TierProgress>()
  tiers = graph.find_tiers_while(
    resolutions_of(drawn),
    options_of(drawn, seed, :when_done),
    start_of(drawn),
    borders_of(groups_in(drawn, seed)),
    progress => {
      asked.push(progress)
      asked.size <= yes_count
    },
    each(1, least_size_for(seed)),
  )

  expect_true_summaries(tiers, drawn)
  stopped = asked[asked.size - 1].tier
  for tier in tiers[stopped + 1..] {
    options = Options { objective: drawn.objective, resolution: tier.resolution }
    bits = graph.score(tier.communities(), options).bits()
    expect tier.communities() == tiers[stopped].communities() and not tier.has_converged
    expect tier.score().bits() == bits and tier.scores.map(score => score.bits()) == [bits]
  }
}
