import ./samples {
  Sample, edges_of, extreme_sample, sample, steep_sample, tied_sample, uneven_sample,
}

import random

test "one community's gain doesn't pay for another's loss, and a tie stays whole" {
  // Splitting the three pairs would gain 0.9, lose 0.1 and change nothing.
  edges = edges_of([(0, 1, 0.1), (2, 3, 1.1), (4, 5, 1.0), (0, 0, 1e30)])
  scoring = Scoring.new(6, edges, :constant_potts, 1.0)
  pairs = Partition.of([0, 0, 1, 1, 2, 2])
  parents = Parents { communities: pairs, edges, scoring }
  expect parents.split_into(Partition.singletons(6), in_a_tie: :stay_whole).labels
    == [0, 1, 2, 2, 3, 3]
}

test "each community ends up whole or in its parts, whichever scores more" (seed: Int) {
  drawn = sample(seed)
  communities = Partition.of(drawn.labels.map(label => label / 4))
  scoring = drawn.scoring()
  parents = Parents { communities, edges: drawn.edges, scoring }
  chosen = parents.split_into(Partition.of(drawn.labels), in_a_tie: :stay_whole)

  var best = drawn.score(communities.labels)
  for community in 0..communities.count {
    split = List.filled_by(drawn.node_count, node => {
      label = communities.labels[node]
      if label == community { 100 + drawn.labels[node] } else { label }
    })

    best += max(drawn.score(split) - drawn.score(communities.labels), 0.0)
  }

  expect drawn.score(chosen.labels).is_near(best, drawn.rounding())
}

fn is_split(drawn: Sample, communities: Partition, parts: [u32]) -> Bool {
  scoring = drawn.scoring()
  parents = Parents { communities, edges: drawn.edges, scoring }
  parents.split_into(Partition.of(parts), in_a_tie: :stay_whole) != communities
}

test "no split of a tied community is made" (seed: Int) {
  drawn = tied_sample(seed)
  var rng = random.new(seed)
  parts = drawn.labels.map(label => if label == 0 { u32(rng.between(1, 2)) } else { 0 })
  expect drawn.exact_score(parts).0.compare(drawn.exact_score(drawn.labels).0) == 0
  expect not is_split(drawn, Partition.of(drawn.labels), parts)
}

test "a split is made if it clearly gains, and only if it gains" (seed: Int) {
  is_extreme = each(false, true)
  drawn = if is_extreme {
    extreme_sample(seed)
  } else {
    each(steep_sample(seed), uneven_sample(seed))
  }

  whole = List.filled(drawn.node_count, u32(0))
  weigher = Sample { ..drawn, resolution: 0.0 }
  gain = drawn.exact_score(drawn.labels).0.sub(drawn.exact_score(whole).0)
  cut = weigher.exact_score(whole).0.sub(weigher.exact_score(drawn.labels).0)
  if is_split(drawn, Partition.of(whole), drawn.labels) {
    expect gain.sign() > 0
  } else if not is_extreme {
    // An extreme sample's lightest edges may count as 0.
    expect gain.mul_int(50_000_000_000_000).compare(cut) <= 0
  }
}
