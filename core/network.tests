import ./samples { edges_of, sample }

test "each edge is a link from both ends, unless it's a self-loop or weighs nothing" {
  edges = edges_of([(0, 1, 4.0), (1, 1, 2.0), (2, 1, 1.0), (2, 3, 5e-324)])
  network = Network.of(edges, Scoring.new(4, edges, :modularity, 1.0))
  expect network.neighbors(1) == [0, 2] and network.link_weights(1) == [1.0, 0.25]
  expect network.neighbors(2) == [1] and network.neighbors(3).is_empty()
  expect network.masses == [1.0, 2.25, 0.25, 0.0]
}

test "merging two aggregated nodes gains what the textbook score does" (seed: Int) {
  drawn = sample(seed)
  groups = Partition.of(drawn.labels)
  network = drawn.network().aggregate(groups)
  expect network.node_count() == groups.count

  // For modularity, a gain is in weight, and a score is a share of the total weight.
  unit = match drawn.objective {
    :modularity => 2.0 / max(network.masses.sum(), 1.0)
    :constant_potts => drawn.scoring().score_of(1.0)
  }

  for other in 1..groups.count {
    at = network.neighbors(0).find(u32(other))
    weight = at.map(link => network.link_weights(0)[link]) else 0.0
    gain = network.gain(weight, network.masses[0], network.masses[other])
    merged = groups.labels.map(label => if label == other { 0 } else { label })
    expect (gain * unit).is_near(drawn.score(merged) - drawn.score(groups.labels), drawn.rounding())
  }
}
