import ./samples { edges_of, is_nested, sample }
import ./scoring { Scoring }

fn potts_network(node_count: Size, links: [(u32, u32, F64)], resolution: F64) -> Network {
  edges = edges_of(links)
  Network.of(edges, Scoring.new(node_count, edges, :constant_potts, resolution))
}

test "parts are connected, stay in their communities and beat single nodes" (seed: Int) {
  drawn = sample(seed)
  var rng = random.new(seed)
  parts = refine(drawn.network(), Partition.of(drawn.labels), edit rng).labels
  expect drawn.is_connected(parts) and is_nested(parts, drawn.labels)

  singletons = Partition.singletons(drawn.node_count).labels
  expect drawn.score(parts) >= drawn.score(singletons) - drawn.rounding()
}

test "a node that's badly connected to its community stays alone" {
  // Node 3 would gain 0.5 by joining node 2, but it costs the whole community 1.5 and brings 1.
  network = potts_network(4, [(0, 1, 2.0), (1, 2, 2.0), (2, 0, 2.0), (2, 3, 1.0)], 0.5)
  var rng = random.new(each(0..20))
  expect refine(network, Partition.of([0, 0, 0, 0]), edit rng).labels == [0, 0, 0, 1]
}

test "no node joins a part that's badly connected to its community" {
  // Any two nodes of the triangle have a boundary of 2, and cost 2 * 3 * 0.4 to keep.
  network = potts_network(5, [(0, 1, 1.0), (1, 2, 1.0), (2, 0, 1.0), (3, 4, 2.0)], 0.4)
  var rng = random.new(each(0..20))
  expect refine(network, Partition.of([0, 0, 0, 0, 0]), edit rng).count == 3
}

test "near ties are chosen at random, and much worse choices aren't" {
  choices = [
    Choice { part: 0, gain: 0.0 },
    Choice { part: 1, gain: 0.99 },
    Choice { part: 2, gain: 1.0 },
  ]
  var rng = random.new(1), odds = List<F64>(), counts = [0, 0, 0]
  for _ in 0..2000 { counts[choose(choices, 1.0, edit odds, edit rng)] += 1 }

  // Part 1's share should be 1 / (1 + e), which is 538 of these.
  expect counts[0] == 0 and 470 < counts[1] < 610
}
