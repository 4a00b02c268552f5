import ./edge { Edge }
import ./samples { sample }
import ./scoring { Scoring }

test "one community's gain doesn't pay for another's loss, and a tie stays whole" {
  // Splitting the three pairs would gain 0.9, lose 0.1 and change nothing.
  links: List<(u32, u32, F64)> = [(0, 1, 0.1), (2, 3, 1.1), (4, 5, 1.0), (0, 0, 1e30)]
  edges = links.map(((a, b, weight)) => Edge { a, b, weight })
  network = Network.of(edges, Scoring.new(6, edges, :constant_potts, 1.0))
  pairs = Partition.of([0, 0, 1, 1, 2, 2])
  expect split_where_better(network, pairs, Partition.singletons(6)).labels == [0, 1, 2, 2, 3, 3]
}

test "each community ends up whole or in its parts, whichever scores more" (seed: Int) {
  drawn = sample(seed)
  communities = Partition.of(drawn.labels.map(label => label / 4))
  inner = drawn.edges.filter(edge => communities.labels[edge.a] == communities.labels[edge.b])
  network = Network.of(inner, drawn.scoring())
  chosen = split_where_better(network, communities, Partition.of(drawn.labels))

  var best = drawn.score(communities.labels)
  for community in 0..communities.count {
    split = List.filled_by(drawn.node_count, node => {
      label = communities.labels[node]
      if label == community { 100 + drawn.labels[node] } else { label }
    })

    best += max(drawn.score(split) - drawn.score(communities.labels), 0.0)
  }

  expect drawn.score(chosen.labels).is_near(best, drawn.rounding())
}
