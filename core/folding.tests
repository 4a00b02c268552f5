import ./samples { edges_of, extreme_sample, sample, uneven_sample }

test "folding agrees with a slow, plain model" (seed: Int) {
  drawn = each(sample(seed), uneven_sample(seed), extreme_sample(seed))
  start = each(Partition.of(drawn.labels), Partition.singletons(drawn.node_count))
  least_size = [0, 1, 2, 3, 4, 5, 8, 12, 100][seed.floor_mod(9)]
  expected = drawn.folded(start.labels, List.filled(drawn.node_count, u32(0)), least_size)
  expect fold_tiny(drawn.edges, start, least_size) == Partition.of(expected)
}

// Which of two pairs a lone node joins, given the weights of its edges to each.
fn pair_chosen(first: [F64], second: [F64]) -> u32 {
  edges = first.map(weight => Edge { a: 4, b: 0, weight })
    + second.map(weight => Edge { a: 4, b: 2, weight })
  fold_tiny(edges, Partition.of([0, 0, 1, 1, 2]), 2).labels[4]
}

test "the order of the edges doesn't break a tie" {
  expect pair_chosen([0.3, 0.2, 0.1], [0.1, 0.2, 0.3]) == 0
  expect pair_chosen([0.1, 0.2, 0.3], [0.3, 0.2, 0.1]) == 0
}

test "weight that a running sum would lose still counts" {
  expect pair_chosen([1e300], [1e300, 5e-324]) == 1
  expect pair_chosen([1.0], List.filled(10, 0.1)) == 1
  expect pair_chosen([1.0 + 5e-14], [1.0] + List.filled(1000, 1e-16)) == 1
}

test "totals that are too large for a float are still told apart" {
  huge = F64.max_value()
  expect pair_chosen([huge, huge], [huge, huge, huge]) == 1
  expect pair_chosen([huge, huge, huge], [huge, huge]) == 0

  // As running sums, only the lighter of these would overflow.
  expect pair_chosen([huge, 1e292], [huge, 9e291, 9e291]) == 1
}

test "a joined community takes its turn by the first node of either part" {
  // 0 joins {4 5}, and the three go before {1 2 3}. Otherwise that would join {6 7 8 9}.
  edges = edges_of([(0, 4, 1.0), (5, 1, 1.0), (3, 6, 2.0)])
  start = Partition.of([0, 1, 1, 1, 2, 2, 3, 3, 3, 3])
  expect fold_tiny(edges, start, 4).labels == [0, 0, 0, 0, 0, 0, 1, 1, 1, 1]
}
