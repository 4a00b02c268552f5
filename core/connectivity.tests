import ./samples { edges_of, is_nested, sample }

const path = edges_of([(0, 1, 1.0), (1, 2, 1.0), (2, 3, 1.0)])

test "a community that's only linked through another is split" {
  expect connected_pieces(path, Partition.of([0, 0, 1, 0])).labels == [0, 0, 1, 2]
}

test "pieces are connected, and score no less than what was proposed" (seed: Int) {
  drawn = sample(seed)
  pieces = connected_pieces(drawn.edges, Partition.of(drawn.labels))
  expect drawn.is_connected(pieces.labels) and is_nested(pieces.labels, drawn.labels)
  expect drawn.is_connected(drawn.labels) == (pieces == Partition.of(drawn.labels))
  expect drawn.score(pieces.labels) >= drawn.score(drawn.labels) - drawn.rounding()
}

test "levels are split too, and one that then repeats the last is left out" {
  proposals = [Partition.of([0, 0, 1, 2]), Partition.of([0, 0, 1, 0]), Partition.of([0, 0, 0, 0])]
  expect connected_levels(4, path, proposals) == [proposals[0], proposals[2]]
}
