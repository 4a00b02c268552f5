import ./samples { sample }

test "moving never lowers the score, and settles where no single move helps" (seed: Int) {
  drawn = sample(seed)
  network = drawn.network()
  var rng = random.new(seed), partition = Partition.of(drawn.labels)
  loop {
    moved = move_nodes(network, partition, edit rng)
    if moved == partition { break }
    expect drawn.score(moved.labels) > drawn.score(partition.labels) - drawn.rounding()
    partition = moved
  }

  // The label after the last is an empty community.
  settled = drawn.score(partition.labels)
  node = rng.below(drawn.node_count)
  for community in 0..=partition.count {
    var labels = copy partition.labels
    labels[node] = u32(community)
    expect drawn.score(labels) <= settled + drawn.rounding()
  }
}
