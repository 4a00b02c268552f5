import ./edge { Edge }
import ./samples { sample }
import ./scoring { Scoring }

test "moving never lowers the score, and settles where no single move helps" (seed: Int) {
  drawn = sample(seed)
  network = drawn.network()
  var rng = random.new(seed), partition = Partition.of(drawn.labels)
  loop {
    moved = move_nodes(network, partition, edit rng)
    if moved == partition { break }
    expect drawn.score(moved.labels) > drawn.score(partition.labels) - drawn.rounding()
    partition = moved
  }

  // The label after the last is an empty community.
  settled = drawn.score(partition.labels)
  node = rng.below(drawn.node_count)
  for community in 0..=partition.count {
    var labels = copy partition.labels
    labels[node] = u32(community)
    expect drawn.score(labels) <= settled + drawn.rounding()
  }
}

// Nodes 2 and up are a chain whose links weaken toward its end, and the first two of those start in
// a community of their own. So the rest follow them, one in each sweep. Node 0 can be a hub, which
// is tied to node 1 and has to be visited again after each move. Returns whether they all followed.
fn does_chain_finish(has_hub: Bool) -> Bool {
  node_count = 2000
  var edges: List<Edge> = [Edge { a: 0, b: 1, weight: 1e9 }]
  for node in 3..node_count {
    edges.push(Edge { a: u32(node - 1), b: u32(node), weight: F64(node_count - node) })
    if has_hub { edges.push(Edge { a: 0, b: u32(node), weight: 0.001 }) }
  }

  network = Network.of(edges, Scoring.new(node_count, edges, :constant_potts, 0.0))
  start = Partition.of(List.filled_by(node_count, node => u32(min(node / 2, 2))))
  var rng = random.new(0)
  move_nodes(network, start, edit rng).count == 2
}

test "a long chain of moves is followed to its end, unless that would take quadratic time" {
  expect does_chain_finish(has_hub: false) and not does_chain_finish(has_hub: true)
}
