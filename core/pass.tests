import ./samples { edges_of, extreme_sample, is_nested, sample, steep_sample, uneven_sample }
import ./scoring { Scoring }

test "a pass never lowers the score, and its levels nest and shrink" (seed: Int) {
  drawn = sample(seed)
  var rng = random.new(seed)
  levels = run_pass(drawn.network(), Partition.of(drawn.labels), edit rng)
  for at in 1..levels.size {
    expect is_nested(levels[at - 1].labels, levels[at].labels)
    expect levels[at].count < levels[at - 1].count
  }

  expect drawn.score(levels[levels.size - 1].labels) >= drawn.score(drawn.labels) - drawn.rounding()
}

// The search drops a pass that lowers the score, so only a test of the pass itself would see one.
test "a pass loses no more than rounding, with weights of wildly different sizes" (seed: Int) {
  drawn = extreme_sample(seed)
  scoring = drawn.scoring()
  var rng = random.new(seed), partition = Partition.of(drawn.labels)

  // The textbook score would overflow here. A quality's unit makes the heaviest weight about 1.
  rounding = 1e-11 * if drawn.objective is :modularity { max(1.0, drawn.resolution) } else { 1.0 }
  for _ in 0..3 {
    before = scoring.quality(drawn.edges, partition)
    levels = run_pass(drawn.network(), partition, edit rng)
    partition = levels[levels.size - 1]
    expect scoring.quality(drawn.edges, partition) >= before - rounding
  }
}

// Any loss at all would get the pass dropped, along with what it found among lighter edges.
test "a pass over a small graph loses nothing, even beside very heavy edges" (seed: Int) {
  drawn = if each(false, true) { steep_sample(seed) } else { uneven_sample(seed) }
  var rng = random.new(seed), partition = Partition.of(drawn.labels)
  for _ in 0..3 {
    before = drawn.exact_score(partition.labels).0
    levels = run_pass(drawn.network(), partition, edit rng)
    partition = levels[levels.size - 1]
    expect drawn.exact_score(partition.labels).0.compare(before) >= 0
  }
}

test "after a pass, merging two communities wouldn't help" (seed: Int) {
  drawn = sample(seed)
  var rng = random.new(seed)
  levels = run_pass(drawn.network(), Partition.of(drawn.labels), edit rng)
  answer = levels[levels.size - 1].labels
  score = drawn.score(answer)
  for edge in drawn.edges.first_items(8) {
    merged = answer.map(label => if label == answer[edge.a] { answer[edge.b] } else { label })
    expect drawn.score(merged) <= score + drawn.rounding()
  }
}

// This is the case that Louvain gets wrong: no single node gains by leaving either pair.
test "a community falls apart when the node that held it together leaves" {
  edges = edges_of([(0, 1, 3.0), (2, 3, 3.0), (1, 4, 1.0), (2, 4, 1.0), (4, 5, 9.0)])
  network = Network.of(edges, Scoring.new(6, edges, :constant_potts, 0.4))
  var rng = random.new(each(0..20))
  levels = run_pass(network, Partition.of([0, 0, 0, 0, 0, 1]), edit rng)
  expect levels[levels.size - 1].labels == [0, 0, 1, 1, 2, 2]
}

test "a pass ends even if refinement has nothing to gain" {
  edges = edges_of([(0, 1, 1.0)])
  network = Network.of(edges, Scoring.new(2, edges, :constant_potts, 1.0))
  var rng = random.new(each(0..20))
  expect run_pass(network, Partition.of([0, 0]), edit rng) == [Partition.of([0, 0])]
}

test "rebuilding a community finds a split that moves within it can miss" {
  // Refinement may pair node 2 with node 3, and then no pair gains by leaving.
  edges = edges_of([
    (0, 1, 8.0),
    (0, 2, 4.0),
    (1, 2, 4.0),
    (2, 3, 6.0),
    (3, 4, 4.0),
    (3, 5, 4.0),
    (4, 5, 8.0),
  ])
  scoring = Scoring.new(6, edges, :constant_potts, 1.0)
  network = Network.of(edges, scoring)
  whole = Partition.of([0, 0, 0, 0, 0, 0])
  parents = Parents { communities: whole, edges, scoring }
  var miss_count = 0
  for seed in 0..20 {
    var rng = random.new(seed)
    if run_pass(network, whole, edit rng).last() == whole { miss_count += 1 }
    levels = run_pass(network, rebuild(network, parents, edit rng), edit rng, parents)
    expect levels.last() == Partition.of([0, 0, 0, 1, 1, 1])
  }

  expect miss_count > 0
}
