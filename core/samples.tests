// Small generated graphs, and slow, plain versions of the definitions to judge them by. Those
// definitions call none of the code that they check.

import ./edge { Edge }
import ./network { Network }
import ./scoring { Objective, Scoring }

import big { Integer }
import random

pub fn edges_of(links: [(u32, u32, F64)]) -> List<Edge> {
  links.map(((a, b, weight)) => Edge { a, b, weight })
}

pub data Sample {
  node_count: Size,
  edges: List<Edge>,
  objective: Objective,
  resolution: F64,
  // Any partition at all, whose communities needn't be connected.
  labels: List<u32>,
}

// Draws a graph of up to 24 nodes, which may have self-loops, repeated edges and lone nodes. Half
// of them have equal weights, so that there are many ties.
pub fn sample(seed: Int) -> Sample {
  var rng = random.new(seed), edges = List<Edge>()
  node_count = rng.between(1, 24)
  is_weighted = rng.chance(0.5)
  for _ in 0..rng.below(3 * node_count) {
    weight = if is_weighted { (2.0 * rng.normal()).exp() } else { 1.0 }
    edges.push(Edge { a: u32(rng.below(node_count)), b: u32(rng.below(node_count)), weight })
  }

  resolutions = [0.0, 0.05, 0.25, 0.5, 1.0, 1.0, 2.0, 10.0]
  label_count = rng.between(1, node_count)
  Sample {
    node_count,
    edges,
    objective: if rng.chance(0.5) { :modularity } else { :constant_potts },
    resolution: resolutions[rng.below(resolutions.size)],
    labels: List.filled_by(node_count, _ => u32(rng.below(label_count))),
  }
}

// The same graph, with weights and a resolution from the smallest float to the largest.
pub fn extreme_sample(seed: Int) -> Sample {
  extremes = [5e-324, 1e-300, 1e-20, 1.0, 3.0, 1e20, 1e300, F64.max_value()]
  var drawn = sample(seed), rng = random.stream(seed, 1)
  for edit edge in drawn.edges { edge.weight = extremes[rng.below(extremes.size)] }
  drawn.resolution = extremes[rng.below(extremes.size)]
  drawn
}

// The same graph, with up to three edges so heavy that a running sum would lose the others, in part
// or altogether.
pub fn uneven_sample(seed: Int) -> Sample {
  var drawn = sample(seed), rng = random.stream(seed, 2)
  for _ in 0..rng.between(1, 3) {
    a = u32(rng.below(drawn.node_count))
    b = if rng.chance(0.5) { a } else { u32(rng.below(drawn.node_count)) }
    digits = if rng.chance(0.8) { rng.between(12, 20) } else { rng.between(20, 100) }
    weight = (1.0 + rng.float()) * F64(10).powi(digits)
    drawn.edges.insert(rng.below(drawn.edges.size + 1), Edge { a, b, weight })
  }

  drawn
}

// A few nodes, with weights that are each of a different order. Most have modularity's default
// resolution, at which a heavy node very nearly ties between joining a light neighbor and not.
pub fn steep_sample(seed: Int) -> Sample {
  var rng = random.new(seed)
  node_count = rng.between(2, 4)
  Sample {
    node_count,
    edges: List.filled_by(rng.between(2, 4), _ => Edge {
      a: u32(rng.below(node_count)),
      b: u32(rng.below(node_count)),
      weight: F64(10).pow(24.0 * rng.float()),
    }),
    objective: if rng.chance(0.8) { :modularity } else { :constant_potts },
    resolution: if rng.chance(0.8) { 1.0 } else { 3.0 * rng.float() },
    labels: List.filled_by(node_count, _ => u32(rng.below(2))),
  }
}

// Community 0 scores exactly the same however it's split, since each pair of its nodes shares just
// the weight that the resolution charges. The last node stands apart, with self-loops.
//
// Each edge is repeated 2^`doublings` times, which makes a running sum drift.
pub fn tied_sample(seed: Int, doublings: Int = 0) -> Sample {
  var rng = random.new(seed), edges = List<Edge>()
  size = u32(rng.between(2, if doublings > 0 { 3 } else { 12 }))
  unit = F64(1).ldexp(if rng.chance(0.5) { 0 } else { rng.between(-900, 900) })
  weight = (1.0 + rng.float()) * unit
  for a in 0..size {
    edges.push(Edge { a, b: a, weight: weight / 2.0 })
    for b in 0..a {
      // This is at least half of the weight, so the subtraction is exact.
      most = weight * (0.5 + 0.4 * rng.float())
      edges.extend([Edge { a, b, weight: most }, Edge { a, b, weight: weight - most }])
    }
  }

  objective: Objective = if rng.chance(0.5) { :modularity } else { :constant_potts }
  resolution = match objective {
    // The self-loops multiply the total weight by the resolution, so the two cancel.
    :modularity => {
      factor = rng.between(1, 3)
      loops = edges.map(edge => Edge { ..edge, a: size, b: size })
      for _ in 1..factor { edges.extend(loops) }
      F64(factor)
    }
    // Beside the heaviest self-loops, the other weights lose some or all of their digits.
    :constant_potts => {
      heavy = unit.ldexp(if rng.chance(0.5) { 0 } else { rng.between(1000, 1250) })
      edges.push(Edge { a: size, b: size, weight: min(heavy, F64.max_value()) })
      weight.ldexp(doublings)
    }
  }

  for _ in 0..doublings { edges = edges + edges }
  labels = List.filled_by(Int(size) + 1, node => u32(Int(node == size)))
  Sample { node_count: labels.size, edges, objective, resolution, labels }
}

// Up to three groups, each made of whole starting communities. Group 0 is left out of the borders.
pub fn groups_in(drawn: Sample, seed: Int) -> List<u32> {
  drawn.labels.map(label => u32(Int(label) % (1 + seed.floor_mod(3))))
}

pub fn least_size_for(seed: Int) -> Size { [2, 3, 4, 7, 100][seed.floor_mod(5)] }

pub fn Sample.scoring(self) -> Scoring { Scoring.new(@node_count, @edges, @objective, @resolution) }

pub fn Sample.network(self) -> Network { Network.of(@edges, @scoring()) }

// The textbook score, as a sum over the adjacency matrix. A self-loop is on its diagonal twice.
pub fn Sample.score(self, labels: [u32]) -> F64 {
  var matrix = List.filled(@node_count, List.filled(@node_count, 0.0))
  for edge in @edges {
    matrix[edge.a][edge.b] += edge.weight
    matrix[edge.b][edge.a] += edge.weight
  }

  degrees = matrix.map(row => row.sum())
  total = degrees.sum()
  var score = 0.0
  for a in 0..@node_count {
    for b in 0..@node_count {
      if labels[a] != labels[b] { continue }
      score += match @objective {
        :modularity if total == 0.0 => 0.0
        :modularity => (matrix[a][b] - @resolution * degrees[a] * degrees[b] / total) / total
        :constant_potts => (matrix[a][b] - if a == b { 0.0 } else { @resolution }) / 2.0
      }
    }
  }

  score
}

// A float times 2^1126, which is always a whole number.
pub fn whole(value: F64) -> Integer {
  (fraction, exponent) = value.frexp()
  Integer.from_int(fraction.ldexp(53).to_int() else panic("it's finite")).shl(exponent + 1073)
}

// A score with no rounding, as a numerator and a positive denominator. The denominator is the same
// for every partition. The graph needs an edge.
pub fn Sample.exact_score(self, labels: [u32]) -> (Integer, Integer) {
  zero = whole(0.0)
  var inside = zero, total = zero, degrees = List.filled(@node_count, zero)
  for edge in @edges {
    weight = whole(edge.weight)
    total = total.add(weight)
    if labels[edge.a] == labels[edge.b] { inside = inside.add(weight) }
    for end in [edge.a, edge.b] { degrees[labels[end]] = degrees[labels[end]].add(weight) }
  }

  var pair_count = 0, squares = zero
  for node, label in labels { pair_count += labels[..node].count(other => other == label) }
  for degree in degrees { squares = squares.add(degree.mul(degree)) }

  unit = total.mul(whole(4.0))
  match @objective {
    :modularity => (inside.mul(unit).sub(whole(@resolution).mul(squares)), total.mul(unit))
    :constant_potts => (inside.sub(whole(@resolution).mul_int(pair_count)), whole(1.0))
  }
}

// How far apart two scores may be through rounding alone.
pub fn Sample.rounding(self) -> F64 {
  1e-11 * match @objective {
    :modularity => 1.0 + @resolution
    :constant_potts => @edges.sum(edge => edge.weight) + @resolution * F64(@node_count).powi(2)
  }
}

// Whether a walk from each node, along edges inside its community, reaches all of that community.
pub fn Sample.is_connected(self, labels: [u32]) -> Bool {
  for start in 0..@node_count {
    var reached = Set.of([u32(start)]), size_before = 0
    while reached.size > size_before {
      size_before = reached.size
      for edge in @edges {
        if labels[edge.a] == labels[edge.b] and reached.has_any(Set.of([edge.a, edge.b])) {
          reached.extend([edge.a, edge.b])
        }
      }
    }

    if reached.size != labels.count(label => label == labels[start]) { return false }
  }

  true
}

pub fn is_nested(finer: [u32], coarser: [u32]) -> Bool {
  for a in 0..finer.size {
    for b in 0..a {
      if finer[a] == finer[b] and coarser[a] != coarser[b] { return false }
    }
  }

  true
}

// Folds one community at a time, and works out every size and weight afresh, in exact arithmetic.
// Nodes with different `groups` are never joined. Each node ends up labeled by its community's
// first node.
pub fn Sample.folded(self, start: [u32], groups: [u32], least_size: Size) -> List<u32> {
  var labels = start.map(label => u32(start.find(label) else panic("it's in the list")))
  loop {
    var totals = Map<(u32, u32), Integer>()
    for edge in @edges {
      (a, b) = (labels[edge.a], labels[edge.b])
      if a == b or groups[edge.a] != groups[edge.b] { continue }
      for pair in [(a, b), (b, a)] {
        if size_of(pair.0, labels) >= least_size { continue }
        totals[pair] = (totals.get(pair) else whole(0.0)).add(whole(edge.weight))
      }
    }

    pairs = totals.keys()
    (tiny, _) = pairs.min_by(pair => (size_of(pair.0, labels), pair.0)) else return labels
    choices = pairs.filter(pair => pair.0 == tiny)
    heaviest =
      choices.filter(pair => choices.all(other => totals[pair].compare(totals[other]) >= 0))
    (_, chosen) =
      heaviest.min_by(pair => (size_of(pair.1, labels), pair.1)) else panic("it has one")
    labels = labels.map(label => if [tiny, chosen].has(label) { min(tiny, chosen) } else { label })
  }
}

fn size_of(community: u32, labels: [u32]) -> Size { labels.count(label => label == community) }
