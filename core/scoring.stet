// Both objectives reward the weight inside communities, and charge for each pair of nodes that
// shares one: `penalty` times the product of their masses. So the search needn't tell them apart.

import ./edge { Edge, are_among }
import ./exact { Expansion, add_product }
import ./partition { Partition }

import math { ExactSum }

pub type Objective = modularity | constant_potts

// Wide enough for the binary exponent of any float.
pub type Exponent = Int where -1101 <= it <= 1101

// An objective, as it applies to one graph. Weights are divided by a power of two, which is exact,
// so that their sums and products stay in range however large or small the caller's are.
pub type Scoring {
  pub readonly objective: Objective,
  pub readonly resolution: F64,
  // The unit of weight is 2 to this power.
  pub readonly exponent: Exponent,
  // A node's mass is its weighted degree for modularity, and 1 for the constant Potts model.
  pub readonly masses: List<F64>,
  pub readonly penalty: F64,
}

pub fn Scoring.new(
  node_count: Size,
  edges: [Edge],
  objective: Objective,
  resolution: F64,
) -> Scoring {
  proved require are_among(edges, node_count)
  claim result.masses.size == node_count

  exponent = exponent_for(heaviest_weight(edges), objective, resolution)
  var degrees = List.filled(node_count, 0.0), total_weight = 0.0
  for edge in edges {
    weight = edge.weight.ldexp(-exponent)
    degrees[edge.a] += weight
    degrees[edge.b] += weight
    total_weight += weight
  }

  (masses, penalty) = match objective {
    :modularity => (degrees, if edges.is_empty() { 0.0 } else { resolution / (2.0 * total_weight) })
    :constant_potts => (List.filled(node_count, 1.0), resolution.ldexp(-exponent))
  }

  Scoring { objective, resolution, exponent, masses, penalty }
}

fn heaviest_weight(edges: [Edge]) -> F64 {
  var heaviest = 0.0
  for edge in edges { heaviest = max(heaviest, edge.weight) }
  heaviest
}

// The constant Potts model's resolution is a weight too, so it's scaled along with the others.
fn exponent_for(heaviest: F64, objective: Objective, resolution: F64) -> Exponent {
  largest = if objective is :constant_potts { max(resolution, heaviest) } else { heaviest }
  largest.frexp().1 - 1
}

// An edge's weight, in the same unit as the penalty. It can round to 0 beside a far heavier edge.
pub fn Scoring.weight_of(self, edge: Edge) -> F64 { edge.weight.ldexp(-@exponent) }

// The score, up to a positive factor. Compare these and not scores, which can overflow.
//
// Its terms are added up exactly, and only then rounded, so that the better of two partitions never
// scores lower. Otherwise one heavy edge could make the search drop a good pass.
pub fn Scoring.quality(self, edges: [Edge], partition: Partition) -> F64 {
  proved require partition.labels.size == @masses.size and are_among(edges, @masses.size)

  Sums.of(edges, partition, @objective, @exponent).quality(@resolution)
}

// The score that the caller knows.
pub fn Scoring.score(self, edges: [Edge], partition: Partition) -> F64 {
  proved require partition.labels.size == @masses.size and are_among(edges, @masses.size)

  @score_of(@quality(edges, partition))
}

// Turns a quality into the score that the caller knows.
pub fn Scoring.score_of(self, quality: F64) -> F64 { unscaled(quality, @objective, @exponent) }

fn unscaled(quality: F64, objective: Objective, exponent: Exponent) -> F64 {
  match objective {
    :modularity => quality
    :constant_potts => quality.ldexp(exponent)
  }
}

// Scores one partition at each resolution. It only adds up the edges again when the unit changes.
pub fn scores_at(
  edges: [Edge],
  partition: Partition,
  objective: Objective,
  resolutions: [F64],
) -> List<F64> {
  proved require are_among(edges, partition.labels.size)
  claim result.size == resolutions.size
  claim every at, score in result {
    scoring = Scoring.new(partition.labels.size, edges, objective, resolutions[at])
    identical(score, scoring.score(edges, partition))
  }

  first = resolutions.first() else return []
  heaviest = heaviest_weight(edges)
  var exponent = exponent_for(heaviest, objective, first), scores = List<F64>()
  var sums = Sums.of(edges, partition, objective, exponent)
  for done, resolution in resolutions {
    invariant identical(sums, Sums.of(edges, partition, objective, exponent))
    invariant scores.size == done and every at, score in scores {
      scoring = Scoring.new(partition.labels.size, edges, objective, resolutions[at])
      identical(score, scoring.score(edges, partition))
    }

    needed = exponent_for(heaviest, objective, resolution)
    if needed != exponent {
      (exponent, sums) = (needed, Sums.of(edges, partition, objective, needed))
    }

    scores.push(unscaled(sums.quality(resolution), objective, exponent))
  }

  scores
}

// All that a quality needs to know of the edges and the partition, whatever the resolution.
type Sums = no_edges | modularity(ModularitySums) | constant_potts(PottsSums)

fn Sums.of(edges: [Edge], partition: Partition, objective: Objective, exponent: Exponent) -> Sums {
  proved require are_among(edges, partition.labels.size)

  match objective {
    :modularity if edges.is_empty() => :no_edges
    :modularity => :modularity(ModularitySums.of(edges, partition, exponent))
    :constant_potts => :constant_potts(PottsSums.of(edges, partition, exponent))
  }
}

fn Sums.quality(self, resolution: F64) -> F64 {
  match self {
    :no_edges => 0.0
    :modularity(sums) => sums.quality(resolution)
    :constant_potts(sums) => sums.quality(resolution)
  }
}

type PottsSums { inside: ExactSum, pair_count: F64, exponent: Exponent }

fn PottsSums.of(edges: [Edge], partition: Partition, exponent: Exponent) -> PottsSums {
  proved require are_among(edges, partition.labels.size)

  var inside = ExactSum.new()
  for edge in edges {
    if partition.labels[edge.a] == partition.labels[edge.b] {
      inside.add(edge.weight.ldexp(-exponent))
    }
  }

  sizes = partition.totals(List.filled(partition.labels.size, 1.0))
  PottsSums { inside, pair_count: sizes.sum(size => size * (size - 1.0) / 2.0), exponent }
}

fn PottsSums.quality(self, resolution: F64) -> F64 {
  var quality = copy @inside
  quality.add_product(-resolution.ldexp(-@exponent), @pair_count)
  quality.value()
}

type ModularitySums { total: Expansion, inside: Expansion, degrees: List<Expansion> }

fn ModularitySums.of(edges: [Edge], partition: Partition, exponent: Exponent) -> ModularitySums {
  proved require are_among(edges, partition.labels.size)

  var total = Expansion.zero(), inside = Expansion.zero()
  var degrees = List.filled(partition.count, Expansion.zero())
  for at, edge in edges {
    // No sum has more parts than there are edges, which shows the prover that they fit in memory.
    invariant total.parts.size <= at and inside.parts.size <= at
    invariant degrees.size == partition.count
      and every degree in degrees { degree.parts.size <= at }

    weight = edge.weight.ldexp(-exponent)
    (a, b) = (partition.labels[edge.a], partition.labels[edge.b])
    total.add(weight)
    if a == b {
      inside.add(weight)
      degrees[a].add(2.0 * weight)
    } else {
      degrees[a].add(weight)
      degrees[b].add(weight)
    }
  }

  ModularitySums { total, inside, degrees }
}

// In README.md's terms this is (4m Σe − γ ΣK²) / 4m², whose divisor is the same for any partition.
fn ModularitySums.quality(self, resolution: F64) -> F64 {
  // With a huge resolution, both are scaled down so that the numerator can't overflow.
  scale = if resolution > 1e100 { F64(1).ldexp(-512) } else { 1.0 }
  var numerator = ExactSum.new(), divisor = ExactSum.new()
  add_product(edit numerator, 4.0 * scale, @total, @inside)
  for degree in @degrees {
    add_product(edit numerator, -resolution * scale, degree, degree)
  }

  add_product(edit divisor, 4.0 * scale, @total, @total)
  numerator.value() / divisor.value()
}
