// Both objectives reward the weight inside communities, and charge for each pair of nodes that
// shares one: `penalty` times the product of their masses. So the search needn't tell them apart.

import ./edge { Edge, are_among }
import ./partition { Partition }

pub type Objective = modularity | constant_potts

// Wide enough for the binary exponent of any float.
type Exponent = Int where -1101 <= it <= 1101

// An objective, as it applies to one graph. Weights are divided by a power of two, which is exact,
// so that their sums and products stay in range however large or small the caller's are.
pub type Scoring {
  objective: Objective,
  resolution: F64,
  exponent: Exponent,
  total_weight: F64,
  // A node's mass is its weighted degree for modularity, and 1 for the constant Potts model.
  pub readonly masses: List<F64>,
  pub readonly penalty: F64,
}

pub fn Scoring.new(
  node_count: Size,
  edges: [Edge],
  objective: Objective,
  resolution: F64,
) -> Scoring {
  proved require are_among(edges, node_count)
  claim result.masses.size == node_count

  // The constant Potts model's resolution is a weight too, so it's scaled along with the others.
  var heaviest = if objective is :constant_potts { resolution } else { 0.0 }
  for edge in edges { heaviest = max(heaviest, edge.weight) }
  exponent = heaviest.frexp().1 - 1

  var degrees = List.filled(node_count, 0.0), total_weight = 0.0
  for edge in edges {
    weight = edge.weight.ldexp(-exponent)
    degrees[edge.a] += weight
    degrees[edge.b] += weight
    total_weight += weight
  }

  (masses, penalty) = match objective {
    :modularity => (degrees, if edges.is_empty() { 0.0 } else { resolution / (2.0 * total_weight) })
    :constant_potts => (List.filled(node_count, 1.0), resolution.ldexp(-exponent))
  }

  Scoring { objective, resolution, exponent, total_weight, masses, penalty }
}

// An edge's weight, in the same unit as the penalty. It can round to 0 beside a far heavier edge.
pub fn Scoring.weight_of(self, edge: Edge) -> F64 { edge.weight.ldexp(-@exponent) }

// The score, up to a positive factor. Compare these and not scores, which can overflow.
pub fn Scoring.quality(self, edges: [Edge], partition: Partition) -> F64 {
  proved require partition.labels.size == @masses.size and are_among(edges, @masses.size)

  var inside = 0.0
  for edge in edges {
    if partition.labels[edge.a] == partition.labels[edge.b] { inside += @weight_of(edge) }
  }

  masses = partition.totals(@masses)
  match @objective {
    :modularity => {
      if edges.is_empty() { return 0.0 }
      expected = masses.sum(mass => (mass / (2.0 * @total_weight)).powi(2))
      inside / @total_weight - @resolution * expected
    }
    :constant_potts => inside - @penalty * masses.sum(size => size * (size - 1.0) / 2.0)
  }
}

// The score that the caller knows.
pub fn Scoring.score(self, edges: [Edge], partition: Partition) -> F64 {
  proved require partition.labels.size == @masses.size and are_among(edges, @masses.size)

  @score_of(@quality(edges, partition))
}

// Turns a quality into the score that the caller knows.
pub fn Scoring.score_of(self, quality: F64) -> F64 {
  match @objective {
    :modularity => quality
    :constant_potts => quality.ldexp(@exponent)
  }
}
