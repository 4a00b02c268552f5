// Graphs of any size, for the scripts in test/.

import random

pub type Shape = planted | unstructured | hubs | grid | path | star

// How many nodes each planted group has.
pub const group_size = 100

pub fn edges_of(shape: Shape, node_count: Int) -> List<(Int, Int)> {
  var rng = random.new(1), edges = List<(Int, Int)>()
  side = node_count.isqrt()
  for node in 1..node_count {
    match shape {
      // Seven in ten edges stay within a group.
      :planted => for _ in 0..10 {
        first = node - node % group_size
        mate = first + rng.below(min(group_size, node_count - first))
        edges.push((node, if rng.chance(0.7) { mate } else { rng.below(node_count) }))
      }
      :unstructured => for _ in 0..3 { edges.push((node, rng.below(node_count))) }
      // A node attracts new edges in proportion to those that it has.
      :hubs => for _ in 0..3 {
        (a, b) = rng.choice(edges) else (0, 0)
        edges.push((node, if rng.chance(0.5) { a } else { b }))
      }
      :grid => {
        if node % side > 0 { edges.push((node, node - 1)) }
        if node >= side { edges.push((node, node - side)) }
      }
      :path => edges.push((node, node - 1))
      :star => edges.push((node, 0))
    }
  }

  // Real graphs seldom arrive with neighbors side by side.
  rng.shuffle(edit edges)
  edges
}

// The same edges, with weights that span about six orders of magnitude.
pub fn with_varied_weights(ends: [(Int, Int)]) -> List<(Int, Int, F64)> {
  var rng = random.new(3)
  ends.map(((a, b)) => (a, b, (2.0 * rng.normal()).exp()))
}

// A poor start: most nodes are in runs that straddle the planted groups, and every seventh is in
// one community that's in many pieces.
pub fn rough_labels(node_count: Int) -> List<Int> {
  List.filled_by(node_count, node => if node % 7 == 0 { 0 } else { node / 130 })
}

pub fn as_lists(labels: [Int]) -> List<List<Int>> {
  var lists = List.filled(labels.size, List<Int>())
  for node, label in labels { lists[label].push(node) }
  lists
}
