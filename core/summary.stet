// What a tier reports about each of its communities.

import ./connectivity { lies_inside }
import ./edge { Edge, are_among }
import ./partition { Partition }
import ./splitting { Parents }

// Weights are in the caller's units, and a sum that's too large for a float is infinity.
pub data Summary {
  // The number of the community that it lies inside, in the tier before. It's none in tier 0.
  parent: Int? = none,
  // Of the edges with both ends in it. A self-loop counts once.
  own_weight: F64 = 0.0,
  // Of the edges with just one end in it.
  leaving_weight: F64 = 0.0,
}

pub fn summarize(edges: [Edge], partition: Partition, parents: Parents?) -> List<Summary> {
  proved require are_among(edges, partition.labels.size)
  proved require if parents is some(coarser) {
    lies_inside(partition.labels, coarser.communities.labels)
  }

  claim result.size == partition.count
  claim match parents {
    some(coarser) => has_parents(result, partition, coarser.communities)
    none => every summary in result { summary.parent is none }
  }

  // The search's scaled weights won't do here, since a light edge can round to 0 among them.
  var summaries = List.filled(partition.count, Summary {})
  for edge in edges {
    (a, b) = (partition.labels[edge.a], partition.labels[edge.b])
    if a == b {
      summaries[a].own_weight += edge.weight
    } else {
      summaries[a].leaving_weight += edge.weight
      summaries[b].leaving_weight += edge.weight
    }
  }

  if parents is some(coarser) {
    for node, label in partition.labels {
      summaries[label].parent = Int(coarser.communities.labels[node])
    }
  }

  summaries
}

// A community's parent is the coarser community of every one of its nodes.
pub spec fn has_parents(summaries: [Summary], partition: Partition, coarser: Partition) -> Bool {
  summaries.size == partition.count
    and coarser.labels.size == partition.labels.size
    and every node, label in partition.labels {
      summaries[label].parent == Int(coarser.labels[node])
    }
}
