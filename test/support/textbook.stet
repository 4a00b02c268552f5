// The scores as README.md defines them, in linear time and with none of the package's code.

import leiden { Options }

// Each label has to be below the number of nodes.
pub fn textbook_score(edges: [(Int, Int, F64)], labels: [Int], options: Options) -> F64 {
  var inside = List.filled(labels.size, 0.0), degrees = copy inside, sizes = copy inside
  for label in labels { sizes[label] += 1.0 }
  for (a, b, weight) in edges {
    degrees[labels[a]] += weight
    degrees[labels[b]] += weight
    if labels[a] == labels[b] { inside[labels[a]] += weight }
  }

  total = edges.sum(edge => edge.2)
  var score = 0.0
  for community, size in sizes {
    score += match options.objective {
      :modularity => inside[community] / total
        - options.resolution * (degrees[community] / (2.0 * total)).powi(2)
      :constant_potts => inside[community] - options.resolution * size * (size - 1.0) / 2.0
    }
  }

  score
}

// How far apart two scores may be through rounding alone.
pub fn rounding(edges: [(Int, Int, F64)], options: Options) -> F64 {
  1e-10 * if options.objective is :modularity { 1.0 } else { edges.sum(edge => edge.2) }
}
