// The scores as README.md defines them, in linear time and with none of the package's code.

import leiden { Options }

// Kahan's sum. A plain one drifts over a million edges, and a high resolution magnifies that.
type Sum { value: F64 = 0.0, excess: F64 = 0.0 }

fn Sum.add(edit self, term: F64) {
  corrected = term - @excess
  next = @value + corrected
  @excess = (next - @value) - corrected
  @value = next
}

// Each label has to be below the number of nodes.
pub fn textbook_score(edges: [(Int, Int, F64)], labels: [Int], options: Options) -> F64 {
  var inside = List.filled(labels.size, Sum {}), degrees = copy inside, total = Sum {}
  var sizes = List.filled(labels.size, 0.0)
  for label in labels { sizes[label] += 1.0 }
  for (a, b, weight) in edges {
    total.add(weight)
    degrees[labels[a]].add(weight)
    degrees[labels[b]].add(weight)
    if labels[a] == labels[b] { inside[labels[a]].add(weight) }
  }

  var score = Sum {}
  for community, size in sizes {
    score.add(match options.objective {
      :modularity => inside[community].value / total.value
        - options.resolution * (degrees[community].value / (2.0 * total.value)).powi(2)
      :constant_potts => inside[community].value - options.resolution * size * (size - 1.0) / 2.0
    })
  }

  score.value
}

// How far apart two scores may be through rounding alone.
pub fn rounding(edges: [(Int, Int, F64)], options: Options) -> F64 {
  1e-10 * if options.objective is :modularity { 1.0 } else { edges.sum(edge => edge.2) }
}
