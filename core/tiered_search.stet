// Runs a search at each resolution in turn, within the communities of the one before. All the
// communities are searched at once, so their number doesn't affect the time.

import ./edge { Edge, are_among }
import ./partition { Partition }
import ./scoring { Objective, Scoring }
import ./search { search }
import ./summary { Summary, summarize }

pub data TierOutcome {
  resolution: F64,
  partition: Partition,
  summaries: List<Summary>,
  // The score before the first pass, and after each one.
  scores: List<F64>,
  has_converged: Bool,
} where scores.size > 0

// Nodes with different `groups` are never joined. Before each pass, `should_continue` is given the
// tier's number and its scores so far.
pub fn search_tiers(
  edges: [Edge],
  objective: Objective,
  resolutions: [F64],
  groups: [u32],
  start: Partition,
  seed: Int,
  tolerance: F64,
  should_continue: fn(Size, [F64]) -> Bool,
) -> List<TierOutcome> {
  proved require are_among(edges, start.labels.size) and groups.size == start.labels.size
  proved require tolerance >= 0.0

  var tiers = List<TierOutcome>(), usable = inner_edges(edges, groups), current = start
  for tier, resolution in resolutions {
    outcome = search(
      edges,
      usable,
      Scoring.new(start.labels.size, edges, objective, resolution),
      current,
      should_split: tier > 0,
      seed,
      tolerance,
      scores => should_continue(tier, scores),
    )

    partition = outcome.levels[outcome.levels.size - 1]
    summaries = summarize(edges, partition, if tier > 0 { current } else { none })
    current = partition
    usable = inner_edges(edges, partition.labels)
    tiers.push(TierOutcome {
      resolution,
      partition,
      summaries,
      scores: outcome.scores,
      has_converged: outcome.has_converged,
    })
  }

  tiers
}

fn inner_edges(edges: [Edge], labels: [u32]) -> List<Edge> {
  proved require are_among(edges, labels.size)

  edges.filter(edge => labels[edge.a] == labels[edge.b])
}
