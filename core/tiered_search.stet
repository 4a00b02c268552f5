// Runs a search at each resolution in turn, within the communities of the one before. All the
// communities are searched at once, so their number doesn't affect the time.

import ./connectivity {
  are_connected, connected_pieces, inner_edges, lies_inside, pieces_are_unique, stays_inside,
}
import ./edge { Edge, are_among }
import ./partition { Partition }
import ./scoring { Objective, Scoring }
import ./search { never_fall, search }
import ./summary { Summary, has_parents, summarize }

pub data TierOutcome {
  resolution: F64,
  partition: Partition,
  summaries: List<Summary>,
  // The score before the first pass, and after each one.
  scores: List<F64>,
  has_converged: Bool,
} where scores.size > 0

// Nodes with different `groups` are never joined. Before each pass, `should_continue` is given the
// tier's number and its scores so far.
pub fn search_tiers(
  edges: [Edge],
  objective: Objective,
  resolutions: [F64],
  groups: [u32],
  start: Partition,
  seed: Int,
  tolerance: F64,
  should_continue: fn(Size, [F64]) -> Bool,
) -> List<TierOutcome> {
  proved require are_among(edges, start.labels.size) and groups.size == start.labels.size
  proved require tolerance >= 0.0
  claim terminates
  claim result.size == resolutions.size
  claim every tier in result { tier.partition.labels.size == groups.size }
  claim are_tiers(result, edges, groups)

  // A tier's last score is its own, and its first is that of the tier before.
  claim every at, tier in result {
    scoring = Scoring.new(groups.size, edges, objective, resolutions[at])
    identical(tier.resolution, resolutions[at])
      and identical(tier.scores[tier.scores.size - 1], scoring.score(edges, tier.partition))
      and (at == 0 or identical(tier.scores[0], scoring.score(edges, result[at - 1].partition)))
  }

  var tiers = List<TierOutcome>()
  for tier, resolution in resolutions {
    invariant tiers.size == tier and are_tiers(tiers, edges, groups)
    invariant every done in tiers { done.partition.labels.size == groups.size }
    invariant every at, done in tiers {
      scoring = Scoring.new(groups.size, edges, objective, resolutions[at])
      identical(done.resolution, resolutions[at])
        and identical(done.scores[done.scores.size - 1], scoring.score(edges, done.partition))
        and (at == 0 or identical(done.scores[0], scoring.score(edges, tiers[at - 1].partition)))
    }

    is_later = tier > 0
    prove if is_later { tiers[tier - 1].is_sound(edges, groups) }
    first = if is_later { tiers[tier - 1].partition } else { start }
    (partition, scores, has_converged) = search_within(
      edges,
      if is_later { first.labels[..] } else { groups },
      Scoring.new(groups.size, edges, objective, resolution),
      first,
      should_split: is_later,
      seed,
      tolerance,
      so_far => should_continue(tier, so_far),
    )

    summaries = summarize(edges, partition, if is_later { first } else { none })
    next = TierOutcome { resolution, partition, summaries, scores, has_converged }

    // An importer's release searches for this proof afresh, and these steps keep that short.
    prove if is_later { next.divides(first) }
    prove next.is_sound(edges, groups)
    tiers.push(next)
  }

  tiers
}

pub spec fn are_tiers(tiers: [TierOutcome], edges: [Edge], groups: [u32]) -> Bool {
  (every tier in tiers { tier.is_sound(edges, groups) })
    and (tiers.is_empty() or every summary in tiers[0].summaries { summary.parent is none })
    and every at in 1..tiers.size { tiers[at].divides(tiers[at - 1].partition) }
}

// Its communities are connected and keep to the groups, and its scores never fall.
pub spec fn TierOutcome.is_sound(self, edges: [Edge], groups: [u32]) -> Bool {
  opaque

  are_connected(edges, @partition.labels)
    and lies_inside(@partition.labels, groups)
    and @summaries.size == @partition.count
    and never_fall(@scores)
}

// It lies inside the coarser communities, and with no passes it's the same.
pub spec fn TierOutcome.divides(self, coarser: Partition) -> Bool {
  opaque

  lies_inside(@partition.labels, coarser.labels)
    and has_parents(@summaries, @partition, coarser)
    and (@scores.size > 1 or @partition == coarser)
}

// Returns the answer, its scores and whether it converged.
fn search_within(
  edges: [Edge],
  groups: [u32],
  scoring: Scoring,
  start: Partition,
  should_split: Bool,
  seed: Int,
  tolerance: F64,
  should_continue: fn([F64]) -> Bool,
) -> (Partition, List<F64>, Bool) {
  proved require are_among(edges, groups.size) and scoring.masses.size == groups.size
  proved require start.labels.size == groups.size and tolerance >= 0.0
  proved require if should_split { groups == start.labels and are_connected(edges, groups) }
  claim are_connected(edges, result.0.labels) and lies_inside(result.0.labels, groups)
  claim result.1.size > 0
  claim never_fall(result.1)
  claim identical(result.1[result.1.size - 1], scoring.score(edges, result.0))
  claim if should_split {
    identical(result.1[0], scoring.score(edges, start)) and (result.1.size > 1 or result.0 == start)
  }

  usable = inner_edges(edges, groups)
  outcome = search(edges, usable, scoring, start, should_split, seed, tolerance, should_continue)
  answer = outcome.levels[outcome.levels.size - 1]
  proof stays_inside(answer.labels, groups, usable, edges)
  prove if should_split { connected_pieces(usable, start) == start } by {
    prove are_connected(usable, start.labels)
    pieces_are_unique(connected_pieces(usable, start), start, start.labels, usable)
  }

  (answer, outcome.scores, outcome.has_converged)
}
