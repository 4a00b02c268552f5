// Runs a search at each resolution in turn, within the communities of the one before. All the
// communities are searched at once, so their number doesn't affect the time.

import ./connectivity {
  are_connected, connected_pieces, inner_edges, lies_inside, pieces_are_unique, stays_in_one_piece,
  stays_inside,
}
import ./edge { Edge, are_among }
import ./folding { fold_tiny }
import ./partition { Partition }
import ./scoring { Objective, Scoring, scores_at }
import ./search { Settings, never_fall, search }
import ./splitting { Parents }
import ./summary { Summary, has_parents, summarize }

pub data TierOutcome {
  resolution: F64,
  partition: Partition,
  summaries: List<Summary>,
  // The score of `partition`, which folding can leave below the last of `scores`.
  score: F64,
  // The score before the first pass, and after each one.
  scores: List<F64>,
  has_converged: Bool,
} where scores.size > 0

// Nodes with different `groups` are never joined. Before each pass, `should_continue` is given the
// tier's number and its scores so far. After a no, the later tiers repeat that one.
pub fn search_tiers(
  edges: [Edge],
  objective: Objective,
  resolutions: [F64],
  groups: [u32],
  start: Partition,
  settings: Settings,
  least_size: Size,
  should_continue: fn(Size, [F64]) -> Bool,
) -> List<TierOutcome> {
  proved require are_among(edges, start.labels.size) and groups.size == start.labels.size
  proved require settings.tolerance >= 0.0
  claim terminates
  claim result.size == resolutions.size
  claim every tier in result { tier.partition.labels.size == groups.size }
  claim are_tiers(result, edges, groups)

  // A tier's score is its own, and its last unless it was folded. Its first is the tier before's.
  claim every at, tier in result {
    scoring = Scoring.new(groups.size, edges, objective, resolutions[at])
    identical(tier.resolution, resolutions[at])
      and identical(tier.score, scoring.score(edges, tier.partition))
      and (is_folded(least_size, tier.scores)
        or identical(tier.score, tier.scores[tier.scores.size - 1]))
      and (at == 0 or identical(tier.scores[0], scoring.score(edges, result[at - 1].partition)))
  }

  var tiers = List<TierOutcome>(), is_stopped = settings.max_passes == 0
  for tier, resolution in resolutions {
    invariant tiers.size == tier and are_tiers(tiers, edges, groups)
    invariant every done in tiers { done.partition.labels.size == groups.size }
    invariant every at, done in tiers {
      scoring = Scoring.new(groups.size, edges, objective, resolutions[at])
      identical(done.resolution, resolutions[at])
        and identical(done.score, scoring.score(edges, done.partition))
        and (is_folded(least_size, done.scores)
          or identical(done.score, done.scores[done.scores.size - 1]))
        and (at == 0 or identical(done.scores[0], scoring.score(edges, tiers[at - 1].partition)))
    }

    is_later = tier > 0
    prove if is_later { tiers[tier - 1].is_sound(edges, groups) }
    first = if is_later { tiers[tier - 1].partition } else { start }
    (partition, score, scores, has_converged) = search_within(
      edges,
      if is_later { first.labels[..] } else { groups },
      Scoring.new(groups.size, edges, objective, resolution),
      first,
      should_split: is_later,
      settings,
      least_size,
      so_far => {
        is_stopped = not should_continue(tier, so_far)
        not is_stopped
      },
    )

    summaries = summarize(edges, partition, if is_later { first } else { none })
    next = TierOutcome { resolution, partition, summaries, score, scores, has_converged }

    // An importer's release searches for this proof afresh, and these steps keep that short.
    prove if is_later { next.divides(first) }
    prove next.is_sound(edges, groups)
    tiers.push(next)
    if is_stopped {
      tiers.append(repeats_of(tiers[tier], edges, objective, resolutions[tier + 1..]))
      break
    }
  }

  tiers
}

// The tiers that follow `last` if they run no pass. Only their scores and parents are new, so this
// takes far less time than setting up a search for each.
fn repeats_of(
  last: TierOutcome,
  edges: [Edge],
  objective: Objective,
  resolutions: [F64],
) -> List<TierOutcome> {
  proved require are_among(edges, last.partition.labels.size)

  scores = scores_at(edges, last.partition, objective, resolutions)
  List.filled_by(resolutions.size, at => TierOutcome {
    resolution: resolutions[at],
    partition: last.partition,
    summaries: List.filled_by(last.summaries.size, parent => {
      Summary { ..last.summaries[parent], parent }
    }),
    score: scores[at],
    scores: [scores[at]],
    has_converged: false,
  })
}

pub spec fn are_tiers(tiers: [TierOutcome], edges: [Edge], groups: [u32]) -> Bool {
  (every tier in tiers { tier.is_sound(edges, groups) })
    and (tiers.is_empty() or every summary in tiers[0].summaries { summary.parent is none })
    and every at in 1..tiers.size { tiers[at].divides(tiers[at - 1].partition) }
}

// Its communities are connected and keep to the groups, and its scores never fall.
pub spec fn TierOutcome.is_sound(self, edges: [Edge], groups: [u32]) -> Bool {
  opaque

  are_connected(edges, @partition.labels)
    and lies_inside(@partition.labels, groups)
    and @summaries.size == @partition.count
    and never_fall(@scores)
}

// It lies inside the coarser communities, and with no passes it's the same.
pub spec fn TierOutcome.divides(self, coarser: Partition) -> Bool {
  opaque

  lies_inside(@partition.labels, coarser.labels)
    and has_parents(@summaries, @partition, coarser)
    and (@scores.size > 1 or @partition == coarser)
}

// A least size of 0 or 1 folds nothing, and nor does a tier that ran no pass.
pub spec fn is_folded(least_size: Size, scores: [F64]) -> Bool {
  least_size > 1 and scores.size > 1
}

// Returns the folded answer, its score, the scores by pass and whether those converged.
fn search_within(
  edges: [Edge],
  groups: [u32],
  scoring: Scoring,
  start: Partition,
  should_split: Bool,
  settings: Settings,
  least_size: Size,
  should_continue: fn([F64]) -> Bool,
) -> (Partition, F64, List<F64>, Bool) {
  proved require are_among(edges, groups.size) and scoring.masses.size == groups.size
  proved require start.labels.size == groups.size and settings.tolerance >= 0.0
  proved require if should_split { groups == start.labels and are_connected(edges, groups) }
  claim are_connected(edges, result.0.labels) and lies_inside(result.0.labels, groups)
  claim result.2.size > 0
  claim never_fall(result.2)
  claim identical(result.1, scoring.score(edges, result.0))
  claim is_folded(least_size, result.2) or identical(result.1, result.2[result.2.size - 1])
  claim if should_split {
    identical(result.2[0], scoring.score(edges, start)) and (result.2.size > 1 or result.0 == start)
  }

  // Folding parts no nodes that the passes put together, and leaves their record alone.
  claim every search returned passes {
    lies_inside(passes.levels[passes.levels.size - 1].labels, result.0.labels)
      and identical(result.2, passes.scores)
      and result.3 == passes.has_converged
  }

  usable = inner_edges(edges, groups)
  outcome = search(edges, usable, scoring, start, should_split, settings, should_continue)
  answer = outcome.levels[outcome.levels.size - 1]
  proof stays_inside(answer.labels, groups, usable, edges)
  prove if should_split { connected_pieces(usable, start) == start } by {
    prove are_connected(usable, start.labels)
    pieces_are_unique(connected_pieces(usable, start), start, start.labels, usable)
  }

  pass_count = outcome.scores.size - 1
  if least_size <= 1 or pass_count == 0 {
    return (answer, outcome.scores[pass_count], outcome.scores, outcome.has_converged)
  }

  parents = if should_split { Parents { communities: start, edges, scoring } } else { none }
  folded = fold_tier(usable, answer, parents, least_size)
  proof stays_inside(folded.labels, groups, usable, edges)
  (folded, scoring.score(edges, folded), outcome.scores, outcome.has_converged)
}

fn fold_tier(
  usable: [Edge],
  unfolded: Partition,
  parents: Parents?,
  least_size: Size,
) -> Partition {
  proved require are_connected(usable, unfolded.labels)
  proved require if parents is some(coarser) { coarser.cover(unfolded.labels.size) }
  claim are_connected(usable, result.labels) and lies_inside(unfolded.labels, result.labels)

  var folded = fold_tiny(usable, unfolded, least_size)

  // A pass nearly always leaves no two parts that would gain by merging, and folding keeps that so.
  // But if it did leave two, a fold could undo the part of the split that paid for them.
  if parents is some(coarser) and folded.count < unfolded.count {
    folded = coarser.split_unless_worse(folded)
  }

  // Like a pass, folding only proposes, so the proofs needn't follow its choices.
  pieces = connected_pieces(usable, folded)
  proof stays_in_one_piece(unfolded.labels, pieces.labels, folded.labels, usable)
  pieces
}
