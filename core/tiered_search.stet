// Runs a search at each resolution in turn, within the communities of the one before. All the
// communities are searched at once, so their number doesn't affect the time.

import ./connectivity {
  are_connected, connected_pieces, inner_edges, lies_inside, pieces_are_unique, stays_in_one_piece,
  stays_inside,
}
import ./edge { Edge, are_among }
import ./folding { fold_tiny }
import ./partition { Partition }
import ./scoring { Objective, Scoring, scores_at }
import ./search { Outcome, Problem, Settings, never_fall, search }
import ./splitting { Parents }
import ./summary { Summary, has_parents, summarize }

// What a tiered search works on.
pub data TieredProblem {
  edges: [Edge],
  objective: Objective,
  resolutions: [F64],
  // Nodes in different groups are never joined.
  groups: [u32],
  // Where tier 0 starts.
  start: read Partition,
  least_size: Size = 1,
}

spec fn TieredProblem.is_consistent(self) -> Bool {
  are_among(@edges, @groups.size) and @start.labels.size == @groups.size
}

pub data TierOutcome {
  resolution: F64,
  partition: Partition,
  summaries: List<Summary>,
  // The score of `partition`, which folding can leave below the last of `scores`.
  score: F64,
  // The score before the first pass, and after each one.
  scores: List<F64>,
  has_converged: Bool,
} where scores.size > 0

// Before each pass, `should_continue` is given the tier's number and its scores so far. After a no,
// the later tiers repeat that one.
pub fn search_tiers(
  tiered: TieredProblem,
  settings: Settings,
  should_continue: fn(Size, [F64]) -> Bool,
) -> List<TierOutcome> {
  proved require tiered.is_consistent() and settings.tolerance >= 0.0
  claim terminates
  claim result.size == tiered.resolutions.size
  claim every tier in result { tier.partition.labels.size == tiered.groups.size }
  claim are_tiers(result, tiered.edges, tiered.groups)
  claim are_scored(result, tiered.edges, tiered.objective, tiered.resolutions, tiered.least_size)

  TieredProblem { edges, objective, resolutions, groups, .. } = tiered
  var tiers = List<TierOutcome>(), is_stopped = settings.max_passes == 0
  for tier, resolution in resolutions {
    invariant tiers.size == tier and are_tiers(tiers, edges, groups)
    invariant every done in tiers { done.partition.labels.size == groups.size }
    invariant are_scored(tiers, edges, objective, resolutions, tiered.least_size)

    prove if tier > 0 { tiers[tier - 1].is_sound(edges, groups) }
    scoring = Scoring.new(groups.size, edges, objective, resolution)
    parents = if tier > 0 {
      Parents { communities: tiers[tier - 1].partition, edges, scoring }
    } else {
      none
    }

    next = search_tier(tiered, scoring, parents, settings, so_far => {
      is_stopped = not should_continue(tier, so_far)
      not is_stopped
    })

    tiers.push(next)
    if is_stopped {
      tiers.append(repeats_of(tiers[tier], edges, objective, resolutions[tier + 1..]))
      break
    }
  }

  tiers
}

// The tiers that follow `last` if they run no pass. Only their scores and parents are new, so this
// takes far less time than setting up a search for each.
fn repeats_of(
  last: TierOutcome,
  edges: [Edge],
  objective: Objective,
  resolutions: [F64],
) -> List<TierOutcome> {
  proved require are_among(edges, last.partition.labels.size)

  scores = scores_at(edges, last.partition, objective, resolutions)
  List.filled_by(resolutions.size, at => TierOutcome {
    resolution: resolutions[at],
    partition: last.partition,
    summaries: List.filled_by(last.summaries.size, parent => {
      Summary { ..last.summaries[parent], parent }
    }),
    score: scores[at],
    scores: [scores[at]],
    has_converged: false,
  })
}

pub spec fn are_tiers(tiers: [TierOutcome], edges: [Edge], groups: [u32]) -> Bool {
  (every tier in tiers { tier.is_sound(edges, groups) })
    and (tiers.is_empty() or every summary in tiers[0].summaries { summary.parent is none })
    and every at in 1..tiers.size { tiers[at].divides(tiers[at - 1].partition) }
}

// Each tier's scores are at its own resolution. Its `score` is that of its communities, and is the
// last of its `scores` unless it was folded. The first of those is the tier before's.
pub spec fn are_scored(
  tiers: [TierOutcome],
  edges: [Edge],
  objective: Objective,
  resolutions: [F64],
  least_size: Size,
) -> Bool {
  tiers.size <= resolutions.size and every at, tier in tiers {
    scoring = Scoring.new(tier.partition.labels.size, edges, objective, resolutions[at])
    identical(tier.resolution, resolutions[at])
      and tier.is_scored_by(scoring, edges, least_size)
      and (at == 0 or identical(tier.scores[0], scoring.score(edges, tiers[at - 1].partition)))
  }
}

spec fn TierOutcome.is_scored_by(self, scoring: Scoring, edges: [Edge], least_size: Size) -> Bool {
  identical(@score, scoring.score(edges, @partition))
    and (is_folded(least_size, @scores) or identical(@score, @scores[@scores.size - 1]))
}

// Its communities are connected and keep to the groups, and its scores never fall.
pub spec fn TierOutcome.is_sound(self, edges: [Edge], groups: [u32]) -> Bool {
  opaque

  are_connected(edges, @partition.labels)
    and lies_inside(@partition.labels, groups)
    and @summaries.size == @partition.count
    and never_fall(@scores)
}

// It lies inside the coarser communities, and with no passes it's the same.
pub spec fn TierOutcome.divides(self, coarser: Partition) -> Bool {
  opaque

  lies_inside(@partition.labels, coarser.labels)
    and has_parents(@summaries, @partition, coarser)
    and (@scores.size > 1 or @partition == coarser)
}

// A least size of 0 or 1 folds nothing, and nor does a tier that ran no pass.
spec fn is_folded(least_size: Size, scores: [F64]) -> Bool { least_size > 1 and scores.size > 1 }

// Runs one tier's passes, and folds what they found. Tier 0 has no `parents`.
fn search_tier(
  tiered: TieredProblem,
  scoring: Scoring,
  parents: Parents?,
  settings: Settings,
  should_continue: fn([F64]) -> Bool,
) -> TierOutcome {
  proved require tiered.is_consistent() and scoring.masses.size == tiered.groups.size
  proved require settings.tolerance >= 0.0
  proved require if parents is some(coarser) {
    coarser.cover(tiered.groups.size)
      and are_connected(tiered.edges, coarser.communities.labels)
      and lies_inside(coarser.communities.labels, tiered.groups)
  }

  claim result.partition.labels.size == tiered.groups.size
  claim result.is_sound(tiered.edges, tiered.groups)
  claim identical(result.resolution, scoring.resolution)
  claim result.is_scored_by(scoring, tiered.edges, tiered.least_size)
  claim match parents {
    some(coarser) => result.divides(coarser.communities)
      and identical(result.scores[0], scoring.score(tiered.edges, coarser.communities))
    none => every summary in result.summaries { summary.parent is none }
  }

  // The passes and the fold both weigh their splits against these parents.
  claim before search(given, _, _) { identical(given.parents, parents) }
  claim before fold_tier(given, _, _) { identical(given.parents, parents) }

  // Folding parts no nodes that the passes put together, and leaves their record alone.
  claim every search returned passes {
    lies_inside(passes.levels[passes.levels.size - 1].labels, result.partition.labels)
      and identical(result.scores, passes.scores)
      and result.has_converged == passes.has_converged
  }

  edges = tiered.edges
  start = if parents is some(coarser) { coarser.communities } else { tiered.start }
  groups = if parents is some(coarser) { coarser.communities.labels[..] } else { tiered.groups }
  usable = inner_edges(edges, groups)
  prove if parents is not none { connected_pieces(usable, start) == start } by {
    prove are_connected(usable, start.labels)
    pieces_are_unique(connected_pieces(usable, start), start, start.labels, usable)
  }

  problem = Problem { edges, usable, scoring, start, parents }
  Outcome { levels, scores, has_converged } = search(problem, settings, should_continue)
  var partition = levels[levels.size - 1], score = scores[scores.size - 1]
  if tiered.least_size > 1 and scores.size > 1 {
    partition = fold_tier(problem, partition, tiered.least_size)
    score = scoring.score(edges, partition)
  }

  proof stays_inside(partition.labels, groups, usable, edges)
  summaries = summarize(edges, partition, parents)
  TierOutcome { resolution: scoring.resolution, partition, summaries, score, scores, has_converged }
}

fn fold_tier(problem: Problem, unfolded: Partition, least_size: Size) -> Partition {
  proved require problem.is_consistent() and unfolded.labels.size == problem.node_count()
  proved require are_connected(problem.usable, unfolded.labels)
  claim are_connected(problem.usable, result.labels) and lies_inside(unfolded.labels, result.labels)

  var folded = fold_tiny(problem.usable, unfolded, least_size)

  // A pass nearly always leaves no two parts that would gain by merging, and folding keeps that so.
  // But if it did leave two, a fold could undo the part of the split that paid for them.
  if problem.parents is some(coarser) and folded.count < unfolded.count {
    folded = coarser.split_into(folded, in_a_tie: :stay_apart)
  }

  // Like a pass, folding only proposes, so the proofs needn't follow its choices.
  pieces = connected_pieces(problem.usable, folded)
  proof stays_in_one_piece(unfolded.labels, pieces.labels, folded.labels, problem.usable)
  pieces
}
