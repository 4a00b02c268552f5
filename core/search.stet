// Runs passes, each from the answer of the one before, until they stop helping or the caller has
// had enough.

import ./connectivity {
  Levels, are_nested, are_pieces_of, connected_levels, connected_pieces, is_hierarchy,
  keeps_proposals, pieces_are_unique,
}
import ./edge { Edge, are_among }
import ./network { Network }
import ./partition { Partition }
import ./pass { run_pass }
import ./scoring { Scoring }
import ./splitting { Parents }

import random

// The seed of a search, and when it ends if its caller doesn't stop it first.
pub data Settings { seed: Int = 0, tolerance: F64 = 0.0, max_passes: Size? = none }

pub data Outcome {
  levels: Levels,
  // The score before the first pass, and after each one.
  scores: List<F64>,
  has_converged: Bool,
}

// Scores count all the `edges`, but nodes are only joined along `usable`, which is some or all of
// them. Before each pass, `should_continue` is given the scores so far.
//
// With `should_split`, the first pass also tries rebuilding each of the start's communities, and no
// pass splits one of those without a gain. The usable edges then have to be the ones inside them.
pub fn search(
  edges: [Edge],
  usable: [Edge],
  scoring: Scoring,
  start: Partition,
  should_split: Bool,
  settings: Settings,
  should_continue: fn([F64]) -> Bool,
) -> Outcome {
  proved require are_among(edges, start.labels.size) and scoring.masses.size == start.labels.size
  proved require are_among(usable, start.labels.size) and settings.tolerance >= 0.0
  claim terminates
  claim result.scores.size > 0
  claim is_hierarchy(result.levels, usable, start.labels.size)
  claim identical(result.scores[0], scoring.score(edges, connected_pieces(usable, start)))
  claim identical(
    result.scores[result.scores.size - 1],
    scoring.score(edges, result.levels[result.levels.size - 1]),
  )
  claim if result.scores.size == 1 {
    result.levels[result.levels.size - 1] == connected_pieces(usable, start)
  }

  claim never_fall(result.scores)

  // No pass's work is thrown away, unless the answer scores at least as much.
  claim result.scores.size == run_pass.calls.size + 1
  claim after run_pass returned proposed { Candidate.of(proposals: proposed) called }
  claim every Candidate.of returned candidate {
    not (candidate.score > result.scores[result.scores.size - 1])
  }

  // The levels are all those of the pass that was kept, or the start's if none was.
  claim any Candidate.of returned kept {
    keeps_proposals(result.levels, kept.proposals, usable)
      and identical(kept.score, result.scores[result.scores.size - 1])
  }

  network = Network.of(usable, scoring)
  parents = if should_split { Parents { communities: start, edges, scoring } } else { none }
  var rng = random.new(settings.seed), best = Candidate.of(edges, usable, scoring, [start])
  var scores: List<F64> = [best.score], has_converged = false
  while not has_converged and scores.size - 1 != settings.max_passes and should_continue(scores) {
    // `best` is one of the candidates so far, and none of the others scored more.
    invariant best.is_sound(usable, scoring)
    invariant identical(best.score, scoring.score(edges, best.partition))
    invariant any Candidate.of returned kept { identical(kept, best) }
    invariant every Candidate.of returned candidate { not (candidate.score > best.score) }

    // `scores` runs from the start's score to the best one's, with an entry for each pass.
    invariant scores.size == run_pass.calls.size + 1
    invariant scores.size > 0
      and identical(scores[scores.size - 1], best.score)
      and never_fall(scores)
    invariant identical(scores[0], scoring.score(edges, connected_pieces(usable, start)))
    invariant scores.size > 1 or best.partition == connected_pieces(usable, start)
    decreases if has_converged { 0 } else { 1 + floats_above(best.quality) }

    before = best.quality
    proposals = run_pass(network, best.partition, edit rng, parents)
    next = Candidate.of(edges, usable, scoring, proposals)

    // Rounding can make a move that loses a little look like a gain.
    if next.score >= best.score { best = next }
    scores.push(best.score)
    has_converged = not is_progress(before, best.quality, settings.tolerance)
  }

  levels = connected_levels(start.labels.size, usable, best.proposals)
  proof pieces_are_unique(
    best.partition,
    levels[levels.size - 1],
    best.proposals[best.proposals.size - 1].labels,
    usable,
  )
  Outcome { levels, scores, has_converged }
}

// The levels that a pass proposed, with the connected pieces of the last one and their score.
type Candidate { proposals: List<Partition>, partition: Partition, quality: F64, score: F64 }

spec fn Candidate.is_sound(self, usable: [Edge], scoring: Scoring) -> Bool {
  are_nested(@proposals, scoring.masses.size)
    and are_pieces_of(@partition.labels, @proposals[@proposals.size - 1].labels, usable)
}

fn Candidate.of(
  edges: [Edge],
  usable: [Edge],
  scoring: Scoring,
  take proposals: List<Partition>,
) -> Candidate {
  proved require are_among(edges, scoring.masses.size)
    and are_among(usable, scoring.masses.size)
    and are_nested(proposals, scoring.masses.size)
  claim result.is_sound(usable, scoring) and result.proposals == old proposals
  claim result.partition == connected_pieces(usable, result.proposals[result.proposals.size - 1])
  claim identical(result.score, scoring.score(edges, result.partition))

  // A pass's communities are nearly always connected. But where weights differ by many orders of
  // magnitude, rounding can keep two groups together after the node between them has left.
  partition = connected_pieces(usable, proposals[proposals.size - 1])
  quality = scoring.quality(edges, partition)
  Candidate { proposals, partition, quality, score: scoring.score_of(quality) }
}

// Each score is at least the one before it, or just the same.
pub spec fn never_fall(scores: [F64]) -> Bool {
  every pass in 1..scores.size {
    scores[pass] >= scores[pass - 1] or identical(scores[pass], scores[pass - 1])
  }
}

// Progress means a strictly higher quality, so the search can't go round in circles.
fn is_progress(before: F64, after: F64, tolerance: F64) -> Bool {
  proved require tolerance >= 0.0
  claim if result { floats_above(after) < floats_above(before) }

  after - before > tolerance * after.abs()
}

// A whole number that gets smaller whenever a float gets larger.
spec fn floats_above(value: F64) -> Int {
  claim result >= 0

  magnitude = Int(value.abs().bits())
  (1 << 64) - if value >= 0.0 { magnitude } else { -magnitude }
}
