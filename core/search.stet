// Runs passes, each from the answer of the one before, until they stop helping or the caller has
// had enough.

import ./connectivity {
  Levels, are_nested, are_pieces_of, connected_levels, connected_pieces, is_hierarchy,
  keeps_proposals, pieces_are_unique,
}
import ./edge { Edge, are_among }
import ./network { Network }
import ./partition { Partition }
import ./pass { rebuild, run_pass }
import ./scoring { Scoring }
import ./splitting { Parents }

import random

// What one search works on.
pub data Problem {
  // Scores count all of these.
  edges: [Edge],
  // Nodes are only joined along these, which are some or all of the edges.
  usable: [Edge],
  scoring: read Scoring,
  start: read Partition,
  // Only a later tier has these. It starts from them, and its usable edges are those inside them.
  parents: Parents? = none,
}

pub spec fn Problem.node_count(self) -> Int { @start.labels.size }

// All its fields are about the same nodes.
pub spec fn Problem.is_consistent(self) -> Bool {
  @scoring.masses.size == @node_count()
    and are_among(@edges, @node_count())
    and are_among(@usable, @node_count())
    and if @parents is some(parents) { parents.cover(@node_count()) }
}

// The seed of a search, and when it ends if its caller doesn't stop it first.
pub data Settings { seed: Int = 0, tolerance: F64 = 0.0, max_passes: Size? = none }

pub data Outcome {
  levels: Levels,
  // The score before the first pass, and after each one.
  scores: List<F64>,
  has_converged: Bool,
}

// Before each pass, `should_continue` is given the scores so far. A later tier's first pass begins
// by rebuilding its parents.
pub fn search(problem: Problem, settings: Settings, should_continue: fn([F64]) -> Bool) -> Outcome {
  proved require problem.is_consistent() and settings.tolerance >= 0.0
  spec pieces = connected_pieces(problem.usable, problem.start)

  claim terminates
  claim result.scores.size > 0
  claim is_hierarchy(result.levels, problem.usable, problem.node_count())
  claim identical(result.scores[0], problem.scoring.score(problem.edges, pieces))
  claim identical(
    result.scores[result.scores.size - 1],
    problem.scoring.score(problem.edges, result.levels[result.levels.size - 1]),
  )
  claim if result.scores.size == 1 { result.levels[result.levels.size - 1] == pieces }
  claim never_fall(result.scores)

  // No pass's work is thrown away, unless the answer scores at least as much.
  claim result.scores.size == run_pass.calls.size + 1
  claim after run_pass returned proposed { Candidate.of(proposals: proposed) called }
  claim every Candidate.of returned candidate {
    not (candidate.score > result.scores[result.scores.size - 1])
  }

  // The levels are all those of the pass that was kept, or the start's if none was.
  claim any Candidate.of returned kept {
    keeps_proposals(result.levels, kept.proposals, problem.usable)
      and identical(kept.score, result.scores[result.scores.size - 1])
  }

  Problem { edges, usable, scoring, start, parents } = problem
  network = Network.of(usable, scoring)
  var rng = random.new(settings.seed), best = Candidate.of(problem, [start])
  var scores: List<F64> = [best.score], has_converged = false
  while not has_converged and scores.size - 1 != settings.max_passes and should_continue(scores) {
    // `best` is one of the candidates so far.
    invariant best.is_sound(problem)
    invariant identical(best.score, scoring.score(edges, best.partition))
    invariant any Candidate.of returned kept { identical(kept, best) }

    // None of the others scored more.
    invariant every Candidate.of returned candidate { not (candidate.score > best.score) }

    // `scores` has an entry for each pass, and rises to the best one's score.
    invariant scores.size == run_pass.calls.size + 1
    invariant scores.size > 0
      and identical(scores[scores.size - 1], best.score)
      and never_fall(scores)

    // It begins with the score of the start's pieces.
    invariant identical(scores[0], scoring.score(edges, pieces))

    // Those are the answer until a pass has run.
    invariant scores.size > 1 or best.partition == pieces
    decreases if has_converged { 0 } else { 1 + floats_above(best.quality) }

    before = best.quality
    from = if parents is some(coarser) and scores.size == 1 {
      rebuild(network, coarser, edit rng)
    } else {
      best.partition
    }

    proposals = run_pass(network, from, edit rng, parents)
    next = Candidate.of(problem, proposals)

    // Rounding can make a move that loses a little look like a gain.
    if next.score >= best.score { best = next }
    scores.push(best.score)
    has_converged = not is_progress(before, best.quality, settings.tolerance)
  }

  levels = connected_levels(start.labels.size, usable, best.proposals)
  proof pieces_are_unique(
    best.partition,
    levels[levels.size - 1],
    best.proposals[best.proposals.size - 1].labels,
    usable,
  )
  Outcome { levels, scores, has_converged }
}

// The levels that a pass proposed, with the connected pieces of the last one and their score.
type Candidate { proposals: List<Partition>, partition: Partition, quality: F64, score: F64 }

spec fn Candidate.is_sound(self, problem: Problem) -> Bool {
  are_nested(@proposals, problem.node_count())
    and are_pieces_of(@partition.labels, @proposals[@proposals.size - 1].labels, problem.usable)
}

fn Candidate.of(problem: Problem, take proposals: List<Partition>) -> Candidate {
  proved require problem.is_consistent() and are_nested(proposals, problem.node_count())
  claim result.is_sound(problem) and result.proposals == old proposals
  claim result.partition
    == connected_pieces(problem.usable, result.proposals[result.proposals.size - 1])
  claim identical(result.score, problem.scoring.score(problem.edges, result.partition))

  // A pass's communities are nearly always connected. But where weights differ by many orders of
  // magnitude, rounding can keep two groups together after the node between them has left.
  partition = connected_pieces(problem.usable, proposals[proposals.size - 1])
  quality = problem.scoring.quality(problem.edges, partition)
  Candidate { proposals, partition, quality, score: problem.scoring.score_of(quality) }
}

// Each score is at least the one before it, or just the same.
pub spec fn never_fall(scores: [F64]) -> Bool {
  every pass in 1..scores.size {
    scores[pass] >= scores[pass - 1] or identical(scores[pass], scores[pass - 1])
  }
}

// Progress means a strictly higher quality, so the search can't go round in circles.
fn is_progress(before: F64, after: F64, tolerance: F64) -> Bool {
  proved require tolerance >= 0.0
  claim if result { floats_above(after) < floats_above(before) }

  after - before > tolerance * after.abs()
}

// A whole number that gets smaller whenever a float gets larger.
spec fn floats_above(value: F64) -> Int {
  claim result >= 0

  magnitude = Int(value.abs().bits())
  (1 << 64) - if value >= 0.0 { magnitude } else { -magnitude }
}
