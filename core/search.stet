// Runs passes, each from the answer of the one before, until they stop helping or the caller has
// had enough.

import ./connectivity {
  are_nested, are_pieces_of, connected_levels, connected_pieces, is_hierarchy, pieces_are_unique,
}
import ./edge { Edge, are_among }
import ./network { Network }
import ./partition { Partition }
import ./pass { run_pass }
import ./scoring { Scoring }

import random

pub data Outcome {
  levels: List<Partition>,
  // The score before the first pass, and after each one.
  scores: List<F64>,
  has_converged: Bool,
}

// Before each pass, `should_continue` is given the scores so far.
pub fn search(
  edges: [Edge],
  scoring: Scoring,
  start: Partition,
  seed: Int,
  tolerance: F64,
  should_continue: fn([F64]) -> Bool,
) -> Outcome {
  proved require are_among(edges, start.labels.size) and scoring.masses.size == start.labels.size
  claim result.scores.size > 0
  claim is_hierarchy(result.levels, edges, start.labels.size)
  claim identical(result.scores[0], scoring.score(edges, connected_pieces(edges, start)))
  claim identical(
    result.scores[result.scores.size - 1],
    scoring.score(edges, result.levels[result.levels.size - 1]),
  )
  claim if result.scores.size == 1 {
    result.levels[result.levels.size - 1] == connected_pieces(edges, start)
  }

  node_count = start.labels.size
  network = Network.of(edges, scoring)
  var rng = random.new(seed), partition = connected_pieces(edges, start)
  var quality = scoring.quality(edges, partition), scores: List<F64> = [scoring.score_of(quality)]
  var proposals: List<Partition> = [partition], has_converged = false
  while not has_converged and should_continue(scores) {
    invariant are_nested(proposals, node_count)
    invariant are_pieces_of(partition.labels, proposals[proposals.size - 1].labels, edges)
    invariant scores.size > 0
      and identical(scores[scores.size - 1], scoring.score(edges, partition))
    invariant identical(scores[0], scoring.score(edges, connected_pieces(edges, start)))
    invariant scores.size > 1 or partition == connected_pieces(edges, start)

    proposals = run_pass(network, partition, edit rng)
    answer = proposals[proposals.size - 1]

    // A pass's communities are nearly always connected. But where weights differ by many orders of
    // magnitude, rounding can keep two groups together after the node between them has left.
    partition = connected_pieces(edges, answer)

    before = replace(edit quality, scoring.quality(edges, partition))
    scores.push(scoring.score_of(quality))
    has_converged = not is_progress(before, quality, tolerance)
  }

  levels = connected_levels(node_count, edges, proposals)
  proof pieces_are_unique(
    partition,
    levels[levels.size - 1],
    proposals[proposals.size - 1].labels,
    edges,
  )
  Outcome { levels, scores, has_converged }
}

// Progress means a strictly higher quality, so the search can't go round in circles.
fn is_progress(before: F64, after: F64, tolerance: F64) -> Bool {
  after - before > tolerance * after.abs()
}
