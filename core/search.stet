// Runs passes, each from the answer of the one before, until they stop helping.

import ./connectivity { connected_levels, connected_pieces, is_hierarchy }
import ./edge { Edge, are_among }
import ./network { Network }
import ./partition { Partition }
import ./pass { run_pass }
import ./scoring { Scoring }

import random

pub data Outcome {
  levels: List<Partition>,
  // The score before the first pass, and after each one.
  scores: List<F64>,
}

pub fn search(edges: [Edge], scoring: Scoring, start: Partition, seed: Int) -> Outcome {
  proved require are_among(edges, start.labels.size)
  claim is_hierarchy(result.levels, edges, start.labels.size)

  network = Network.of(edges, scoring)
  var rng = random.new(seed), partition = connected_pieces(edges, start)
  var quality = scoring.quality(edges, partition), scores: List<F64> = [scoring.score_of(quality)]
  var proposals: List<Partition> = [partition]
  loop {
    proposals = run_pass(network, partition, edit rng)
    answer = proposals[proposals.size - 1]
    if answer.labels.size != start.labels.size { panic("a pass keeps every node") }
    partition = connected_pieces(edges, answer)
    before = replace(edit quality, scoring.quality(edges, partition))
    scores.push(scoring.score_of(quality))
    if quality <= before { break }
  }

  Outcome { levels: connected_levels(start.labels.size, edges, proposals), scores }
}
