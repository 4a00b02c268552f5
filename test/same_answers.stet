// Checks that a seed gives the answer that it gave on an earlier day, in another process. This runs
// optimized, and same_answers.tests runs it unoptimized.
//
// A deliberate change to the search may change these. Users would notice, so say so in the commit.

import leiden { Clustering, Graph, Objective, Options }
import ./support/shapes { Shape, edges_of }

import random

data Recorded { shape: Shape, objective: Objective, seed: Int, hash: u64 }

const recorded = [
  Recorded { shape: :planted, objective: :modularity, seed: 0, hash: 0xe3be843d0ad02c52 },
  Recorded { shape: :unstructured, objective: :modularity, seed: 1, hash: 0xebefe552625d3b11 },
  Recorded { shape: :unstructured, objective: :modularity, seed: 2, hash: 0xb47586c7a81ee471 },
  Recorded { shape: :hubs, objective: :constant_potts, seed: -3, hash: 0x0fcdd269fa1a543a },
  Recorded { shape: :grid, objective: :constant_potts, seed: 1 << 40, hash: 0x6191bd1433431c53 },
  Recorded { shape: :path, objective: :modularity, seed: 5, hash: 0x986010e40ca76732 },
]

const node_count = 600

data Changed { shape: Text, seed: Int, hash: u64 }

// The nodes are Text, so that an answer that depended on their hashes would show. Half of the edges
// weigh the same, so that ties have to be broken.
fn graph_of(shape: Shape) -> Graph<Text> {
  var graph = Graph<Text>.new(), rng = random.new(2)
  for (a, b) in edges_of(shape, node_count) {
    graph.add_edge("n{a}", "n{b}", if rng.chance(0.5) { 1.0 } else { 0.1 + 2.0 * rng.float() })
  }

  graph
}

fn answer_to(case: Recorded) -> Clustering<Text> {
  graph = graph_of(case.shape)
  resolution = if case.objective is :modularity { 1.0 } else { 0.05 }
  start = [List.filled_by(node_count / 3, node => "n{node}")]
  graph.find_communities(Options { objective: case.objective, resolution, seed: case.seed }, start)
}

// A hash of every level's lists, in order, and of every bit of every score.
fn hash_of(found: Clustering<Text>) -> u64 {
  levels = List.filled_by(found.level_count(), level => found.communities_at(level))
  fnv_1a("{levels} {found.scores.map(score => score.bits())}")
}

fn fnv_1a(text: Str) -> u64 {
  var hash: u64 = 0xcbf2_9ce4_8422_2325
  for byte in text.bytes { hash = (hash ^ u64(byte)) *% 0x100_0000_01b3 }

  hash
}

fn check(case: Recorded) {
  hash = hash_of(answer_to(case))
  if hash != case.hash {
    fail Changed { shape: case.shape.name, seed: case.seed, hash }
  }
}

fn check_tiers() {
  borders = [List.filled_by(node_count / 3, node => "n{node}")]
  tiers = graph_of(:hubs).find_tiers([0.5, 2.0, 8.0], Options { seed: 6 }, borders: borders)
  hash = fnv_1a("{tiers.map(tier => (tier.communities(), tier.scores.map(score => score.bits())))}")
  if hash != 0x6df9801ea2590211 { fail Changed { shape: "hubs", seed: 6, hash } }
}

fn main() {
  for case in recorded { check(case) }
  check_tiers()
}
