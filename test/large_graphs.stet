// Times the package on large graphs of several shapes, and checks the rules on what it finds.
// An argument sets the number of nodes.

import leiden { Clustering, Graph, Options }
import ../core/edge { Edge, max_nodes }
import ../core/network { Network }
import ../core/partition { Partition }
import ../core/pass { run_pass }
import ../core/scoring { Scoring }
import ./support/checks { Broken, check_connected, node_count_asked_for }
import ./support/shapes { Shape, as_lists, edges_of, group_size, rough_labels, with_varied_weights }
import ./support/textbook { rounding, textbook_score }

import random

// A pass takes well under a microsecond for each node and edge. This leaves room for a slow, busy
// machine, but not for a sweep that takes quadratic time. linear_time.stet has a tighter check.
const pass_limit_per_item = 20us

const weighted_options = [
  Options { objective: :modularity, resolution: 1.7, seed: 4, max_passes: 2 },
  Options { objective: :constant_potts, resolution: 0.1, seed: 5, max_passes: 2 },
]

fn check_levels(found: Clustering<Int>, edges: [(Int, Int)], node_count: Int) {
  for level in 0..found.level_count() {
    labels = List.filled_by(
      node_count,
      node => found.community_at(level, node) else panic("{node} is lost"),
    )
    communities = found.communities_at(level)
    check_connected(labels, communities.size, edges)
    if level + 1 == found.level_count() { break }
    for nodes in communities {
      parent = found.community_at(level + 1, nodes[0])
      if nodes.any(node => found.community_at(level + 1, node) != parent) {
        fail Broken { rule: "levels nest" }
      }
    }
  }
}

fn check_score(
  found: Clustering<Int>,
  edges: [(Int, Int, F64)],
  node_count: Int,
  options: Options,
) {
  var labels = List.filled(node_count, -1)
  for community, nodes in found.communities() {
    for node in nodes { labels[node] = community }
  }

  if not found.score().is_near(textbook_score(edges, labels, options), rounding(edges, options)) {
    fail Broken { rule: "the score is that of the communities" }
  }
}

// The search drops a pass that lowers the score, so this runs the passes itself.
fn check_passes(edges: [(Int, Int, F64)], start: [Int], options: Options) {
  require start.size <= max_nodes, start.all(label => 0 <= label < start.size)
  require edges.all(edge => 0 <= edge.0 < start.size and 0 <= edge.1 < start.size)

  numbered = edges.map(((a, b, weight)) => Edge { a: u32(a), b: u32(b), weight })
  network =
    Network.of(numbered, Scoring.new(start.size, numbered, options.objective, options.resolution))
  var rng = random.new(options.seed), partition = Partition.of(start.map(label => u32(label)))
  var before = textbook_score(edges, start, options)
  for _ in 0..4 {
    levels = run_pass(network, partition, edit rng)
    partition = levels[levels.size - 1]
    after = textbook_score(edges, partition.labels.map(label => Int(label)), options)
    if after < before - rounding(edges, options) {
      fail Broken { rule: "no pass lowers the score" }
    }

    before = after
  }
}

fn try_weights_and_start(ends: [(Int, Int)], node_count: Int, options: Options) {
  edges = with_varied_weights(ends)
  var network = Graph<Int>.new()
  for (a, b, weight) in edges { network.add_edge(a, b, weight) }

  start = rough_labels(node_count)
  found = network.find_communities(options, as_lists(start))
  check_levels(found, ends, node_count)
  check_score(found, edges, node_count, options)
  if found.scores[0] < textbook_score(edges, start, options) - rounding(edges, options) {
    fail Broken { rule: "splitting the start doesn't lower its score" }
  }

  if found.score() <= found.scores[0] { fail Broken { rule: "a poor start is improved" } }
  check_passes(edges, start, options)
}

fn try_shape(shape: Shape, node_count: Int) {
  edges = edges_of(shape, node_count)
  var network = Graph<Int>.new()
  for (a, b) in edges { network.add_edge(a, b) }

  began = Clock.monotonic()
  found = network.find_communities()
  took = Clock.monotonic() - began
  pass_count = found.scores.size - 1
  Console.print(
    "{shape}: {edges.size} edges, {pass_count} passes in {took.ms()} ms, "
      + "{found.communities().size} communities, modularity {found.score().to_fixed(4)}"
  )

  check_levels(found, edges, node_count)
  check_score(found, edges.map(((a, b)) => (a, b, 1.0)), node_count, Options {})
  for pass in 1..=pass_count {
    if found.scores[pass] < found.scores[pass - 1] {
      fail Broken { rule: "no pass lowers the score" }
    }
  }

  if took > pass_limit_per_item * ((node_count + edges.size) * pass_count) {
    fail Broken { rule: "a pass takes linear time" }
  }

  if shape is :planted { check_groups_are_found(network, node_count) }
  for options in weighted_options { try_weights_and_start(edges, node_count, options) }
}

// Modularity merges small groups in a large graph, but the constant Potts model should find them.
fn check_groups_are_found(network: Graph<Int>, node_count: Int) {
  found = network.find_communities(Options { objective: :constant_potts, resolution: 0.02 })
  var strays = 0
  for nodes in found.communities() {
    group = nodes.sorted()[nodes.size / 2] / group_size
    is_most_of_group = nodes.size > group_size / 2
    strays += nodes.count(node => not is_most_of_group or node / group_size != group)
  }

  if strays > node_count / 100 { fail Broken { rule: "planted groups are found" } }
}

fn main() {
  node_count = node_count_asked_for()
  for shape in Shape.all { try_shape(shape, node_count) }
}
