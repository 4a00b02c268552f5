// Checks the tiers of large graphs, and times them against ordinary searches. An argument sets the
// number of nodes in the generated shapes.

import leiden { Graph, Objective, Options, Tier }
import ./support/checks { Broken, attempts, check_connected, node_count_asked_for }
import ./support/shapes { Shape, as_lists, edges_of, with_varied_weights }
import ./support/textbook { rounding, textbook_score }

// A tiered search may take this many times as long as ordinary ones with as many passes.
const max_ratio = 6.0

// Two folded tiers may take as long as this many ordinary passes, and a second more.
const max_folding_passes = 12

fn graph_of(edges: [(Int, Int, F64)], node_count: Int) -> Graph<Int> {
  var network = Graph<Int>.new()
  for node in 0..node_count { network.add_node(node) }
  for (a, b, weight) in edges { network.add_edge(a, b, weight) }
  network
}

fn labels_in(tier: Tier<Int>, node_count: Int) -> List<Int> {
  List.filled_by(node_count, node => tier.community_of(node) else panic("{node} is lost"))
}

// Returns the tiers, if finding them is fast enough.
fn timed_tiers(
  name: Str,
  network: Graph<Int>,
  resolutions: [F64],
  options: Options,
  borders: [List<Int>],
) -> List<Tier<Int>> {
  for _ in 0..attempts {
    began = Clock.monotonic()
    passes =
      network.find_communities(Options { ..options, resolution: resolutions[0] }).scores.size - 1
    between = Clock.monotonic()
    tiers = network.find_tiers(resolutions, options, borders: borders)
    took = Clock.monotonic() - between

    tier_passes = tiers.sum(tier => tier.scores.size - 1)
    ratio =
      took.float_seconds() / F64(tier_passes) / ((between - began).float_seconds() / F64(passes))
    Console.print(
      "{name}: {tier_passes} passes in {took.ms()} ms, each {ratio.to_fixed(1)} times an ordinary one"
    )
    if ratio <= max_ratio { return tiers }
  }

  fail Broken { rule: "a pass takes linear time" }
}

// A ring of 2,500 types, each of four cliques of ten nodes.
fn check_types_and_subtypes() {
  node_count = 100_000
  var edges = List<(Int, Int, F64)>()
  for node in 0..node_count {
    for other in node - node % 40..node {
      if other / 10 == node / 10 { edges.push((other, node, 1.0)) }
      if other % 10 == node % 10 { edges.push((other, node, 0.25)) }
    }

    if node % 40 == 39 { edges.push((node, (node + 1) % node_count, 0.125)) }
  }

  options = Options { objective: :constant_potts }
  tiers = timed_tiers("types", graph_of(edges, node_count), [0.01, 0.1], options, [])
  for at, (size, score) in [(40, 468_000.0), (10, 405_000.0)] {
    if labels_in(tiers[at], node_count) != List.filled_by(node_count, node => node / size) {
      fail Broken { rule: "the types and their cliques are found" }
    }

    if not tiers[at].score().is_near(score, 1e-6) { fail Broken { rule: "their scores are right" } }
    if tiers[at].scores.size > 4 { fail Broken { rule: "they're found in a few passes" } }
  }
}

fn check_tier(tier: Tier<Int>, coarser: [Int], edges: [(Int, Int, F64)], objective: Objective) {
  labels = labels_in(tier, coarser.size)
  communities = tier.communities()
  check_connected(labels, communities.size, edges.map(((a, b, _)) => (a, b)))
  if communities.any(nodes => nodes.any(node => coarser[node] != coarser[nodes[0]])) {
    fail Broken { rule: "a community lies inside its group and its parent" }
  }

  options = Options { objective, resolution: tier.resolution }
  if not tier.score().is_near(textbook_score(edges, labels, options), rounding(edges, options)) {
    fail Broken { rule: "the score is that of the whole graph" }
  }
}

// Tries one border group, and then one for every five nodes.
fn check_shape(shape: Shape, node_count: Int) {
  edges = with_varied_weights(edges_of(shape, node_count))
  network = graph_of(edges, node_count)
  for group_size in [node_count, 5] {
    groups = List.filled_by(node_count, node => node / group_size)
    name = "{shape} in groups of {group_size}"
    var coarser = copy groups
    for tier in timed_tiers(
      name,
      network,
      [1.0, 30.0, 3000.0],
      Options { max_passes: 2 },
      as_lists(groups),
    ) {
      check_tier(tier, coarser, edges, :modularity)
      coarser = labels_in(tier, node_count)
    }
  }
}

// The passes leave every node of this path alone, so folding does all the work.
fn check_folded_path() {
  node_count = 200_000
  network = graph_of(List.filled_by(node_count - 1, node => (node, node + 1, 1.0)), node_count)
  for (least_size, score) in [(2, -100_000.0), (node_count, -39_999_600_001.0)] {
    began = Clock.monotonic()
    tier = network.find_tiers([2.0], Options { objective: :constant_potts }, [], [], least_size)[0]
    took = Clock.monotonic() - began
    Console.print("a path folded to {least_size}: {took.ms()} ms")

    if took > 3s { fail Broken { rule: "folding is quick" } }
    if labels_in(tier, node_count) != List.filled_by(node_count, node => node / least_size) {
      fail Broken { rule: "a path is folded in order" }
    }

    if tier.score() != score or tier.scores.last() != 0.0 {
      fail Broken { rule: "a folded path's scores are right" }
    }
  }
}

// Every shape is connected, so a tiny community has somewhere to go unless it's the only one. The
// resolutions are so high that the passes leave most nodes alone.
fn check_folded_shape(shape: Shape, node_count: Int) {
  edges = with_varied_weights(edges_of(shape, node_count))
  network = graph_of(edges, node_count)
  options = Options { objective: :constant_potts, max_passes: 1 }
  began = Clock.monotonic()
  _ = network.find_communities(Options { max_passes: 1 })
  one_pass = Clock.monotonic() - began

  for least_size in [10, node_count + 1] {
    between = Clock.monotonic()
    tiers = network.find_tiers([100.0, 1e9], options, least_size: least_size)
    took = Clock.monotonic() - between
    Console.print(
      "{shape} folded to {least_size}: two tiers in {took.ms()} ms, and an ordinary pass in {one_pass.ms()}"
    )
    if took > one_pass * max_folding_passes + 1s { fail Broken { rule: "folding is quick" } }

    var coarser = List.filled(node_count, 0)
    for tier in tiers {
      check_tier(tier, coarser, edges, options.objective)
      if tier.communities().any(nodes => nodes.size < min(least_size, node_count)) {
        fail Broken { rule: "no tiny community is left" }
      }

      coarser = labels_in(tier, node_count)
    }
  }
}

fn main() {
  node_count = node_count_asked_for()
  check_types_and_subtypes()
  for shape in Shape.all { check_shape(shape, node_count) }
  check_folded_path()
  for shape in Shape.all { check_folded_shape(shape, node_count) }
}
