// Short ways to write a small graph, and to read its tiers.

import leiden { Graph, Options, Tier }

pub fn graph_of(edges: [(Text, Text, F64)]) -> Graph<Text> {
  var graph = Graph<Text>.new()
  for (a, b, weight) in edges { graph.add_edge(a, b, weight) }
  graph
}

pub fn potts(seed: Int) -> Options { Options { objective: :constant_potts, seed } }

// Writes each tier as in "ab c d ef".
pub fn written(tiers: [Tier<Text>]) -> List<Text> {
  tiers.map(tier => tier.communities().map(nodes => nodes.join("")).join(" "))
}

// Each community's own weight and leaving weight.
pub fn weights_in(tier: Tier<Text>) -> List<(F64, F64)> {
  tier.summaries.map(summary => (summary.own_weight, summary.leaving_weight))
}
