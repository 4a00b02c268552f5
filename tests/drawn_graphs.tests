// Turns a generated sample into what a user would pass, and turns an answer back into labels. Node
// 3 is called "n3".

import leiden { Clustering, Graph, Options, Tier }
import ../core/samples { Sample }

pub fn graph_of(drawn: Sample) -> Graph<Text> {
  var graph = Graph<Text>.new()
  for node in reverse 0..drawn.node_count { graph.add_node("n{node}") }
  for edge in drawn.edges { graph.add_edge("n{edge.a}", "n{edge.b}", edge.weight) }
  graph
}

pub fn start_of(drawn: Sample) -> List<List<Text>> {
  var start = List.filled(drawn.node_count, List<Text>())
  for node, label in drawn.labels { start[label].push("n{node}") }
  start
}

pub fn borders_of(groups: [u32]) -> List<List<Text>> {
  var borders = List.filled(3, List<Text>())
  for node, group in groups {
    if group > 0 { borders[group].push("n{node}") }
  }

  borders
}

pub type Stop = at_once | after_one_pass | when_done

pub fn options_of(drawn: Sample, seed: Int, stop: Stop) -> Options {
  max_passes: Size? = match stop {
    :at_once => 0
    :after_one_pass => 1
    :when_done => none
  }

  Options { objective: drawn.objective, resolution: drawn.resolution, seed, max_passes }
}

pub fn labels_at(found: Clustering<Text>, level: Int, drawn: Sample) -> List<u32> {
  checked_labels(found.communities_at(level), drawn, node => found.community_at(level, node))
}

pub fn labels_in(tier: Tier<Text>, drawn: Sample) -> List<u32> {
  checked_labels(tier.communities(), drawn, node => tier.community_of(node))
}

// Checks that the lists hold each node once, and agree with the lookup. Returns the lookup's
// labels.
fn checked_labels(
  communities: [List<Text>],
  drawn: Sample,
  look_up: fn(Text) -> Int?,
) -> List<u32> {
  expect communities.sum(nodes => nodes.size) == drawn.node_count
  expect communities.all(nodes => not nodes.is_empty())
  List.filled_by(drawn.node_count, node => {
    label = look_up("n{node}") else panic("node {node} is missing")
    expect communities[label].has("n{node}")
    u32(label)
  })
}
