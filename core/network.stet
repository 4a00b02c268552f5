// The graph as the search sees it, in compressed sparse rows. Each edge is a link from both of its
// ends. Self-loops are left out, since they're inside a community wherever their node goes.

import ./edge { Edge }
import ./partition { Partition }
import ./scoring { Scoring }
import ./tally { Tally }

pub type Network {
  // A node's links are at `starts[node]..starts[node + 1]` in `targets` and `weights`.
  starts: List<Int>,
  targets: List<u32>,
  weights: List<F64>,
  pub readonly masses: List<F64>,
  penalty: F64,
}

pub fn Network.of(edges: [Edge], scoring: Scoring) -> Network {
  node_count = scoring.masses.size
  var starts = List.filled(node_count + 1, 0)
  for edge in edges {
    if not is_link(edge, scoring) { continue }
    starts[Int(edge.a) + 1] += 1
    starts[Int(edge.b) + 1] += 1
  }

  for node in 0..node_count { starts[node + 1] += starts[node] }

  link_count = starts[node_count]
  var targets = List.filled(link_count, u32(0)), weights = List.filled(link_count, 0.0)
  var next = copy starts
  for edge in edges {
    if not is_link(edge, scoring) { continue }
    for (source, target) in [(edge.a, edge.b), (edge.b, edge.a)] {
      targets[next[source]] = target
      weights[next[source]] = scoring.weight_of(edge)
      next[source] += 1
    }
  }

  Network { starts, targets, weights, masses: scoring.masses, penalty: scoring.penalty }
}

// A weight that has rounded to 0 can't change a score, and a Tally couldn't count it.
fn is_link(edge: Edge, scoring: Scoring) -> Bool {
  edge.a != edge.b and scoring.weight_of(edge) > 0.0
}

pub fn Network.node_count(self) -> Size { @masses.size }

pub fn Network.link_count(self) -> Size { @targets.size }

pub fn Network.neighbors(self, node: u32) -> [u32] {
  @targets[@starts[node]..@starts[Int(node) + 1]]
}

// The weights of a node's links, in the same order as its neighbors.
pub fn Network.link_weights(self, node: u32) -> [F64] {
  @weights[@starts[node]..@starts[Int(node) + 1]]
}

// Call this while visiting `nodes[at]`. Nodes are visited in no useful order, so the search would
// otherwise spend most of its time waiting for memory. Each stage needs what an earlier one loaded.
pub inline fn Network.prefetch(self, nodes: [u32], at: Int, labels: [u32]) {
  if nodes.get(at + 12) is some(node) {
    @starts.prefetch(node)
    @masses.prefetch(node)
    labels.prefetch(node)
  }

  if nodes.get(at + 6) is some(node) {
    for link in [@starts[node], @starts[Int(node) + 1] - 1] {
      @targets.prefetch(link)
      @weights.prefetch(link)
    }
  }

  if nodes.get(at + 2) is some(node) {
    for neighbor in @neighbors(node).first_items(32) { labels.prefetch(neighbor) }
  }
}

// What's gained by merging two groups of nodes, given the weight between them and their masses.
pub fn Network.gain(self, weight: F64, mass: F64, other_mass: F64) -> F64 {
  // The masses go first. Their product is finite, so a huge penalty can't make this a NaN.
  weight - @penalty * (mass * other_mass)
}

// Makes a network with a node for each group, in which every merge gains what it would here.
pub fn Network.aggregate(self, groups: Partition) -> Network {
  members = groups.members()
  var starts: List<Int> = [0], targets = List<u32>(), weights = List<F64>()
  var tally = Tally.new(groups.count)
  var visited = 0
  for group in 0..groups.count {
    for node in members.of(group) {
      @prefetch(members.nodes, visited, groups.labels)
      visited += 1
      link_weights = @link_weights(node)
      for at, neighbor in @neighbors(node) {
        other = groups.labels[neighbor]
        if other != group { tally.add(other, link_weights[at]) }
      }
    }

    for other in tally.communities {
      targets.push(other)
      weights.push(tally.weight_to(other))
    }

    starts.push(targets.size)
    tally.clear()
  }

  Network { starts, targets, weights, masses: groups.totals(@masses), penalty: @penalty }
}
