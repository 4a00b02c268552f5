// The graph as the search sees it, in compressed sparse rows. Each edge is a link from both of its
// ends. Self-loops are left out, since they're inside a community wherever their node goes.

import ./edge { Edge, are_among, max_nodes }
import ./partition { Partition, are_rows }
import ./scoring { Scoring }
import ./tally { Tally }

pub type Network {
  // A node's links are at `starts[node]..starts[node + 1]` in `targets` and `weights`.
  starts: List<Int>,
  targets: List<u32>,
  weights: List<F64>,
  pub readonly masses: List<F64>,
  penalty: F64,
}
  claim @masses.size <= max_nodes and @starts.size == @masses.size + 1
  claim are_rows(@starts, @targets.size) and @weights.size == @targets.size
  claim every target in @targets { target < @masses.size }

pub fn Network.of(edges: [Edge], scoring: Scoring) -> Network {
  proved require scoring.masses.size <= max_nodes and are_among(edges, scoring.masses.size)
  claim result.node_count() == scoring.masses.size

  node_count = scoring.masses.size
  var starts = List.filled(node_count + 1, 0)
  for at, edge in edges {
    invariant starts.size == node_count + 1 and starts[0] == 0
    invariant every node in 0..node_count {
      starts[node + 1] == links_from(node, edges[..at], scoring)
    }

    if not is_link(edge, scoring) { continue }
    starts[Int(edge.a) + 1] += 1
    starts[Int(edge.b) + 1] += 1
  }

  for node in 0..node_count {
    invariant starts.size == node_count + 1
    invariant every done in 0..=node { starts[done] == links_before(done, edges, scoring) }
    invariant every left in node..node_count {
      starts[left + 1] == links_from(left, edges, scoring)
    }

    starts[node + 1] += starts[node]
  }

  link_count = starts[node_count]
  var targets = List.filled(link_count, u32(0)), weights = List.filled(link_count, 0.0)
  var next = copy starts
  for at, edge in edges {
    invariant every node in 0..node_count {
      next[node] == starts[node] + links_from(node, edges[..at], scoring)
    }

    if not is_link(edge, scoring) { continue }
    for (source, target) in [(edge.a, edge.b), (edge.b, edge.a)] {
      prove links_from(source, edges[..at], scoring) < links_from(source, edges, scoring)
      prove starts[Int(source) + 1] == starts[source] + links_from(source, edges, scoring)
      prove starts[Int(source) + 1] <= link_count
      targets[next[source]] = target
      weights[next[source]] = scoring.weight_of(edge)
      next[source] += 1
    }
  }

  Network { starts, targets, weights, masses: scoring.masses, penalty: scoring.penalty }
}

// A weight that has rounded to 0 can't change a score, and a Tally couldn't count it.
fn is_link(edge: Edge, scoring: Scoring) -> Bool {
  edge.a != edge.b and scoring.weight_of(edge) > 0.0
}

spec fn links_from(node: Int, edges: [Edge], scoring: Scoring) -> Int {
  edges.count(edge => is_link(edge, scoring) and (edge.a == node or edge.b == node))
}

// The links from all the nodes that have lower numbers.
spec fn links_before(node: Int, edges: [Edge], scoring: Scoring) -> Int {
  edges.sum(edge => if is_link(edge, scoring) {
    Int(edge.a < node) + Int(edge.b < node)
  } else {
    0
  })
}

pub fn Network.node_count(self) -> Size { @masses.size }

pub fn Network.link_count(self) -> Size { @targets.size }

pub fn Network.neighbors(self, node: u32) -> [u32] {
  proved require node < @node_count()
  claim every neighbor in result { neighbor < @node_count() }

  @targets[@starts[node]..@starts[Int(node) + 1]]
}

// The weights of a node's links, in the same order as its neighbors.
pub fn Network.link_weights(self, node: u32) -> [F64] {
  proved require node < @node_count()
  claim result.size == @neighbors(node).size

  @weights[@starts[node]..@starts[Int(node) + 1]]
}

// Call this while visiting `nodes[at]`. Nodes are visited in no useful order, so the search would
// otherwise spend most of its time waiting for memory. Each stage needs what an earlier one loaded.
pub inline fn Network.prefetch(self, nodes: [u32], at: Int, labels: [u32]) {
  proved require 0 <= at < nodes.size and every node in nodes { node < @node_count() }

  if nodes.get(at + 12) is some(node) {
    @starts.prefetch(node)
    @masses.prefetch(node)
    labels.prefetch(node)
  }

  if nodes.get(at + 6) is some(node) {
    for link in [@starts[node], @starts[Int(node) + 1] - 1] {
      @targets.prefetch(link)
      @weights.prefetch(link)
    }
  }

  if nodes.get(at + 2) is some(node) {
    for neighbor in @neighbors(node).first_items(32) { labels.prefetch(neighbor) }
  }
}

// What's gained by merging two groups of nodes, given the weight between them and their masses.
pub fn Network.gain(self, weight: F64, mass: F64, other_mass: F64) -> F64 {
  // The masses go first. Their product is finite, so a huge penalty can't make this a NaN.
  weight - @penalty * (mass * other_mass)
}

// Makes a network with a node for each group, in which every merge gains what it would here.
pub fn Network.aggregate(self, groups: Partition) -> Network {
  proved require groups.labels.size == @node_count()
  claim result.node_count() == groups.count

  members = groups.members()
  var starts: List<Int> = [0], targets = List<u32>(), weights = List<F64>()
  var tally = Tally.new(groups.count)
  for group in 0..groups.count {
    for position, node in members.of(group) {
      @prefetch(members.nodes, members.start_of(group) + position, groups.labels)
      link_weights = @link_weights(node)
      for at, neighbor in @neighbors(node) {
        other = groups.labels[neighbor]
        if other != group { tally.add(other, link_weights[at]) }
      }
    }

    for other in tally.communities {
      targets.push(other)
      weights.push(tally.weight_to(other))
    }

    starts.push(targets.size)
    tally.clear()
  }

  Network { starts, targets, weights, masses: groups.totals(@masses), penalty: @penalty }
}
