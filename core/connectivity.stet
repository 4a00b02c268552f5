// Every partition that a caller gets is made here. The search only proposes which nodes belong
// together, and this module joins them along the graph's own edges. So communities are connected
// and levels nest whatever the search does, and the proofs needn't follow its arithmetic.

import ./edge { Edge, are_among, max_nodes }
import ./partition { Partition, same_groups_are_equal }

import graph { UnionFind }

// From the finest to the coarsest.
pub type Levels = List<Partition> where it.size > 0

// However you divide the nodes into two sides, you can't part a community without cutting one of
// its own edges.
pub spec fn are_connected(edges: [Edge], labels: [u32]) -> Bool {
  are_among(edges, labels.size) and every side: List<Bool> {
    if side.size == labels.size and cuts_no_inner_edge(side, edges, labels) {
      parts_no_community(side, labels)
    }
  }
}

pub spec fn cuts_no_inner_edge(side: [Bool], edges: [Edge], labels: [u32]) -> Bool {
  require side.size == labels.size and are_among(edges, labels.size)

  every edge in edges {
    if labels[edge.a] == labels[edge.b] { side[edge.a] == side[edge.b] }
  }
}

pub spec fn parts_no_community(side: [Bool], labels: [u32]) -> Bool {
  require side.size == labels.size

  every a in 0..labels.size {
    every b in 0..labels.size {
      if labels[a] == labels[b] { side[a] == side[b] }
    }
  }
}

// Nodes that are together in `finer` are together in `coarser`.
pub spec fn lies_inside(finer: [u32], coarser: [u32]) -> Bool {
  finer.size == coarser.size and every a in 0..finer.size {
    every b in 0..finer.size {
      if finer[a] == finer[b] { coarser[a] == coarser[b] }
    }
  }
}

// There's at least one level. Each covers all the nodes, and lies inside the next.
pub spec fn are_nested(levels: [Partition], node_count: Int) -> Bool {
  levels.size > 0
    and (every level in levels { level.labels.size == node_count })
    and every at in 1..levels.size { lies_inside(levels[at - 1].labels, levels[at].labels) }
}

// The levels nest, none repeats the one before, and all their communities are connected.
pub spec fn is_hierarchy(levels: [Partition], edges: [Edge], node_count: Int) -> Bool {
  are_nested(levels, node_count)
    and (every level in levels { are_connected(edges, level.labels) })
    and every at in 1..levels.size { levels[at - 1] != levels[at] }
}

// The proposal was split just as far as it had to be: into connected communities, without cutting
// any edge that it had inside one.
pub spec fn are_pieces_of(pieces: [u32], proposal: [u32], edges: [Edge]) -> Bool {
  are_connected(edges, pieces) and lies_inside(pieces, proposal) and every edge in edges {
    if proposal[edge.a] == proposal[edge.b] { pieces[edge.a] == pieces[edge.b] }
  }
}

// Splits each proposed community into its connected pieces. That loses no inner edge and leaves
// fewer pairs to pay for, so it can't lower either score.
pub fn connected_pieces(edges: [Edge], proposal: Partition) -> Partition {
  proved require are_among(edges, proposal.labels.size)
  claim are_pieces_of(result.labels, proposal.labels, edges)

  var sets = UnionFind.new()
  join_inner_edges(edit sets, edges, proposal.labels)
  sets_as_partition(sets, proposal.labels.size)
}

// Splits every level into its connected pieces, and leaves out any that then repeats the one
// before.
pub fn connected_levels(node_count: Size, edges: [Edge], proposals: [Partition]) -> Levels {
  proved require are_among(edges, node_count) and are_nested(proposals, node_count)
  claim is_hierarchy(result, edges, node_count)
  claim keeps_proposals(result, proposals, edges)

  var sets = UnionFind.new(), levels = List<Partition>()
  for at, proposal in proposals {
    invariant at == 0 or is_hierarchy(levels, edges, node_count)
    invariant at == 0 or keeps_proposals(levels, proposals[..at], edges)
    invariant at == 0 or sets_lie_inside(sets, proposals[at - 1].labels)
    invariant at > 0
      or (levels.is_empty() and every node in 0..node_count { sets.smallest_in_set(node) == node })
    invariant if levels.last() is some(finer) { lies_inside_sets(finer.labels, sets) }

    prove sets_lie_inside(sets, proposal.labels)
    join_inner_edges(edit sets, edges, proposal.labels)
    level = sets_as_partition(sets, node_count)
    prove are_pieces_of(level.labels, proposal.labels, edges)
    if levels.last() != level { levels.push(level) }
  }

  levels
}

// No proposal is lost, no level is made up, and the last level comes from the last proposal.
pub spec fn keeps_proposals(levels: [Partition], proposals: [Partition], edges: [Edge]) -> Bool {
  levels.last() is some(answer)
    and proposals.last() is some(last)
    and are_pieces_of(answer.labels, last.labels, edges)
    and (every proposal in proposals {
      any level in levels { are_pieces_of(level.labels, proposal.labels, edges) }
    })
    and every level in levels {
      any proposal in proposals { are_pieces_of(level.labels, proposal.labels, edges) }
    }
}

// There's only one way to split a proposal into its pieces.
pub proof fn pieces_are_unique(
  first: Partition,
  second: Partition,
  proposal: [u32],
  edges: [Edge],
) {
  require are_pieces_of(first.labels, proposal, edges),
    are_pieces_of(second.labels, proposal, edges)
  claim first == second

  stays_in_one_piece(first.labels, second.labels, proposal, edges)
  stays_in_one_piece(second.labels, first.labels, proposal, edges)
  same_groups_are_equal(first, second)
}

// Splitting a proposal into its pieces doesn't part a connected community that lies inside it.
pub proof fn stays_in_one_piece(
  labels: List<u32>,
  pieces: List<u32>,
  proposal: [u32],
  edges: [Edge],
) {
  require are_connected(edges, labels), lies_inside(labels, proposal)
  require are_pieces_of(pieces, proposal, edges), labels.size <= max_nodes
  claim lies_inside(labels, pieces)

  prove every a in 0..labels.size {
    every b in 0..labels.size {
      if labels[a] == labels[b] { pieces[a] == pieces[b] }
    }
  } by {
    stay_together(labels, pieces, edges, a, b)
  }
}

// If a partition cuts none of a connected community's edges, it doesn't part that community.
// The limit on the size shows that `side` is one of the lists that `are_connected` covers.
proof fn stay_together(connected: List<u32>, other: List<u32>, edges: [Edge], a: Int, b: Int) {
  require are_connected(edges, connected), other.size == connected.size, other.size <= max_nodes
  require every edge in edges {
    if connected[edge.a] == connected[edge.b] { other[edge.a] == other[edge.b] }
  }

  require 0 <= a < connected.size, 0 <= b < connected.size, connected[a] == connected[b]
  claim other[a] == other[b]

  // Put the other community that `a` is in on one side.
  side = other.map(label => label == other[a])

  // An importer's release searches for this proof afresh, and has missed it without these steps.
  prove side.size == other.size
    and every node in 0..other.size { side[node] == (other[node] == other[a]) }

  // No inner edge is cut.
  prove cuts_no_inner_edge(side, edges, connected)

  // So `b` is on the same side.
  prove parts_no_community(side, connected) and side[a] == side[b]
}

// The edges whose ends are in the same group.
pub fn inner_edges(edges: [Edge], groups: [u32]) -> List<Edge> {
  proved require are_among(edges, groups.size)
  claim are_inner_edges(result, edges, groups)

  edges.filter(edge => groups[edge.a] == groups[edge.b])
}

pub spec fn are_inner_edges(inner: [Edge], edges: [Edge], groups: [u32]) -> Bool {
  are_among(edges, groups.size)
    and are_among(inner, groups.size)
    and (every edge in inner {
      groups[edge.a] == groups[edge.b] and joins(edges, edge.a, edge.b)
    })
    and every edge in edges {
      if groups[edge.a] == groups[edge.b] { joins(inner, edge.a, edge.b) }
    }
}

spec fn joins(edges: [Edge], a: u32, b: u32) -> Bool {
  any edge in edges { edge.a == a and edge.b == b }
}

// A community that's connected through the groups' inner edges can't cross from one to another.
pub proof fn stays_inside(labels: List<u32>, groups: List<u32>, inner: [Edge], edges: [Edge]) {
  require labels.size == groups.size, are_inner_edges(inner, edges, groups)
  require are_connected(inner, labels), labels.size <= max_nodes
  claim lies_inside(labels, groups) and are_connected(edges, labels)

  prove every a in 0..labels.size {
    every b in 0..labels.size {
      if labels[a] == labels[b] { groups[a] == groups[b] }
    }
  } by {
    stay_together(labels, groups, inner, a, b)
  }
}

// The same as `are_connected`, for the sets of a union-find.
spec fn sets_are_connected(sets: UnionFind, edges: [Edge], node_count: Int) -> Bool {
  require are_among(edges, node_count)

  every side: List<Bool> {
    if side.size == node_count and cuts_no_joined_edge(side, edges, sets) {
      parts_no_set(side, sets)
    }
  }
}

spec fn cuts_no_joined_edge(side: [Bool], edges: [Edge], sets: UnionFind) -> Bool {
  require are_among(edges, side.size)

  every edge in edges {
    if are_joined(sets, edge.a, edge.b) { side[edge.a] == side[edge.b] }
  }
}

spec fn parts_no_set(side: [Bool], sets: UnionFind) -> Bool {
  every a in 0..side.size {
    every b in 0..side.size {
      if are_joined(sets, a, b) { side[a] == side[b] }
    }
  }
}

spec fn are_joined(sets: UnionFind, a: Int, b: Int) -> Bool {
  sets.smallest_in_set(a) == sets.smallest_in_set(b)
}

spec fn only_grew(before: UnionFind, after: UnionFind, node_count: Int) -> Bool {
  every a in 0..node_count {
    every b in 0..node_count {
      if are_joined(before, a, b) { are_joined(after, a, b) }
    }
  }
}

spec fn sets_lie_inside(sets: UnionFind, labels: [u32]) -> Bool {
  every a in 0..labels.size {
    every b in 0..labels.size {
      if are_joined(sets, a, b) { labels[a] == labels[b] }
    }
  }
}

spec fn lies_inside_sets(labels: [u32], sets: UnionFind) -> Bool {
  every a in 0..labels.size {
    every b in 0..labels.size {
      if labels[a] == labels[b] { are_joined(sets, a, b) }
    }
  }
}

// Joins the two ends of each edge that's inside a proposed community.
fn join_inner_edges(edit sets: UnionFind, edges: [Edge], labels: [u32]) {
  proved require are_among(edges, labels.size) and sets_are_connected(sets, edges, labels.size)
  claim sets_are_connected(sets, edges, labels.size)
  claim only_grew(old sets, sets, labels.size)
  claim if sets_lie_inside(old sets, labels) { sets_lie_inside(sets, labels) }
  claim every edge in edges {
    if labels[edge.a] == labels[edge.b] { are_joined(sets, edge.a, edge.b) }
  }

  for edge in edges {
    invariant sets_are_connected(sets, edges, labels.size)

    if labels[edge.a] == labels[edge.b] { _ = sets.union(edge.a, edge.b) }
  }
}

fn sets_as_partition(sets: UnionFind, node_count: Size) -> Partition {
  proved require node_count <= max_nodes
  claim result.labels.size == node_count
  claim every a in 0..node_count {
    every b in 0..node_count {
      (result.labels[a] == result.labels[b]) == are_joined(sets, a, b)
    }
  }

  Partition.of(sets.labels(node_count).map(root => u32(root)))
}
