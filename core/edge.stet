// Inside the package, nodes are numbered from 0 in the order that they were added.

// Nodes are numbered in 32 bits, which keeps the search's tables small.
pub const max_nodes = 0xffff_ffff

pub fn node_number(position: Int) -> u32 {
  proved require 0 <= position < max_nodes

  u32(position)
}

pub fn all_nodes(node_count: Size) -> List<u32> {
  proved require node_count <= max_nodes
  claim result.size == node_count and every at, node in result { node == at }

  List.filled_by(node_count, node => u32(node))
}

// An undirected edge. If both ends are the same node, it's a self-loop.
pub data Edge { a: u32, b: u32, weight: F64 }

pub spec fn are_among(edges: [Edge], node_count: Int) -> Bool {
  every edge in edges { edge.a < node_count and edge.b < node_count }
}
