// Finds communities in a weighted, undirected graph by the Leiden algorithm (Traag, Waltman and
// van Eck, "From Louvain to Leiden", 2019).

pub module

import ./core/edge { Edge, are_among }

// Nodes are numbered in 32 bits, which keeps the search's tables small.
const max_nodes = 0xffff_ffff

pub type GraphError = bad_weight(F64) | too_many_nodes

GraphError is Shown {
  fn text(self) -> Text {
    match self {
      :bad_weight(weight) => "an edge's weight must be positive and finite, not {weight}"
      :too_many_nodes => "a graph can't have more than {max_nodes} nodes"
    }
  }
}

// A graph whose nodes are your own identifiers, such as names, numbers or tuples.
pub type Graph<Node: Key + Copy + Owned> { nodes: Set<Node>, edges: List<Edge> }
  claim @nodes.size <= max_nodes and are_among(@edges, @nodes.size)

pub fn Graph.new() -> Graph<Node> {
  claim result.nodes.is_empty() and result.edges.is_empty()

  Graph { nodes: Set(), edges: [] }
}

pub fn Graph.node_count(self) -> Size { @nodes.size }

// Counts each edge that was added, even if it repeats another.
pub fn Graph.edge_count(self) -> Size { @edges.size }

// Adds a node, unless it's there already. Only a node that has no edges needs this.
pub fn Graph.add_node(edit self, node: read Node) fails GraphError {
  if @nodes.size == max_nodes and not @nodes.has(node) { fail :too_many_nodes }
  _ = number_or_add(edit @nodes, node)
}

// Adds an undirected edge, and either of its ends that's new. The weights of edges between the
// same two nodes add up, and a node may have an edge to itself. A failure changes nothing.
pub fn Graph.add_edge(edit self, a: read Node, b: read Node, weight: F64 = 1.0) fails GraphError {
  if not (weight > 0.0 and weight.is_finite()) { fail :bad_weight(weight) }
  if not @has_room_for(a, b) { fail :too_many_nodes }

  first = number_or_add(edit @nodes, a)
  second = number_or_add(edit @nodes, b)
  @edges.push(Edge { a: first, b: second, weight })
}

fn Graph.has_room_for(self, a: read Node, b: read Node) -> Bool {
  room = max_nodes - @nodes.size
  room >= 2 or room >= Int(not @nodes.has(a)) + Int(a != b and not @nodes.has(b))
}

fn number_or_add<Node: Key + Copy + Owned>(edit nodes: Set<Node>, node: read Node) -> u32 {
  if nodes.position(node) is some(number) { return u32(number) }
  nodes.add(node)
  u32(nodes.size - 1)
}
