// This file is only here for its proofs, and the package's users can't import it. Generic code is
// proved for the types that it's called with, so this calls it with numbers and with text.

import ./leiden { Clustering, Graph, Options }

// Two nodes that share a community at one level share one at the next.
pub proof fn levels_nest(found: Clustering<Text>, level: Int, a: Text, b: Text) {
  require 0 <= level and level + 1 < found.level_count()
  claim if found.community_at(level, a) == found.community_at(level, b) {
    found.community_at(level + 1, a) == found.community_at(level + 1, b)
  }
}

pub fn cluster_numbers(a: Int, b: Int, options: Options) -> List<List<Int>> {
  cluster(a, b, options)
}

pub fn cluster_text(a: Text, b: Text, options: Options) -> List<List<Text>> {
  cluster(a, b, options)
}

fn cluster<Node: Key + Copy + Owned>(a: Node, b: Node, options: Options) -> List<List<Node>> {
  var graph = Graph<Node>.new()
  graph.add_node(a)
  graph.add_edge(a, b)
  graph.find_communities(options).communities()
}
