// What the proofs of each sweep's cost need to know about a network.

part of network

// A visit to a node takes a few steps for the node, and a few for each of its links.
pub spec fn Network.work_at(self, node: Int) -> Int {
  claim result >= 0

  if 0 <= node < @node_count() { 1 + @starts[node + 1] - @starts[node] } else { 0 }
}

// How many links the nodes with lower numbers have.
pub spec fn Network.links_below(self, node: Int) -> Int { @starts.get(node) else 0 }

// The work of visiting each node of the communities that have lower numbers.
pub spec fn Network.work_below(self, community: Int, labels: [u32]) -> Int {
  claim result >= 0 and (community > 0 or result == 0)

  last = labels.last() else return 0
  @work_below(community, labels[..labels.size - 1])
    + if last < community { @work_at(labels.size - 1) } else { 0 }
}

pub proof fn Network.next_community(self, community: Int, labels: [u32]) {
  require labels.size <= max_nodes
  claim @work_below(community + 1, labels)
    == @work_below(community, labels) + nodes_labeled(community, labels).sum(node => @work_at(node))

  if labels.size > 0 { @next_community(community, labels[..labels.size - 1]) }
}

// Visiting each community in turn visits each node once, and so each link.
pub proof fn Network.whole_sweep(self, community: Int, labels: [u32]) {
  require labels.size <= @node_count()
  claim @work_below(community, labels) <= labels.size + @starts[labels.size]

  if labels.size > 0 { @whole_sweep(community, labels[..labels.size - 1]) }
}
