// One pass of the Leiden algorithm: local moving, refinement and aggregation, on ever coarser
// networks, until every community is a single node.

import ./local_moving { move_nodes }
import ./network { Network }
import ./partition { Partition }
import ./refinement { refine }

import random { Rng }

// `communities` divides the current network's nodes, and each level divides the original ones.
type Pass { communities: Partition, levels: List<Partition> = [] }

// Returns the levels that the pass built, from the finest to its answer. There's at least one.
pub fn run_pass(network: Network, start: Partition, edit rng: Rng) -> List<Partition> {
  var pass = Pass { communities: start }
  var next = pass.coarsen(network, edit rng)
  while next is some(coarser) { next = pass.coarsen(coarser, edit rng) }
  if pass.levels.is_empty() { [Partition.singletons(network.node_count())] } else { pass.levels }
}

// Adds a level and returns its network, which has fewer nodes. Returns none if nothing merges.
fn Pass.coarsen(edit self, network: Network, edit rng: Rng) -> Network? {
  communities = move_nodes(network, @communities, edit rng)
  if communities.count == network.node_count() { return none }

  // Refinement can merge nothing, by chance or in a tie. Then whole communities are aggregated, so
  // that the pass still ends. Those may be disconnected, and `connectivity` splits them afterward.
  var parts = refine(network, communities, edit rng)
  if parts.count == network.node_count() { parts = communities }

  level = match @levels.last() {
    some(finer) => Partition.of(finer.labels.map(node => parts.labels[node]))
    none => parts
  }

  @levels.push(level)
  @communities = communities_of_parts(parts, communities)
  network.aggregate(parts)
}

// Each part starts the next level in the community that it was refined from.
fn communities_of_parts(parts: Partition, communities: Partition) -> Partition {
  var labels = List.filled(parts.count, u32(0))
  for node, part in parts.labels { labels[part] = communities.labels[node] }
  Partition.of(labels)
}
