// One pass of the Leiden algorithm: local moving, refinement and aggregation, on ever coarser
// networks, until every community is a single node.

import ./connectivity { are_nested, lies_inside }
import ./local_moving { move_nodes }
import ./network { Network }
import ./partition { Partition }
import ./refinement { refine }
import ./splitting { Parents }

import random { Rng }

// `communities` divides the current network's nodes, and each level divides the original ones.
type Pass { communities: Partition, levels: List<Partition> = [] }
  claim @levels.is_empty() or are_nested(@levels, @levels[0].labels.size)
  claim if @levels.last() is some(level) { level.count == @communities.labels.size }

spec fn Pass.original_count(self) -> Int { (@levels.last() else @communities).labels.size }

// Returns the levels that the pass built, from the finest to its answer. There's at least one.
//
// In a later tier, it splits none of the `parents` without a gain. No link may join two of those.
pub fn run_pass(
  network: Network,
  take start: Partition,
  edit rng: Rng,
  parents: Parents? = none,
) -> List<Partition> {
  proved require start.labels.size == network.node_count()
  proved require if parents is some(coarser) { coarser.cover(network.node_count()) }
  claim terminates
  claim are_nested(result, network.node_count())

  var levels = iterate(network, start, edit rng)
  if parents is some(coarser) {
    // Rounding can make a move that ties look like a gain, so a last level undoes any such split.
    answer = coarser.split_into(levels[levels.size - 1], in_a_tie: :stay_whole)
    if levels.last() != answer { levels.push(answer) }
  }

  levels
}

// Where a later tier's first pass starts. Moves of single nodes and parts can miss a much better
// split of a large community. So this rebuilds each parent from single nodes, and takes up the
// parts wherever those score more.
pub fn rebuild(network: Network, parents: Parents, edit rng: Rng) -> Partition {
  proved require parents.cover(network.node_count())
  claim result.labels.size == network.node_count()

  levels = iterate(network, Partition.singletons(network.node_count()), edit rng)
  parents.split_into(levels[levels.size - 1], in_a_tie: :stay_whole)
}

fn iterate(network: Network, take start: Partition, edit rng: Rng) -> List<Partition> {
  proved require start.labels.size == network.node_count()
  claim terminates
  claim are_nested(result, network.node_count())

  var pass = Pass { communities: start }
  var next = pass.coarsen(network, edit rng)
  while next is some(coarser) {
    // The communities divide the newest network.
    invariant if next is some(n) { pass.communities.labels.size == n.node_count() }

    // The levels still divide the first one.
    invariant pass.original_count() == network.node_count()
    decreases if next is some(n) { n.node_count() + 1 } else { 0 }

    next = pass.coarsen(coarser, edit rng)
  }

  if pass.levels.is_empty() { [Partition.singletons(network.node_count())] } else { pass.levels }
}

// Adds a level and returns its network, which has fewer nodes. Returns none if nothing merges.
fn Pass.coarsen(edit self, network: Network, edit rng: Rng) -> Network? {
  proved require @communities.labels.size == network.node_count()
  claim @original_count() == (old self).original_count()
  claim if result is some(coarser) {
    coarser.node_count() < network.node_count() and @communities.labels.size == coarser.node_count()
  }

  communities = move_nodes(network, @communities, edit rng)
  if communities.count == network.node_count() { return none }

  // Refinement can merge nothing, by chance or in a tie. Then whole communities are aggregated, so
  // that the pass still ends. Those may be disconnected, and `connectivity` splits them afterward.
  var parts = refine(network, communities, edit rng)
  if parts.count == network.node_count() { parts = communities }

  level = match @levels.last() {
    some(finer) => finer.merged_by(parts)
    none => parts
  }

  @levels.push(level)
  @communities = communities_of_parts(parts, communities)
  network.aggregate(parts)
}

// Each part starts the next level in the community that it was refined from.
fn communities_of_parts(parts: Partition, communities: Partition) -> Partition {
  proved require lies_inside(parts.labels, communities.labels)
  claim result.labels.size == parts.count
  claim every node, part in parts.labels {
    every other, other_part in parts.labels {
      (result.labels[part] == result.labels[other_part])
        == (communities.labels[node] == communities.labels[other])
    }
  }

  var labels = List.filled(parts.count, u32(0))
  for node, part in parts.labels {
    invariant labels.size == parts.count
    invariant every done in 0..node { labels[parts.labels[done]] == communities.labels[done] }

    labels[part] = communities.labels[node]
  }

  // Each community has a part, so its number is below the number of parts.
  prove every community in 0..communities.count { labels.has(u32(community)) }
  proof pigeonhole(
    range_list(0, communities.count),
    community => community,
    labels.map(label => Int(label)),
  )
  Partition.of(labels)
}
