// The second phase: each community is rebuilt from single nodes, by merges along its own edges.
// The parts become the next level's nodes, so a later move can take a whole part elsewhere.

import ./connectivity { lies_inside }
import ./edge { all_nodes }
import ./network { Network }
import ./partition { Partition }
import ./tally { Tally }

import random { Rng }

// The paper's theta, as a share of the node's mean link weight within its community, so that the
// unit doesn't matter. A merge that gains this much less than another is e times less likely.
const randomness = 0.01

// A part has the number of the node that it grew from, and that node never leaves it.
type Part {
  mass: F64,
  // The weight between this part and the rest of its community.
  boundary: F64,
  has_grown: Bool = false,
}

type Choice { part: u32, gain: F64 }

type Refinement {
  labels: List<u32>,
  parts: List<Part>,
  // Scratch space, which is reused for each node.
  tally: Tally,
  choices: List<Choice> = [],
  odds: List<F64> = [],
}
  claim @parts.size == @labels.size and @tally.community_count() == @labels.size
  claim (every label in @labels { label < @labels.size }) and @tally.communities.is_empty()

// Each node's part grew from a node of the same community.
spec fn Refinement.stays_within(self, communities: Partition) -> Bool {
  @labels.size == communities.labels.size
    and every node, part in @labels { communities.labels[part] == communities.labels[node] }
}

// Divides each community into connected parts.
pub fn refine(network: Network, communities: Partition, edit rng: Rng) -> Partition {
  proved require communities.labels.size == network.node_count()
  claim lies_inside(result.labels, communities.labels)

  node_count = network.node_count()
  var refinement = Refinement {
    labels: all_nodes(node_count),
    parts: List.filled_by(node_count, node => Part {
      mass: network.masses[node],
      boundary: inner_weight(network, communities, u32(node)),
    }),
    tally: Tally.new(node_count),
  }

  // Communities don't affect each other, and taking one at a time keeps its parts in the cache.
  members = communities.members()
  var order = List<u32>()
  for community, mass in communities.totals(network.masses) {
    order.clear()
    order.extend(members.of(community))
    rng.shuffle(edit order)
    for at, node in order {
      network.prefetch(order, at, refinement.labels)
      refinement.visit(network, communities, mass, node, edit rng)
    }
  }

  Partition.of(refinement.labels)
}

// The weight between a node and the rest of its community.
fn inner_weight(network: Network, communities: Partition, node: u32) -> F64 {
  proved require node < network.node_count() and communities.labels.size == network.node_count()

  link_weights = network.link_weights(node)
  var weight = 0.0
  for at, neighbor in network.neighbors(node) {
    // This is hard to predict, so it's faster without a branch.
    weight += link_weights[at] * F64(Int(communities.labels[neighbor] == communities.labels[node]))
  }

  weight
}

// Whether the score would be no better with this part cut off from its community.
fn Part.is_well_connected(self, network: Network, community_mass: F64) -> Bool {
  network.gain(@boundary, @mass, community_mass - @mass) >= 0.0
}

// Lets a node that's still alone join a neighboring part, if both are well connected and the merge
// loses nothing.
fn Refinement.visit(
  edit self,
  network: Network,
  communities: Partition,
  community_mass: F64,
  node: u32,
  edit rng: Rng,
) {
  proved require node < network.node_count() and communities.labels.size == network.node_count()
  proved require @stays_within(communities)
  claim @stays_within(communities)

  alone = @parts[node]
  if alone.has_grown or not alone.is_well_connected(network, community_mass) { return }

  link_weights = network.link_weights(node)
  var link_count = 0
  for at, neighbor in network.neighbors(node) {
    invariant every part in @tally.communities {
      communities.labels[part] == communities.labels[node]
    }

    if communities.labels[neighbor] == communities.labels[node] {
      @tally.add(@labels[neighbor], link_weights[at])
      link_count += 1
    }
  }

  if link_count == 0 { return }

  @choices.clear()
  @choices.push(Choice { part: node, gain: 0.0 })
  for part in @tally.communities {
    invariant every choice in @choices {
      choice.part < @labels.size and communities.labels[choice.part] == communities.labels[node]
    }

    gain = network.gain(@tally.weight_to(part), alone.mass, @parts[part].mass)
    if gain >= 0.0 and @parts[part].is_well_connected(network, community_mass) {
      @choices.push(Choice { part, gain })
    }
  }

  chosen = choose(@choices, alone.boundary / F64(link_count), edit @odds, edit rng)
  if chosen != node {
    @labels[node] = chosen
    edit part = @parts[chosen]
    part.mass += alone.mass
    part.boundary += alone.boundary - 2.0 * @tally.weight_to(chosen)
    part.has_grown = true
  }

  @tally.clear()
}

// Picks a part at random, strongly favoring those that gain most.
fn choose(choices: [Choice], mean_weight: F64, edit odds: List<F64>, edit rng: Rng) -> u32 {
  proved require not choices.is_empty()
  claim any choice in choices { choice.part == result }

  var best = choices[0]
  for choice in choices {
    if choice.gain > best.gain { best = choice }
  }

  // Dividing twice avoids a product that could round to 0.
  odds.clear()
  for choice in choices {
    odds.push(((choice.gain - best.gain) / mean_weight / randomness).exp())
  }

  var point = rng.float() * odds.sum()
  for at, choice in choices {
    if point < odds[at] { return choice.part }
    point -= odds[at]
  }

  best.part  // Rounding can carry the point just past the end.
}
