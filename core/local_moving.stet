// The first phase: each node moves to the community where it gains most. After the first sweep,
// only nodes whose neighbors have moved are visited again.

import ./edge { all_nodes, max_nodes }
import ./network { Network }
import ./partition { Partition }
import ./tally { Tally }

import random { Rng }

// A move has to gain this share of the node's link weight, or rounding could make it go back and
// forth between two communities that tie.
const least_gain_share = 1e-12

// A community's mass is a running sum, which rounding may have left too high by this share.
const mass_doubt = 1e-12

// The phase ends once it has done the work of this many full sweeps, though it usually needs under
// ten. Otherwise a long chain of single moves beside a hub could take quadratic time.
const max_full_sweeps = 100

// Where each node is, and what each community holds. There are as many labels as nodes.
type Assignment { labels: List<u32>, masses: List<F64>, sizes: List<u32>, unused: List<u32> }
  claim @masses.size == @labels.size and @sizes.size == @labels.size and @labels.size <= max_nodes
  claim (every label in @labels { label < @labels.size })
    and every label in @unused { label < @labels.size }
  claim every community, size in @sizes { size == @labels.count(label => label == community) }
  claim @sizes.sum() == @labels.size and @unused.size == @sizes.count(size => size == 0)

pub fn move_nodes(network: Network, start: Partition, edit rng: Rng) -> Partition {
  proved require start.labels.size == network.node_count()
  claim result.labels.size == network.node_count()

  node_count = network.node_count()
  var assignment = Assignment.of(network, start), tally = Tally.new(node_count)
  var sweep = all_nodes(node_count), next_sweep = List<u32>()
  var is_waiting = List.filled(node_count, true)
  rng.shuffle(edit sweep)

  var work_left = max_full_sweeps * (node_count + network.link_count())
  while not sweep.is_empty() and work_left > 0 {
    for at, node in sweep {
      if work_left <= 0 { break }
      network.prefetch(sweep, at, assignment.labels)
      neighbors = network.neighbors(node)
      work_left -= 1 + neighbors.size
      is_waiting[node] = false
      community = assignment.best_community(network, node, edit tally)
      if community == assignment.labels[node] { continue }

      assignment.move(node, network.masses[node], community)
      for neighbor in neighbors {
        if not is_waiting[neighbor] and assignment.labels[neighbor] != community {
          is_waiting[neighbor] = true
          next_sweep.push(neighbor)
        }
      }
    }

    swap(edit sweep, edit next_sweep)
    next_sweep.clear()
  }

  Partition.of(assignment.labels)
}

fn Assignment.of(network: Network, start: Partition) -> Assignment {
  proved require start.labels.size == network.node_count()
  claim result.labels == start.labels

  node_count = network.node_count()
  var masses = start.totals(network.masses), sizes = List.filled(node_count, u32(0))
  masses.grow_to(node_count, 0.0)
  for node, label in start.labels {
    invariant sizes.size == node_count and sizes.sum() == node
    invariant every c, size in sizes { size == start.labels[..node].count(each => each == c) }

    sizes[label] += 1
  }

  // The start's communities all have members, so the unused labels are just those after them.
  prove every c, size in sizes { (size == 0) == (c >= start.count) }

  // So none of the first labels counts as unused, and all the rest do.
  prove sizes[..start.count].count(size => size == 0) == 0
  prove sizes[start.count..].count(size => size == 0) == node_count - start.count
  unused = List.filled_by(node_count - start.count, at => u32(start.count + at))
  Assignment { labels: start.labels, masses, sizes, unused }
}

// Chooses among the node's own community, its neighbors' and an empty one. A tie goes to its own,
// and then to the first that was met.
fn Assignment.best_community(self, network: Network, node: u32, edit tally: Tally) -> u32 {
  proved require node < network.node_count() and @labels.size == network.node_count()
  proved require tally.community_count() == network.node_count()
  claim result < network.node_count() and tally.community_count() == network.node_count()

  link_weights = network.link_weights(node)
  var strength = 0.0
  for at, neighbor in network.neighbors(node) {
    tally.add(@labels[neighbor], link_weights[at])
    strength += link_weights[at]
  }

  // Each gain is measured from the node being alone.
  own = @labels[node]
  mass = network.masses[node]
  var best = own, best_gain = least_gain_share * strength
  if @sizes[own] > 1 {
    // A heavy node's mass can swamp the rest of its community's, so the doubt goes to staying.
    others_mass = max(@masses[own] * (1.0 - mass_doubt) - mass, 0.0)
    best_gain += network.gain(tally.weight_to(own), mass, others_mass)
    if best_gain < 0.0 {
      proof a_label_is_free(@sizes, own)
      best = @unused.last() else never
      best_gain = 0.0
    }
  }

  for community in tally.communities {
    gain = network.gain(tally.weight_to(community), mass, @masses[community])
    if gain > best_gain and community != own { (best, best_gain) = (community, gain) }
  }

  tally.clear()
  best
}

// There are as many labels as nodes, so one is free whenever two nodes share another.
proof fn a_label_is_free(sizes: [u32], shared_label: Int) {
  require sizes.sum() == sizes.size, 0 <= shared_label < sizes.size, sizes[shared_label] > 1
  claim sizes.count(size => size == 0) > 0
}

// If the community is empty, it has to be the last of the unused ones.
fn Assignment.move(edit self, node: u32, mass: F64, community: u32) {
  proved require node < @labels.size and community < @labels.size and community != @labels[node]
  claim @labels == (old @labels).with_item_at(node, community)

  if @sizes[community] == 0 { _ = @unused.pop() }
  @masses[community] += mass
  @sizes[community] += 1

  former = replace(edit @labels[node], community)
  @masses[former] -= mass
  @sizes[former] -= 1
  if @sizes[former] == 0 {
    @masses[former] = 0.0  // Rounding may have left something behind.
    @unused.push(former)
  }
}
