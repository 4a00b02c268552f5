// The first phase: each node moves to the community where it gains most. After the first sweep,
// only nodes whose neighbors have moved are visited again.

import ./network { Network }
import ./partition { Partition }
import ./tally { Tally }

import random { Rng }

// A move has to gain this share of the node's link weight, or rounding could make it go back and
// forth between two communities that tie.
const tolerance = 1e-12

// The phase ends once it has done the work of this many full sweeps, though it usually needs under
// ten. Otherwise a long chain of single moves beside a hub could take quadratic time.
const max_full_sweeps = 100

// Where each node is, and what each community holds. There are as many labels as nodes.
type Assignment { labels: List<u32>, masses: List<F64>, sizes: List<u32>, unused: List<u32> }

pub fn move_nodes(network: Network, start: Partition, edit rng: Rng) -> Partition {
  node_count = network.node_count()
  var assignment = Assignment.of(network, start), tally = Tally.new(node_count)
  var sweep = List.filled_by(node_count, node => u32(node)), next_sweep = List<u32>()
  var is_waiting = List.filled(node_count, true)
  rng.shuffle(edit sweep)

  var work_left = max_full_sweeps * (node_count + network.link_count())
  while not sweep.is_empty() and work_left > 0 {
    for at, node in sweep {
      network.prefetch(sweep, at, assignment.labels)
      neighbors = network.neighbors(node)
      work_left -= 1 + neighbors.size
      is_waiting[node] = false
      community = assignment.best_community(network, node, edit tally)
      if community == assignment.labels[node] { continue }

      assignment.move(node, network.masses[node], community)
      for neighbor in neighbors {
        if not is_waiting[neighbor] and assignment.labels[neighbor] != community {
          is_waiting[neighbor] = true
          next_sweep.push(neighbor)
        }
      }
    }

    swap(edit sweep, edit next_sweep)
    next_sweep.clear()
  }

  Partition.of(assignment.labels)
}

fn Assignment.of(network: Network, start: Partition) -> Assignment {
  node_count = network.node_count()
  var masses = start.totals(network.masses), sizes = List.filled(node_count, u32(0))
  masses.grow_to(node_count, 0.0)
  for label in start.labels { sizes[label] += 1 }
  unused = List.filled_by(node_count - start.count, at => u32(start.count + at))
  Assignment { labels: start.labels, masses, sizes, unused }
}

// Chooses among the node's own community, its neighbors' and an empty one. A tie goes to its own,
// and then to the first that was met.
fn Assignment.best_community(self, network: Network, node: u32, edit tally: Tally) -> u32 {
  link_weights = network.link_weights(node)
  var strength = 0.0
  for at, neighbor in network.neighbors(node) {
    tally.add(@labels[neighbor], link_weights[at])
    strength += link_weights[at]
  }

  // Each gain is measured from the node being alone.
  own = @labels[node]
  mass = network.masses[node]
  var best = own, best_gain = tolerance * strength
  if @sizes[own] > 1 {
    best_gain += network.gain(tally.weight_to(own), mass, @masses[own] - mass)
    if best_gain < 0.0 {
      best = @unused.last() else panic("a label is free whenever two nodes share one")
      best_gain = 0.0
    }
  }

  for community in tally.communities {
    gain = network.gain(tally.weight_to(community), mass, @masses[community])
    if gain > best_gain and community != own { (best, best_gain) = (community, gain) }
  }

  tally.clear()
  best
}

// If the community is empty, it has to be the last of the unused ones.
fn Assignment.move(edit self, node: u32, mass: F64, community: u32) {
  if @sizes[community] == 0 { _ = @unused.pop() }
  @masses[community] += mass
  @sizes[community] += 1

  former = replace(edit @labels[node], community)
  @masses[former] -= mass
  @sizes[former] -= 1
  if @sizes[former] == 0 {
    @masses[former] = 0.0  // Rounding may have left something behind.
    @unused.push(former)
  }
}
