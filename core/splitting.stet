// Decides, for each community by itself, whether a proposed split is worth making. The whole score
// couldn't, since one community's gain would hide another's loss.

import ./network { Network }
import ./partition { Partition }

// Splits each community into its `parts`, but only if that raises the score. No link may join two
// of the communities, and each part has to lie inside one.
pub fn split_where_better(network: Network, communities: Partition, parts: Partition) -> Partition {
  proved require communities.labels.size == network.node_count()
  proved require parts.labels.size == network.node_count()
  claim result.labels.size == network.node_count()

  gains = gains_of_rejoining(network, communities, parts, doubt: 0.0)
  rejoined(communities, parts, gains.map(gain => gain >= 0.0))
}

// The same, but a community only stays whole if the split would lose more than rounding.
pub fn split_unless_worse(network: Network, communities: Partition, parts: Partition) -> Partition {
  proved require communities.labels.size == network.node_count()
  proved require parts.labels.size == network.node_count()
  claim keeps_together(result.labels, communities.labels, parts.labels)

  gains = gains_of_rejoining(network, communities, parts, doubt: 1e-12)
  rejoined(communities, parts, gains.map(gain => gain > 0.0))
}

// Nodes that share both a community and a part have the same label.
pub spec fn keeps_together(labels: [u32], communities: [u32], parts: [u32]) -> Bool {
  labels.size == communities.size and labels.size == parts.size and every a in 0..labels.size {
    every b in 0..labels.size {
      if communities[a] == communities[b] and parts[a] == parts[b] { labels[a] == labels[b] }
    }
  }
}

fn rejoined(communities: Partition, parts: Partition, stays_whole: [Bool]) -> Partition {
  proved require communities.labels.size == parts.labels.size
  proved require stays_whole.size == communities.count
  claim keeps_together(result.labels, communities.labels, parts.labels)

  // A community that stays whole takes the label of any one of its parts.
  var whole_labels = List.filled(communities.count, u32(0))
  for node, community in communities.labels { whole_labels[community] = parts.labels[node] }

  var labels = copy parts.labels
  for node, community in communities.labels {
    if stays_whole[community] { labels[node] = whole_labels[community] }
  }

  Partition.of(labels)
}

// What each community would gain if its parts were merged, one at a time. This leaves out whatever
// is inside a part, so a heavy edge there can't swamp the comparison. `doubt` is a share of the
// weight between the parts that's left out too.
fn gains_of_rejoining(
  network: Network,
  communities: Partition,
  parts: Partition,
  doubt: F64,
) -> List<F64> {
  proved require communities.labels.size == network.node_count()
  proved require parts.labels.size == network.node_count()
  claim result.size == communities.count

  members = parts.members()
  var gains = List.filled(communities.count, 0.0), merged_masses = copy gains
  for part, mass in parts.totals(network.masses) {
    var weight = 0.0, community: u32 = 0
    for node in members.of(part) {
      community = communities.labels[node]
      link_weights = network.link_weights(node)
      for at, neighbor in network.neighbors(node) {
        if parts.labels[neighbor] < part { weight += link_weights[at] }
      }
    }

    gains[community] += network.gain(weight * (1.0 - doubt), mass, merged_masses[community])
    merged_masses[community] += mass
  }

  gains
}
