// Folds tiny communities into their neighbors, the smallest first. So each joins one that's at
// least as large, and a link is only read again once its community has doubled in size.

import ./edge { Edge, are_among }
import ./partition { Partition }

import graph { UnionFind }
import math { ExactSum }

// An edge, as seen from the community at one of its ends.
data Link { neighbor: u32, weight: F64 }

// Joins each community of fewer than `least_size` nodes to a neighbor, until none that has a
// neighbor is left.
pub fn fold_tiny(edges: [Edge], partition: Partition, least_size: Size) -> Partition {
  proved require are_among(edges, partition.labels.size)

  // Two that are joined take the lower number, so numbers stay in the order of first nodes. The
  // other number is left with a size of 0.
  var joins = UnionFind.new(), sizes = sizes_of(partition)
  var links = links_of_tiny(edges, partition, sizes, least_size)

  // The tiny communities of each size. Some will have been joined by the time their turn comes.
  var waiting = List.filled(min(least_size, partition.labels.size + 1), List<u32>())
  for community, size in sizes {
    if size < least_size { waiting[size].push(u32(community)) }
  }

  for size in 1..waiting.size {
    for tiny in waiting[size].sorted() {
      if sizes[tiny] != size { continue }

      leaving = links_leaving(tiny, replace(edit links[tiny], []), edit joins)
      neighbor = best_neighbor(leaving, sizes) else continue
      _ = joins.union(tiny, neighbor)
      (joined, joined_size) = (min(tiny, neighbor), size + sizes[neighbor])
      sizes[max(tiny, neighbor)] = 0
      sizes[joined] = joined_size
      if joined_size < least_size {
        links[neighbor].append(leaving)
        links.swap(neighbor, joined)
        waiting[joined_size].push(joined)
      }
    }
  }

  partition.merged_by(Partition.of(joins.labels(partition.count).map(root => u32(root))))
}

fn sizes_of(partition: Partition) -> List<Size> {
  var sizes = List<Size>.filled(partition.count, 0)
  for label in partition.labels { sizes[label] += 1 }
  sizes
}

// The links from each community. One that isn't tiny never chooses a neighbor, so it gets none.
fn links_of_tiny(
  edges: [Edge],
  partition: Partition,
  sizes: [Size],
  least_size: Size,
) -> List<List<Link>> {
  var links = List.filled(partition.count, List<Link>())
  for edge in edges {
    (a, b) = (partition.labels[edge.a], partition.labels[edge.b])
    if a == b { continue }
    if sizes[a] < least_size { links[a].push(Link { neighbor: b, weight: edge.weight }) }
    if sizes[b] < least_size { links[b].push(Link { neighbor: a, weight: edge.weight }) }
  }

  links
}

// Brings a community's links up to date with the folds so far, and drops those now inside it.
fn links_leaving(community: u32, take links: List<Link>, edit joins: UnionFind) -> List<Link> {
  for edit link in links { link.neighbor = u32(joins.find(link.neighbor)) }
  links.retain(link => link.neighbor != community)
  links
}

// The neighbor with the most weight in total. A tie goes to the smaller, and then to the earlier.
// Totals are compared exactly, or rounding and overflow would make some ties and break others.
fn best_neighbor(take links: List<Link>, sizes: [Size]) -> u32? {
  links.sort_by(link => (sizes[link.neighbor], link.neighbor))

  var best: u32? = none, minus_best_total = ExactSum.new()
  for shared in links.chunks_by(link => link.neighbor) {
    var lead = copy minus_best_total
    for link in shared { lead.add(link.weight) }
    if lead.value() > 0.0 {
      best = shared[0].neighbor
      minus_best_total = ExactSum.new()
      for link in shared { minus_best_total.add(-link.weight) }
    }
  }

  best
}
