// Folds tiny communities into their neighbors, the smallest first. So each joins one that's at
// least as large, and a link is only read again once its community has doubled in size.

import ./connectivity { lies_inside }
import ./edge { Edge, are_among }
import ./partition { Partition }

import graph { UnionFind }
import math { ExactSum }

// An edge, as seen from the community at one of its ends.
data Link { neighbor: u32, weight: F64 }

// Joins each community of fewer than `least_size` nodes to a neighbor, until none that has a
// neighbor is left.
pub fn fold_tiny(edges: [Edge], partition: Partition, least_size: Size) -> Partition {
  proved require are_among(edges, partition.labels.size)
  claim lies_inside(partition.labels, result.labels)

  // Two that are joined take the lower number, so numbers stay in the order of first nodes. The
  // other number is left with a size of 0.
  var joins = UnionFind.new(), sizes = sizes_of(partition)
  var links = links_of_tiny(edges, partition, sizes, least_size)

  // The tiny communities of each size. Some will have been joined by the time their turn comes.
  var waiting = List.filled(min(least_size, partition.labels.size + 1), List<u32>())
  for community, size in sizes {
    if size < least_size { waiting[size].push(u32(community)) }
  }

  for size in 1..waiting.size {
    invariant are_in_range(sizes, links, waiting, partition, edges)

    for tiny in waiting[size].sorted() {
      invariant are_in_range(sizes, links, waiting, partition, edges)

      if sizes[tiny] != size { continue }

      leaving = links_leaving(tiny, replace(edit links[tiny], []), edit joins)
      neighbor = best_neighbor(leaving, sizes) else continue
      _ = joins.union(tiny, neighbor)
      (joined, joined_size) = (min(tiny, neighbor), size + sizes[neighbor])
      sizes[max(tiny, neighbor)] = 0
      sizes[joined] = joined_size
      if joined_size < least_size {
        links[neighbor].append(leaving)
        links.swap(neighbor, joined)
        waiting[joined_size].push(joined)
      }
    }
  }

  partition.merged_by(Partition.of(joins.labels(partition.count).map(root => u32(root))))
}

// Every number is a community's, and folding makes no new nodes or links.
spec fn are_in_range(
  sizes: [Size],
  links: [List<Link>],
  waiting: [List<u32>],
  partition: Partition,
  edges: [Edge],
) -> Bool {
  sizes.size == partition.count
    and sizes.sum() == partition.labels.size
    and links.size == partition.count
    and links.sum(own => own.size) <= 2 * edges.size
    and (every own in links { lead_below(own, partition.count) })
    and every communities in waiting {
      every community in communities { community < partition.count }
    }
}

spec fn lead_below(links: [Link], count: Int) -> Bool {
  every link in links { link.neighbor < count }
}

fn sizes_of(partition: Partition) -> List<Size> {
  claim result.size == partition.count and result.sum() == partition.labels.size

  var sizes = List<Size>.filled(partition.count, 0)
  for label in partition.labels { sizes[label] += 1 }
  sizes
}

// The links from each community. One that isn't tiny never chooses a neighbor, so it gets none.
fn links_of_tiny(
  edges: [Edge],
  partition: Partition,
  sizes: [Size],
  least_size: Size,
) -> List<List<Link>> {
  proved require are_among(edges, partition.labels.size) and sizes.size == partition.count
  claim result.size == partition.count and result.sum(own => own.size) <= 2 * edges.size
  claim every own in result { lead_below(own, partition.count) }

  var links = List.filled(partition.count, List<Link>())
  for edge in edges {
    (a, b) = (partition.labels[edge.a], partition.labels[edge.b])
    if a == b { continue }
    if sizes[a] < least_size { links[a].push(Link { neighbor: b, weight: edge.weight }) }
    if sizes[b] < least_size { links[b].push(Link { neighbor: a, weight: edge.weight }) }
  }

  links
}

// Brings a community's links up to date with the folds so far, and drops those now inside it.
fn links_leaving(community: u32, take links: List<Link>, edit joins: UnionFind) -> List<Link> {
  claim result.size <= old links.size
  claim every link in result {
    link.neighbor != community and any before in old links { link.neighbor <= before.neighbor }
  }

  for edit link in links { link.neighbor = u32(joins.find(link.neighbor)) }
  links.retain(link => link.neighbor != community)
  links
}

// The neighbor with the most weight in total. A tie goes to the smaller, and then to the earlier.
// Totals are compared exactly, or rounding and overflow would make some ties and break others.
fn best_neighbor(take links: List<Link>, sizes: [Size]) -> u32? {
  proved require lead_below(links, sizes.size)
  claim if result is some(best) {
    any link in old links { link.neighbor == best }
  }

  links.sort_by(link => (sizes[link.neighbor], link.neighbor))

  var best: u32? = none, minus_best_total = ExactSum.new()
  for shared in links.chunks_by(link => link.neighbor) {
    var lead = copy minus_best_total
    for link in shared { lead.add(link.weight) }
    if lead.value() > 0.0 {
      best = shared[0].neighbor
      minus_best_total = ExactSum.new()
      for link in shared { minus_best_total.add(-link.weight) }
    }
  }

  best
}
