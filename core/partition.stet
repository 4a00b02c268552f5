import ./edge { all_nodes, max_nodes }

// Says which community each node is in. Communities are numbered from 0 in the order of their
// first nodes, so two partitions are equal exactly when they group the nodes in the same way.
pub type Partition { pub readonly labels: List<u32>, pub readonly count: Size }
  claim @count <= @labels.size <= max_nodes
  claim every label in @labels { label < @count }
  // No community is empty.
  claim every community in 0..@count {
    any label in @labels { label == community }
  }
  claim is_in_order(@labels)

// Before any node, each lower label has been used.
pub spec fn is_in_order(labels: [u32]) -> Bool {
  every node, label in labels {
    every lower in 0..Int(label) {
      any earlier in 0..node { labels[earlier] == lower }
    }
  }
}

// Puts nodes together when they have the same label.
pub fn Partition.of(labels: [u32]) -> Partition {
  proved require labels.size <= max_nodes and every label in labels { label < labels.size }
  claim result.labels.size == labels.size
  claim every a in 0..labels.size {
    every b in 0..labels.size {
      (result.labels[a] == result.labels[b]) == (labels[a] == labels[b])
    }
  }

  var numbers = List<u32?>.filled(labels.size, none), renumbered = List<u32>(), count = 0
  for at, label in labels {
    invariant renumbered.size == at and count <= at

    // A new label is one more than the last, and every lower one has been given out.
    invariant is_in_order(renumbered)

    // So no community is empty.
    invariant every community in 0..count {
      any earlier in 0..at { renumbered[earlier] == community }
    }

    invariant every node in 0..at { numbers[labels[node]] == renumbered[node] }
    invariant every known in numbers {
      if known is some(n) { n < count }
    }

    invariant every a in 0..numbers.size {
      every b in 0..a { numbers[a] is none or numbers[a] != numbers[b] }
    }

    number = numbers[label] else {
      numbers[label] = u32(count)
      count += 1
      u32(count - 1)
    }

    renumbered.push(number)
  }

  Partition { labels: renumbered, count }
}

// Puts each node in a community of its own.
pub fn Partition.singletons(node_count: Size) -> Partition {
  proved require node_count <= max_nodes
  claim result.labels.size == node_count

  Partition.of(all_nodes(node_count))
}

pub fn Partition.label_of(self, node: Int) -> u32 {
  proved require 0 <= node < @labels.size
  claim result < @count

  // This test lets the claim above rule out a guard in generic code, which the type's claim can't.
  label = @labels[node]
  if label >= @count { never }
  label
}

// Merges the communities that `groups` puts together. Each takes its group's number.
pub fn Partition.merged_by(self, groups: Partition) -> Partition {
  proved require groups.labels.size == @count
  claim result.count == groups.count and result.labels.size == @labels.size
  claim every node, label in @labels { result.labels[node] == groups.labels[label] }

  Partition { labels: @labels.map(label => groups.labels[label]), count: groups.count }
}

// The coarser community that each of these lies inside.
pub fn Partition.parents_in(self, coarser: Partition) -> List<u32> {
  proved require coarser.labels.size == @labels.size
  claim result.size == @count and every parent in result { parent < coarser.count }

  var parents = List.filled(@count, u32(0))
  for node, label in @labels { parents[label] = coarser.labels[node] }
  parents
}

// Adds up a value of each node, for each community.
pub fn Partition.totals(self, values: [F64]) -> List<F64> {
  require values.size == @labels.size
  claim result.size == @count

  var totals = List.filled(@count, 0.0)
  for node, label in @labels { totals[label] += values[node] }
  totals
}

// The nodes of each community in turn, in one list.
pub type Members { starts: List<Int>, pub readonly nodes: List<u32> }
  claim are_rows(@starts, @nodes.size)
  claim every node in @nodes { node < @nodes.size }

pub fn Partition.members(self) -> Members {
  claim result.community_count() == @count and result.nodes.size == @labels.size
  claim every c in 0..@count { result.of(c) == nodes_labeled(c, @labels) }

  var starts = List.filled(@count + 1, 0)
  for node, label in @labels {
    invariant starts.size == @count + 1 and starts[0] == 0
    invariant every c in 0..@count { starts[c + 1] == @labels[..node].count(each => each == c) }

    starts[Int(label) + 1] += 1
  }

  for community in 0..@count {
    invariant starts.size == @count + 1
    invariant every c in 0..=community { starts[c] == @labels.count(each => each < c) }
    invariant every c in community..@count { starts[c + 1] == @labels.count(each => each == c) }

    starts[community + 1] += starts[community]
  }

  var nodes = List.filled(@labels.size, u32(0)), next = copy starts
  for node, label in @labels {
    invariant every c in 0..@count {
      next[c] == starts[c] + @labels[..node].count(each => each == c)
    }

    invariant every c in 0..@count {
      nodes[starts[c]..next[c]] == nodes_labeled(c, @labels[..node])
    }

    prove every c in 0..@count {
      @labels[..node].count(each => each == c) <= @labels.count(each => each == c)
    }

    prove every c in 0..@count { starts[c] <= next[c] <= starts[c + 1] }
    prove every c in 0..@count {
      if c < label {
        starts[c + 1] <= starts[label]
      } else if c > label {
        starts[Int(label) + 1] <= starts[c]
      }
    }

    prove @labels[..node].count(each => each == label) < @labels.count(each => each == label)
    prove starts[Int(label) + 1] == starts[label] + @labels.count(each => each == label)
    nodes[next[label]] = u32(node)
    next[label] += 1
  }

  Members { starts, nodes }
}

spec fn nodes_labeled(community: Int, labels: [u32]) -> [u32] {
  claim result.size == labels.count(label => label == community)

  last = labels.last() else return []
  before = nodes_labeled(community, labels[..labels.size - 1])
  if last == community { before + [u32.wrap(labels.size - 1)] } else { before }
}

pub spec fn Members.community_count(self) -> Int { @starts.size - 1 }

// Where a community begins in `nodes`.
pub fn Members.start_of(self, community: Int) -> Int {
  proved require 0 <= community < @community_count()

  @starts[community]
}

pub fn Members.of(self, community: Int) -> [u32] {
  proved require 0 <= community < @community_count()
  claim every node in result { node < @nodes.size }

  @nodes[@starts[community]..@starts[community + 1]]
}

// Each row of a table is at `starts[row]..starts[row + 1]` in one list of this size.
pub spec fn are_rows(starts: [Int], size: Int) -> Bool {
  starts.size > 0
    and (every start in starts { 0 <= start <= size })
    and every row in 1..starts.size { starts[row - 1] <= starts[row] }
}

// There's only one way to number a grouping.
pub proof fn same_groups_are_equal(first: Partition, second: Partition) {
  require first.labels.size == second.labels.size
  require every a in 0..first.labels.size {
    every b in 0..a {
      (first.labels[a] == first.labels[b]) == (second.labels[a] == second.labels[b])
    }
  }

  claim first == second

  same_groups_agree_below(first.labels, second.labels, first.labels.size)
}

proof fn same_groups_agree_below(first: [u32], second: [u32], end: Int) {
  require first.size == second.size, 0 <= end <= first.size, is_in_order(first), is_in_order(second)
  require every a in 0..first.size {
    every b in 0..a { (first[a] == first[b]) == (second[a] == second[b]) }
  }

  claim every node in 0..end { first[node] == second[node] }

  if end > 0 { same_groups_agree_below(first, second, end - 1) }
}
