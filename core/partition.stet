// Says which community each node is in. Communities are numbered from 0 in the order of their
// first nodes, so two partitions are equal exactly when they group the nodes in the same way.
pub type Partition { pub readonly labels: List<u32>, pub readonly count: Size }
  claim every label in @labels { label < @count }
  // No community is empty.
  claim every community in 0..@count {
    any label in @labels { label == community }
  }

// Puts nodes together when they have the same label. Labels have to be below the number of nodes.
pub fn Partition.of(labels: [u32]) -> Partition {
  claim result.labels.size == labels.size
  claim every a in 0..labels.size {
    every b in 0..labels.size {
      (result.labels[a] == result.labels[b]) == (labels[a] == labels[b])
    }
  }

  var numbers = List<u32?>.filled(labels.size, none), renumbered = List<u32>(), count = 0
  for at, label in labels {
    invariant renumbered.size == at
    invariant every node in 0..at { numbers[labels[node]] == renumbered[node] }
    invariant every known in numbers {
      if known is some(n) { n < count }
    }

    invariant every a in 0..numbers.size {
      every b in 0..a { numbers[a] is none or numbers[a] != numbers[b] }
    }

    number = numbers[label] else {
      numbers[label] = u32(count)
      count += 1
      u32(count - 1)
    }

    renumbered.push(number)
  }

  Partition { labels: renumbered, count }
}

// Puts each node in a community of its own.
pub fn Partition.singletons(node_count: Size) -> Partition {
  claim result.labels.size == node_count

  Partition.of(List.filled_by(node_count, node => u32(node)))
}

// Adds up a value of each node, for each community.
pub fn Partition.totals(self, values: [F64]) -> List<F64> {
  require values.size == @labels.size

  var totals = List.filled(@count, 0.0)
  for node, label in @labels { totals[label] += values[node] }
  totals
}

// The nodes of each community in turn, in one list.
pub type Members { starts: List<Int>, pub readonly nodes: List<u32> }

pub fn Partition.members(self) -> Members {
  var starts = List.filled(@count + 1, 0)
  for label in @labels { starts[Int(label) + 1] += 1 }
  for community in 0..@count { starts[community + 1] += starts[community] }

  var nodes = List.filled(@labels.size, u32(0)), next = copy starts
  for node, label in @labels {
    nodes[next[label]] = u32(node)
    next[label] += 1
  }

  Members { starts, nodes }
}

pub fn Members.of(self, community: Int) -> [u32] {
  @nodes[@starts[community]..@starts[community + 1]]
}
