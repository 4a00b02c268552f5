part of leiden

// What `partition_of` knows on reaching a place in the lists. `places` says where it met each node.
spec fn is_read_up_to<Node: Key + Copy + Owned>(
  community: Int,
  position: Int,
  communities: [List<Node>],
  nodes: Set<Node>,
  labels: [u32],
  is_listed: [Bool],
  places: [Place],
) -> Bool {
  labels.size == nodes.size
    and is_listed.size == nodes.size
    and places.size == nodes.size
    and (every c, members in communities {
      every p, node in members {
        if c < community or (c == community and p < position) {
          nodes.position(node) is some(number)
            and is_listed[number]
            and places[number].community == c
            and places[number].position == p
        }
      }
    })
    and every number, at in places {
      if is_listed[number] {
        0 <= at.community < communities.size
          and 0 <= at.position < communities[at.community].size
          and (at.community < community or (at.community == community and at.position < position))
          and nodes.position(communities[at.community][at.position]) == number
          and nodes.position(communities[at.community][0]) == Int(labels[number])
      } else {
        labels[number] == number
      }
    }
}

// The same for `groups_of`, where a node that hasn't been listed has the label `max_nodes`.
spec fn are_groups_read_up_to<Node: Key + Copy + Owned>(
  community: Int,
  position: Int,
  borders: [List<Node>],
  nodes: Set<Node>,
  labels: [u32],
  places: [Place],
) -> Bool {
  labels.size == nodes.size
    and places.size == nodes.size
    and (every c, members in borders {
      every p, node in members {
        if c < community or (c == community and p < position) {
          nodes.position(node) is some(number)
            and labels[number] != max_nodes
            and places[number].community == c
            and places[number].position == p
        }
      }
    })
    and every number, at in places {
      if labels[number] != max_nodes {
        0 <= at.community < borders.size
          and 0 <= at.position < borders[at.community].size
          and (at.community < community or (at.community == community and at.position < position))
          and nodes.position(borders[at.community][at.position]) == number
          and nodes.position(borders[at.community][0]) == Int(labels[number])
      }
    }
}
