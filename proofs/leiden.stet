part of leiden

// What `labels_of` knows on reaching a place in the lists. `places` says where it met each node.
spec fn is_read_up_to<Node: Key + Copy + Owned>(
  community: Int,
  position: Int,
  lists: [List<Node>],
  nodes: Set<Node>,
  labels: [u32],
  places: [Place],
) -> Bool {
  labels.size == nodes.size
    and places.size == nodes.size
    and (every c, members in lists {
      every p, node in members {
        if c < community or (c == community and p < position) {
          nodes.position(node) is some(number)
            and labels[number] != unlisted
            and places[number].community == c
            and places[number].position == p
        }
      }
    })
    and every number, at in places {
      if labels[number] != unlisted {
        0 <= at.community < lists.size
          and 0 <= at.position < lists[at.community].size
          and (at.community < community or (at.community == community and at.position < position))
          and nodes.position(lists[at.community][at.position]) == number
          and nodes.position(lists[at.community][0]) == Int(labels[number])
      }
    }
}
