// Adds up the weight that leads to each community. Clearing it only touches the communities that
// were met, which is what makes a visit to a node cost its degree and not the size of the graph.
pub type Tally { weights: List<F64>, pub readonly communities: List<u32> }
  claim every community in @communities { community < @weights.size }

pub spec fn Tally.community_count(self) -> Int { @weights.size }

pub fn Tally.new(community_count: Size) -> Tally {
  claim result.community_count() == community_count and result.communities.is_empty()

  Tally { weights: List.filled(community_count, 0.0), communities: [] }
}

// The weight has to be positive, since a total of 0 marks a community that hasn't been met.
pub fn Tally.add(edit self, community: u32, weight: F64) {
  proved require community < @community_count()
  claim @community_count() == (old self).community_count()
  claim @communities == old @communities or @communities == old @communities + [community]

  if @weights[community] == 0.0 { @communities.push(community) }
  @weights[community] += weight
}

pub fn Tally.weight_to(self, community: u32) -> F64 {
  proved require community < @community_count()

  @weights[community]
}

pub fn Tally.clear(edit self) {
  claim @community_count() == (old self).community_count() and @communities.is_empty()

  for community in @communities { @weights[community] = 0.0 }
  @communities.clear()
}
