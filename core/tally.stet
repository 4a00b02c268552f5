// Adds up the weight that leads to each community. Clearing it only touches the communities that
// were met, which is what makes a visit to a node cost its degree and not the size of the graph.
pub type Tally { weights: List<F64>, pub readonly communities: List<u32> }

pub fn Tally.new(community_count: Size) -> Tally {
  Tally { weights: List.filled(community_count, 0.0), communities: [] }
}

// The weight has to be positive, since a total of 0 marks a community that hasn't been met.
pub fn Tally.add(edit self, community: u32, weight: F64) {
  if @weights[community] == 0.0 { @communities.push(community) }
  @weights[community] += weight
}

pub fn Tally.weight_to(self, community: u32) -> F64 { @weights[community] }

pub fn Tally.clear(edit self) {
  for community in @communities { @weights[community] = 0.0 }
  @communities.clear()
}
