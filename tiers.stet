// Finds communities, and the communities within each of those, at a rising list of resolutions.

part of leiden

// What only a tiered search can refuse. A bad tolerance or start is an InputError, as in any
// search.
pub type TierError =
  | no_resolutions
  // The position of the first one that's negative, not finite or no higher than the one before.
  | bad_resolution_at(Int)
  // In these two, the place is `borders[community][position]`.
  | unknown_border_node(Place)
  | repeated_border_node(Place)
  // The place in the start of the first node that isn't in the same group as its community's
  // node 0.
  | crosses_border(Place)

TierError is Shown {
  fn text(self) -> Text {
    match self {
      :no_resolutions => "the list of resolutions is empty"
      :bad_resolution_at(position) =>
        "resolution {position} must be finite, at least 0 and higher than any before it"
      :unknown_border_node(at) =>
        "node {at.position} of border group {at.community} isn't in the graph"
      :repeated_border_node(at) =>
        "node {at.position} of border group {at.community} was already listed"
      :crosses_border(at) =>
        "node {at.position} of starting community {at.community} is across a border from its node 0"
    }
  }
}

// Returns a tier for each resolution, and ignores the one in the options. Tier 0 is searched from
// `start`, as in `find_communities`, and each later tier splits the communities of the one before.
//
// No community has nodes from two of the groups in `borders`. The nodes that aren't listed there
// form one more group.
//
// After a tier's passes, each community of fewer than `least_size` nodes is folded into a neighbor,
// if it has one in the same group and with the same parent. That may lower the score.
pub fn Graph.find_tiers(
  self,
  resolutions: [F64],
  options: Options = Options {},
  start: [List<Node>] = [],
  borders: [List<Node>] = [],
  least_size: Size = 1,
) -> List<Tier<Node>> fails InputError | TierError uses nothing {
  claim terminates
  claim never panics
  claim succeeds == @is_good_tier_input(resolutions, options, start, borders)
  claim if succeeds {
    @has_tiers(result, resolutions, options, @groups_of(borders), least_size)
  }

  @find_tiers_while(resolutions, options, start, borders, _ => true, least_size)
}

// How far a tiered search has got. The passes and the score are those of this tier.
pub data TierProgress { tier: Size, pass_count: Size, score: F64 }

// The same as `find_tiers`, but it asks `should_continue` before each pass, until that says no.
// Then the tier keeps what it has, which is folded if it ran a pass, and the later ones repeat it.
pub fn Graph.find_tiers_while(
  self,
  resolutions: [F64],
  options: Options,
  start: [List<Node>] = [],
  borders: [List<Node>] = [],
  should_continue: fn(TierProgress) -> Bool,
  least_size: Size = 1,
) -> List<Tier<Node>> fails InputError | TierError {
  claim succeeds == @is_good_tier_input(resolutions, options, start, borders)
  claim if succeeds {
    @has_tiers(result, resolutions, options, @groups_of(borders), least_size)
  }

  check_resolutions(resolutions)
  if not is_finite_and_not_negative(options.tolerance) {
    fail InputError.bad_tolerance(options.tolerance)
  }

  groups = @groups_of(borders)
  first = @partition_of(start)
  @check_within_groups(start, groups)

  problem = TieredProblem {
    edges: @edges,
    objective: options.objective,
    resolutions,
    groups,
    start: first,
    least_size,
  }

  outcomes = search_tiers(problem, options.settings(), (tier, scores) => {
    pass_count = scores.size - 1
    should_continue(TierProgress { tier, pass_count, score: scores[pass_count] })
  })

  nodes = Frozen.of(@nodes)
  spec all = outcomes
  var tiers = List<Tier<Node>>()
  for at, outcome in take outcomes {
    // So all that's known of the outcomes is known of the tiers.
    invariant identical(tiers.map(tier => tier.outcome()), all[..at])

    TierOutcome { resolution, partition, summaries, score, scores, has_converged } = take outcome
    tiers.push(Tier {
      nodes,
      partition,
      own_score: score,
      resolution,
      summaries,
      scores,
      has_converged,
    })
  }

  tiers
}

// What a tiered search promises: a tier of this graph's nodes for each resolution, with its scores.
spec fn Graph.has_tiers(
  self,
  tiers: [Tier<Node>],
  resolutions: [F64],
  options: Options,
  groups: [u32],
  least_size: Size,
) -> Bool {
  outcomes = tiers.map(tier => tier.outcome())
  tiers.size == resolutions.size
    and (every tier in tiers { identical(tier.nodes.value, @nodes) })
    and are_tiers(outcomes, @edges, groups)
    and are_scored(outcomes, @edges, options.objective, resolutions, least_size)
}

spec fn Graph.is_good_tier_input(
  self,
  resolutions: [F64],
  options: Options,
  start: [List<Node>],
  borders: [List<Node>],
) -> Bool {
  not resolutions.is_empty()
    and are_good_resolutions(resolutions)
    and 0.0 <= options.tolerance <= F64.max_value()
    and lists_known_nodes_once(borders, @nodes)
    and lists_known_nodes_once(start, @nodes)
    and every members in start {
      every node in members { are_in_same_group(node, members[0], borders) }
    }
}

spec fn are_good_resolutions(resolutions: [F64]) -> Bool {
  (every resolution in resolutions { 0.0 <= resolution <= F64.max_value() })
    and every at in 1..resolutions.size { resolutions[at - 1] < resolutions[at] }
}

// No group has one without the other, which is also so if both were left out.
spec fn are_in_same_group<Node: Key + Copy + Owned>(
  a: Node,
  b: Node,
  borders: [List<Node>],
) -> Bool {
  every members in borders { members.has(a) == members.has(b) }
}

fn check_resolutions(resolutions: [F64]) fails TierError {
  claim succeeds == (not resolutions.is_empty() and are_good_resolutions(resolutions))

  if resolutions.is_empty() { fail :no_resolutions }
  for at, resolution in resolutions {
    is_rising = at == 0 or resolution > resolutions[at - 1]
    if not (is_finite_and_not_negative(resolution) and is_rising) { fail :bad_resolution_at(at) }
  }
}

// Gives two nodes the same label just when they're in the same group. The unlisted ones are a
// group.
fn Graph.groups_of(self, borders: [List<Node>]) -> List<u32> fails TierError {
  claim succeeds == lists_known_nodes_once(borders, @nodes)
  claim if succeeds {
    result.size == @nodes.size and every a in 0..@nodes.size {
      every b in 0..@nodes.size {
        (result[a] == result[b]) == are_in_same_group(@nodes.key_at(a), @nodes.key_at(b), borders)
      }
    }
  }

  @labels_of(borders) catch e {
    match e {
      :unknown(place) => fail TierError.unknown_border_node(place)
      :repeated(place) => fail TierError.repeated_border_node(place)
    }
  }
}

fn Graph.check_within_groups(self, start: [List<Node>], groups: [u32]) fails TierError {
  claim succeeds == every members in start {
    every node in members { @label_in(groups, node) == @label_in(groups, members[0]) }
  }

  for community, members in start {
    labels = members.map(node => @label_in(groups, node))
    if labels.find_where(label => label != labels[0]) is some(position) {
      fail :crosses_border(Place { community, position })
    }
  }
}

fn Graph.label_in(self, groups: [u32], node: Node) -> u32? { groups.get(try @nodes.position(node)) }

// A community's `parent`, `own_weight` and `leaving_weight`.
pub type Summary = summary.Summary

// The communities at one resolution. They're numbered from 0, in the order of their first nodes.
pub type Tier<Node: Key + Copy + Owned> {
  // All the tiers of a search share one copy.
  nodes: Frozen<Set<Node>>,
  partition: Partition,
  own_score: F64,
  pub readonly resolution: F64,
  // One for each community.
  pub readonly summaries: List<Summary>,
  // The whole graph's score at this resolution, before the tier's first pass and after each one.
  // Folding isn't a pass.
  pub readonly scores: List<F64>,
  // False if the tier was stopped early.
  pub readonly has_converged: Bool,
} where scores.size > 0
  claim @partition.labels.size == @nodes.value.size

spec fn Tier.outcome(self) -> TierOutcome {
  TierOutcome {
    resolution: @resolution,
    partition: @partition,
    summaries: @summaries,
    score: @own_score,
    scores: @scores,
    has_converged: @has_converged,
  }
}

// The score of `communities()`, which folding can leave below the last of `scores`.
pub fn Tier.score(self) -> F64 { @own_score }

// Each community's nodes, in the order that they were added to the graph.
pub fn Tier.communities(self) -> List<List<Node>> {
  claim result.size == @partition.count
  claim every community, members in result {
    every node in members { @community_of(node) == community }
  }

  claim result.sum(members => members.size) == @nodes.value.size
  claim lists_known_nodes_once(result, @nodes.value)
    and is_grouped_as(@partition.labels, result, @nodes.value)

  members_of(@partition, @nodes.value)
}

// A node's position in `communities()`, or none if it wasn't in the graph.
pub fn Tier.community_of(self, node: Node) -> Int? {
  claim (result is not none) == @nodes.value.has(node)
  claim if @nodes.value.position(node) is some(number) { result == Int(@partition.labels[number]) }

  Int(@partition.label_of(try @nodes.value.position(node)))
}
