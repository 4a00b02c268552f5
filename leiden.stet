// Finds communities in a weighted, undirected graph by the Leiden algorithm (Traag, Waltman and
// van Eck, "From Louvain to Leiden", 2019).

pub module

part tiers, proofs/leiden

// An importer's release checks this again for its own node type, but can't use claims on the guards
// in generic code. So a guard that needs a claim has to be in core/, behind a `proved require`.
must only panic explicitly

import ./core/connectivity { Levels, connected_pieces, is_hierarchy, lies_inside }
import ./core/edge { Edge, are_among, max_nodes, node_number }
import ./core/partition { Partition, same_groups_are_equal }
import ./core/scoring { Scoring }
import ./core/search { Outcome, Problem, Settings, never_fall, search }
import ./core/summary
import ./core/tiered_search { TierOutcome, TieredProblem, are_scored, are_tiers, search_tiers }

pub type GraphError = bad_weight(F64) | too_many_nodes

GraphError is Shown {
  fn text(self) -> Text {
    match self {
      :bad_weight(weight) => "an edge's weight must be positive and finite, not {weight}"
      :too_many_nodes => "a graph can't have more than {max_nodes} nodes"
    }
  }
}

// The score to maximize, which is `:modularity` or `:constant_potts`. README.md defines both.
pub type Objective = scoring.Objective

pub data Options {
  objective: Objective = :modularity,
  // A higher resolution gives more and smaller communities. For the constant Potts model it's a
  // density: the weight for each pair of its nodes that a community needs.
  resolution: F64 = 1.0,
  seed: Int = 0,
  // The search ends when a pass raises the score by no more than this share of it. With 0 it goes
  // on while there's any gain, so the passes can run to thousands, and grow with the graph. To
  // bound them, set `max_passes` or stop the search from a callback.
  tolerance: F64 = 0.0001,
  // The search also ends after this many passes.
  max_passes: Size? = none,
}

fn Options.settings(self) -> Settings {
  Settings { seed: @seed, tolerance: @tolerance, max_passes: @max_passes }
}

// Where a node is in a list of communities, as in `communities[community][position]`.
pub data Place { community: Int, position: Int }

pub type InputError =
  | bad_resolution(F64)
  | bad_tolerance(F64)
  | unknown_node(Place)
  | repeated_node(Place)

InputError is Shown {
  fn text(self) -> Text {
    match self {
      :bad_resolution(value) => "the resolution must be finite and at least 0, not {value}"
      :bad_tolerance(value) => "the tolerance must be finite and at least 0, not {value}"
      :unknown_node(at) => "node {at.position} of community {at.community} isn't in the graph"
      :repeated_node(at) => "node {at.position} of community {at.community} was already listed"
    }
  }
}

// A graph whose nodes are your own identifiers, such as names, numbers or tuples.
pub type Graph<Node: Key + Copy + Owned> { nodes: Set<Node>, edges: List<Edge> }
  claim @nodes.size <= max_nodes and are_among(@edges, @nodes.size)

pub fn Graph.new() -> Graph<Node> {
  claim result.nodes.is_empty() and result.edges.is_empty()

  Graph { nodes: Set(), edges: [] }
}

pub fn Graph.node_count(self) -> Size { @nodes.size }

// Counts each edge that was added, even if it repeats another.
pub fn Graph.edge_count(self) -> Size { @edges.size }

// Adds a node, unless it's there already. Only a node that has no edges needs this.
pub fn Graph.add_node(edit self, node: Node) fails GraphError {
  claim fails == (old @nodes.size == max_nodes and not (old @nodes).has(node))
  claim if succeeds {
    @nodes.has(node) and @nodes.size == old @nodes.size + Int(not (old @nodes).has(node))
  }

  claim if fails { identical(self, old self) }
  claim keeps_numbers(old @nodes, @nodes) and identical(@edges, old @edges)

  if @nodes.size == max_nodes and not @nodes.has(node) { fail :too_many_nodes }
  _ = number_or_add(edit @nodes, node)
}

// Adds an undirected edge, and either of its ends that's new. The weights of edges between the
// same two nodes add up, and a node may have an edge to itself. A failure changes nothing.
pub fn Graph.add_edge(edit self, a: Node, b: Node, weight: F64 = 1.0) fails GraphError {
  claim if not (weight > 0.0 and weight.is_finite()) {
    fails :bad_weight(_)
  } else if size_with(old @nodes, a, b) > max_nodes {
    fails :too_many_nodes
  } else {
    succeeds and @nodes.size == size_with(old @nodes, a, b)
  }

  claim if fails { identical(self, old self) }
  claim keeps_numbers(old @nodes, @nodes)
  claim if succeeds {
    @edges.last() is some(edge)
      and identical(@edges, old @edges + [edge])
      and @nodes.position(a) == Int(edge.a)
      and @nodes.position(b) == Int(edge.b)
      and identical(edge.weight, weight)
  }

  if not (weight > 0.0 and weight.is_finite()) { fail :bad_weight(weight) }
  if not has_room_for(@nodes, a, b, max_nodes) { fail :too_many_nodes }

  first = number_or_add(edit @nodes, a)
  second = number_or_add(edit @nodes, b)
  @edges.push(Edge { a: first, b: second, weight })
}

// The limit is a parameter so that a test can reach it.
fn has_room_for<Node: Key + Copy + Owned>(nodes: Set<Node>, a: Node, b: Node, limit: Size) -> Bool {
  room = limit - nodes.size
  room >= 2 or room >= Int(not nodes.has(a)) + Int(a != b and not nodes.has(b))
}

// How many nodes there would be with both ends of an edge among them.
spec fn size_with<Node: Key + Copy + Owned>(nodes: Set<Node>, a: Node, b: Node) -> Int {
  ends = if a == b { [a][..] } else { [a, b][..] }
  nodes.size + ends.count(end => not nodes.has(end))
}

fn number_or_add<Node: Key + Copy + Owned>(edit nodes: Set<Node>, node: Node) -> u32 {
  proved require nodes.size <= max_nodes and (nodes.size < max_nodes or nodes.has(node))

  if nodes.position(node) is some(number) { return node_number(number) }
  nodes.add(node)
  node_number(nodes.size - 1)
}

// Edges refer to nodes by number, so adding a node mustn't renumber another.
spec fn keeps_numbers<Node: Key + Copy + Owned>(before: Set<Node>, after: Set<Node>) -> Bool {
  every node in before { after.position(node) == before.position(node) }
}

// Finds communities that are each connected through their own edges. The answer depends only on
// the arguments, and on the order in which nodes and edges were added.
//
// The search begins from the communities in `start`, each split into its connected pieces. A node
// that isn't listed there begins alone.
pub fn Graph.find_communities(
  self,
  options: Options = Options {},
  start: [List<Node>] = [],
) -> Clustering<Node> fails InputError uses nothing {
  claim terminates
  claim never panics
  claim succeeds == is_good_input(options, start, @nodes)
  claim if succeeds {
    result.is_answer_for(self, @scoring(options), @partition_of(start))
  }

  @find_communities_while(options, start, _ => true)
}

// How far a search has got.
pub data Progress { pass_count: Size, score: F64 }

// The same as `find_communities`, but it asks `should_continue` before each pass, so that you can
// show progress or keep to a deadline. If that says no, you get the communities found so far.
pub fn Graph.find_communities_while(
  self,
  options: Options,
  start: [List<Node>] = [],
  should_continue: fn(Progress) -> Bool,
) -> Clustering<Node> fails InputError {
  claim succeeds == is_good_input(options, start, @nodes)
  claim if succeeds {
    result.is_answer_for(self, @scoring(options), @partition_of(start))
  }

  if not is_finite_and_not_negative(options.tolerance) { fail :bad_tolerance(options.tolerance) }

  scorer = @scoring(options)
  first = @partition_of(start)
  problem = Problem { edges: @edges, usable: @edges, scoring: scorer, start: first }
  outcome = search(problem, options.settings(), scores => {
    pass_count = scores.size - 1
    should_continue(Progress { pass_count, score: scores[pass_count] })
  })

  Outcome { levels, scores, has_converged } = take outcome
  Clustering { nodes: @nodes, levels, scores, has_converged }
}

// Scores any communities, connected or not, by the options' objective and resolution. A node that
// isn't listed counts as a community of its own.
pub fn Graph.score(self, communities: [List<Node>], options: Options = Options {}) -> F64
    fails InputError {
  claim succeeds
    == (0.0 <= options.resolution <= F64.max_value()
      and lists_known_nodes_once(communities, @nodes))

  // The order of the lists, and of the nodes in them, makes no difference.
  claim if succeeds {
    every same: Partition {
      if is_grouped_as(same.labels, communities, @nodes) {
        identical(result, @scoring(options).score(@edges, same))
      }
    }
  }

  scorer = @scoring(options)
  partition = @partition_of(communities)
  prove every same: Partition {
    if is_grouped_as(same.labels, communities, @nodes) { same == partition }
  } by {
    same_groups_are_equal(same, partition)
  }

  scorer.score(@edges, partition)
}

// A node that isn't listed is a community of its own.
fn Graph.partition_of(self, communities: [List<Node>]) -> Partition fails InputError {
  claim succeeds == lists_known_nodes_once(communities, @nodes)
  claim if succeeds { is_grouped_as(result.labels, communities, @nodes) }

  var labels = @labels_of(communities) catch e {
    match e {
      :unknown(place) => fail InputError.unknown_node(place)
      :repeated(place) => fail InputError.repeated_node(place)
    }
  }

  // Its own number is free, since each list is labeled by one of its nodes.
  for number, edit label in labels {
    if label == unlisted { label = node_number(number) }
  }

  Partition.of(labels)
}

// No node has this number.
const unlisted = u32(max_nodes)

type BadNode = unknown(Place) | repeated(Place)

// Labels each node with the number of the first node in its list, or as `unlisted`.
fn Graph.labels_of(self, lists: [List<Node>]) -> List<u32> fails BadNode {
  claim succeeds == lists_known_nodes_once(lists, @nodes)
  claim if succeeds {
    result.size == @nodes.size and every number, label in result {
      if label == unlisted {
        every members in lists { not members.has(@nodes.key_at(number)) }
      } else {
        any members in lists {
          members.has(@nodes.key_at(number)) and @nodes.position(members[0]) == Int(label)
        }
      }
    }
  }

  var labels = List.filled(@nodes.size, unlisted)
  spec var places = List.filled(@nodes.size, Place { community: 0, position: 0 })
  for community, members in lists {
    // The earlier lists have been read in full.
    invariant is_read_up_to(community, 0, lists, @nodes, labels, places)

    var label: u32 = 0
    for position, node in members {
      invariant is_read_up_to(community, position, lists, @nodes, labels, places)
      invariant position == 0 or @nodes.position(members[0]) == Int(label)

      place = Place { community, position }
      number = @nodes.position(node) else fail :unknown(place)
      if labels[number] != unlisted { fail :repeated(place) }
      if position == 0 { label = node_number(number) }
      labels[number] = label
      spec places[number] = place
    }
  }

  labels
}

spec fn is_good_input<Node: Key + Copy + Owned>(
  options: Options,
  start: [List<Node>],
  nodes: Set<Node>,
) -> Bool {
  [options.resolution, options.tolerance].all(value => 0.0 <= value <= F64.max_value())
    and lists_known_nodes_once(start, nodes)
}

// Every node in the lists is in the graph, and no node is in two places.
spec fn lists_known_nodes_once<Node: Key + Copy + Owned>(
  communities: [List<Node>],
  nodes: Set<Node>,
) -> Bool {
  every community, members in communities {
    every position, node in members {
      nodes.has(node) and every other_community, others in communities {
        every other_position, other in others {
          if other == node { other_community == community and other_position == position }
        }
      }
    }
  }
}

// Two nodes have the same label just when one of the lists has them both.
spec fn is_grouped_as<Node: Key + Copy + Owned>(
  labels: [u32],
  communities: [List<Node>],
  nodes: Set<Node>,
) -> Bool {
  labels.size == nodes.size and every a in 0..nodes.size {
    every b in 0..a {
      (labels[a] == labels[b]) == any members in communities {
        members.has(nodes.key_at(a)) and members.has(nodes.key_at(b))
      }
    }
  }
}

fn Graph.scoring(self, options: Options) -> Scoring fails InputError {
  // Below 0, a score would reward putting together nodes that no edge connects.
  if not is_finite_and_not_negative(options.resolution) { fail :bad_resolution(options.resolution) }
  Scoring.new(@nodes.size, @edges, options.objective, options.resolution)
}

fn is_finite_and_not_negative(value: F64) -> Bool { value >= 0.0 and value.is_finite() }

// The communities that were found. They're numbered from 0, in the order of their first nodes.
pub type Clustering<Node: Key + Copy + Owned> {
  nodes: Set<Node>,
  levels: Levels,
  // The score before the first pass, and after each one.
  pub readonly scores: List<F64>,
  // False if the search was stopped early, by `max_passes` or `should_continue`.
  pub readonly has_converged: Bool,
} where scores.size > 0
  claim never_fall(@scores)
  claim every level in @levels { level.labels.size == @nodes.size }
  claim every at in 1..@levels.size { lies_inside(@levels[at - 1].labels, @levels[at].labels) }

spec fn Clustering.answer(self) -> Partition { @levels[@levels.size - 1] }

// What an ordinary search promises. The levels are a hierarchy of the graph's nodes. The first
// score is that of the start's connected pieces, which are the answer if no pass ran, and the last
// is the answer's.
spec fn Clustering.is_answer_for(
  self,
  graph: Graph<Node>,
  scorer: Scoring,
  start: Partition,
) -> Bool {
  pieces = connected_pieces(graph.edges, start)
  identical(@nodes, graph.nodes)
    and is_hierarchy(@levels, graph.edges, graph.nodes.size)
    and identical(@scores[0], scorer.score(graph.edges, pieces))
    and (@scores.size > 1 or @answer() == pieces)
    and identical(@score(), scorer.score(graph.edges, @answer()))
}

pub fn Clustering.score(self) -> F64 { @scores[@scores.size - 1] }

// Each community's nodes, in the order that they were added to the graph.
pub fn Clustering.communities(self) -> List<List<Node>> {
  claim result == @communities_at(@level_count() - 1)

  @communities_at(@levels.size - 1)
}

// A node's position in `communities()`, or none if it wasn't in the graph.
pub fn Clustering.community_of(self, node: Node) -> Int? {
  claim result == @community_at(@level_count() - 1, node)

  @community_at(@levels.size - 1, node)
}

// Level 0 is the finest, and the last is the same as `communities()`. There's at least one.
pub fn Clustering.level_count(self) -> Size { @levels.size }

pub fn Clustering.communities_at(self, level: Int) -> List<List<Node>> {
  require 0 <= level < @level_count()
  claim result.size == @levels[level].count
  claim every number, label in @levels[level].labels { result[label].has(@nodes.key_at(number)) }
  claim every community, members in result {
    every node in members { @community_at(level, node) == community }
  }

  claim result.sum(members => members.size) == @nodes.size
  claim lists_known_nodes_once(result, @nodes)
    and is_grouped_as(@levels[level].labels, result, @nodes)

  members_of(@levels[level], @nodes)
}

pub fn Clustering.community_at(self, level: Int, node: Node) -> Int? {
  require 0 <= level < @level_count()
  claim (result is not none) == @nodes.has(node)
  claim if @nodes.position(node) is some(number) { result == Int(@levels[level].labels[number]) }

  Int(@levels[level].label_of(try @nodes.position(node)))
}

fn members_of<Node: Key + Copy + Owned>(
  partition: Partition,
  nodes: Set<Node>,
) -> List<List<Node>> {
  proved require partition.labels.size == nodes.size
  claim result.size == partition.count
  claim every number, label in partition.labels { result[label].has(nodes.key_at(number)) }
  claim every community, members in result {
    every node in members {
      nodes.position(node) is some(n) and partition.labels[n] == community
    }
  }

  claim result.sum(members => members.size) == nodes.size
  claim lists_known_nodes_once(result, nodes) and is_grouped_as(partition.labels, result, nodes)

  var communities = List.filled(partition.count, List<Node>())
  for number in 0..nodes.size {
    // There's a list for each community.
    invariant communities.size == partition.count

    // No node is listed twice, or in the wrong place.
    invariant lists_known_nodes_once(communities, nodes)
    invariant every community, members in communities {
      every node in members {
        nodes.position(node) is some(n) and n < number and partition.labels[n] == community
      }
    }

    // And none so far is missing.
    invariant every done in 0..number {
      communities[partition.labels[done]].has(nodes.key_at(done))
    }

    label = partition.label_of(number)
    communities[label].push(nodes.key_at(number))
  }

  communities
}
