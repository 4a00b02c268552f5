// This file is only here for its proofs, and the package's users can't import it. Generic code is
// proved for the types that it's called with, so this calls it with numbers and with text.

import ./core/connectivity { are_connected, cuts_no_inner_edge, parts_no_community }
import ./core/edge { Edge, are_among }
import ./leiden { Clustering, Graph, Options, Progress, TierProgress }

// Two nodes that share a community at one level share one at the next.
pub proof fn levels_nest(found: Clustering<Text>, level: Int, a: Text, b: Text) {
  require 0 <= level and level + 1 < found.level_count()
  claim if found.community_at(level, a) == found.community_at(level, b) {
    found.community_at(level + 1, a) == found.community_at(level + 1, b)
  }
}

// Nobody is put in a community with others unless they have an edge to one of them. This also shows
// that `are_connected` can be false.
pub proof fn no_member_is_stranded(edges: [Edge], labels: [u32], node: Size, other: Size) {
  require are_connected(edges, labels)
  require node < labels.size, other < labels.size, node != other, labels[node] == labels[other]
  claim any edge in edges {
    (edge.a == node) != (edge.b == node) and labels[edge.a] == labels[edge.b]
  }

  // Put this node alone on one side. That parts its community, so it has to cut an inner edge.
  side = range_list(0, labels.size).map(each_node => each_node == node)
  prove side[node] and not side[other]
  prove not parts_no_community(side, labels)
  prove not cuts_no_inner_edge(side, edges, labels)
}

// Scoring the communities that a search returns gives the score that it reported, to the last bit.
pub proof fn reported_score_is_the_answers(
  graph: Graph<Text>,
  options: Options,
  start: [List<Text>],
) {
  claim if graph.find_communities(options, start) returns found {
    if found.communities() returns lists {
      if graph.score(lists, options) returns score { identical(score, found.score()) }
    }
  }
}

// Two nodes that share a community in any tier aren't parted by a border, and they share that
// community's parent in the tier before.
pub proof fn tiers_keep_within_borders_and_parents(
  graph: Graph<Text>,
  resolutions: [F64],
  options: Options,
  start: [List<Text>],
  borders: [List<Text>],
  a: Text,
  b: Text,
) {
  claim if graph.find_tiers(resolutions, options, start, borders) returns tiers {
    every at, tier in tiers {
      if tier.community_of(a) is some(community) and tier.community_of(b) == community {
        (every members in borders { members.has(a) == members.has(b) })
          and tier.summaries[community].parent
            == if at > 0 { tiers[at - 1].community_of(a) } else { none }
          and (at == 0 or tiers[at - 1].community_of(a) == tiers[at - 1].community_of(b))
      }
    }
  }
}

pub fn cluster_numbers(a: Int, b: Int, options: Options) -> List<List<Int>> {
  cluster(a, b, options)
}

pub fn cluster_text(a: Text, b: Text, options: Options) -> List<List<Text>> {
  cluster(a, b, options)
}

fn cluster<Node: Key + Copy + Owned>(a: Node, b: Node, options: Options) -> List<List<Node>> {
  var graph = Graph<Node>.new()
  graph.add_node(a)
  graph.add_edge(a, b)
  found = graph.find_communities(options)
  _ = (found.community_of(a), graph.score(found.communities(), options))
  for tier in graph.find_tiers([0.5, 2.0], options, borders: [[a]]) {
    _ = (tier.communities(), tier.community_of(a), tier.score())
  }

  found.communities()
}

// Stands for any caller's callback, since the prover allows a port to give any answers at all.
pub port Caller {
  should_continue(progress: Progress) -> Bool
  should_continue_tier(progress: TierProgress) -> Bool
}

// The claims of `find_communities_while` are proved for the callbacks that it's given, so this
// gives it one that may stop the search at any point.
pub fn search_and_ask(
  numbers: Graph<Int>,
  names: Graph<Text>,
  options: Options,
  number_start: [List<Int>],
  name_start: [List<Text>],
) {
  claim terminates
  claim never panics

  _ = numbers.find_communities_while(
    options,
    number_start,
    progress => Caller.should_continue(progress),
  )
  _ = names.find_communities_while(
    options,
    name_start,
    progress => Caller.should_continue(progress),
  )
}

// The same for `find_tiers_while`.
pub fn search_tiers_and_ask(
  numbers: Graph<Int>,
  names: Graph<Text>,
  resolutions: [F64],
  options: Options,
  number_lists: (List<List<Int>>, List<List<Int>>),
  name_lists: (List<List<Text>>, List<List<Text>>),
) {
  claim terminates
  claim never panics

  _ = numbers.find_tiers_while(
    resolutions,
    options,
    number_lists.0,
    number_lists.1,
    progress => Caller.should_continue_tier(progress),
  )
  _ = names.find_tiers_while(
    resolutions,
    options,
    name_lists.0,
    name_lists.1,
    progress => Caller.should_continue_tier(progress),
  )
}
