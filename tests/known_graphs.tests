// Graphs whose best communities are known, seen as a user of the package sees them.

import leiden { Graph, Options, Place, Progress }
import ./helpers { graph_of }

// Zachary's karate club (1977).
const friendships = """
  0-1 0-2 0-3 0-4 0-5 0-6 0-7 0-8 0-10 0-11 0-12 0-13 0-17 0-19 0-21 0-31 1-2 1-3 1-7 1-13 1-17
  1-19 1-21 1-30 2-3 2-7 2-8 2-9 2-13 2-27 2-28 2-32 3-7 3-12 3-13 4-6 4-10 5-6 5-10 5-16 6-16
  8-30 8-32 8-33 9-33 13-33 14-32 14-33 15-32 15-33 18-32 18-33 19-33 20-32 20-33 22-32 22-33
  23-25 23-27 23-29 23-32 23-33 24-25 24-27 24-31 25-31 26-29 26-33 27-33 28-31 28-33 29-32 29-33
  30-32 30-33 31-32 31-33 32-33
  """

fn karate_club(weight: F64 = 1.0) -> Graph<Int> {
  var graph = Graph<Int>.new()
  for pair in friendships.words() {
    [a, b] = pair.split('-').filter_map(name => name.to_int()) else panic("{pair} isn't a pair")
    graph.add_edge(a, b, weight)
  }

  graph
}

// Brandes and others (2008) showed that this partition has the highest modularity.
const best_factions: List<List<Int>> = [
  [0, 1, 2, 3, 7, 11, 12, 13, 17, 19, 21],
  [4, 5, 6, 10, 16],
  [8, 9, 14, 15, 18, 20, 22, 26, 29, 30, 32, 33],
  [23, 24, 25, 27, 28, 31],
]

fn in_order(communities: [List<Int>]) -> List<List<Int>> {
  communities.map(nodes => nodes.sorted()).sorted()
}

// Cliques of five nodes, each joined to the next by one edge. A node is (clique, position).
fn ring_of_cliques(count: Size) -> Graph<(Int, Int)> {
  var graph = Graph<(Int, Int)>.new()
  for clique in 0..count {
    for a in 0..5 {
      for b in 0..a { graph.add_edge((clique, a), (clique, b)) }
    }
  }

  for clique in 0..count { graph.add_edge((clique, 0), ((clique + 1) % count, 1)) }
  graph
}

test "the karate club's best factions are found, whatever the unit of weight" {
  found = karate_club(each(1.0, 5e-324, 1e-100, 1e100, F64.max_value())).find_communities()
  expect in_order(found.communities()) == best_factions
  expect found.score().is_near(0.4197896, 1e-7)
}

test "the resolution runs from one community to one for each node" {
  graph = karate_club()
  objective = each(leiden.Objective.all)
  expect graph.find_communities(Options { objective, resolution: 0.0 }).communities().size == 1
  resolution = each(1000.0, F64.max_value())
  expect graph.find_communities(Options { objective, resolution }).communities().size == 34
}

test "a resolution of any size is used as it was given" {
  resolution = each(1e-300, 1e-7, 1e7, 1e300)
  var graph = Graph<Int>.new()
  graph.add_edge(0, 1, 3.0 * resolution)
  expect graph.score([], Options { resolution }) == -resolution / 2.0

  found = graph.find_communities(Options { objective: :constant_potts, resolution })
  expect found.score() == 3.0 * resolution - resolution
}

test "modularity merges the cliques of a long ring, and the constant Potts model doesn't" {
  graph = ring_of_cliques(40)
  expect graph.find_communities().communities().size < 40

  found = graph.find_communities(Options { objective: :constant_potts, resolution: 0.25 })
  expect found.communities().size == 40 and found.score() == 40.0 * (10.0 - 0.25 * 10.0)
  expect found.communities().all(nodes => nodes.all(node => node.0 == nodes[0].0))
}

test "a ring's cliques are one of the levels below modularity's answer" {
  found = ring_of_cliques(40).find_communities()
  sizes = List.filled_by(found.level_count(), level => found.communities_at(level).size)
  expect sizes.has(40) and sizes.reversed().is_sorted()
}

test "a graph with no nodes has no communities" {
  found = Graph<Text>.new().find_communities(Options { objective: each(leiden.Objective.all) })
  expect found.communities().is_empty() and found.level_count() == 1 and found.score() == 0.0
  expect found.community_of("ann") is none
}

test "nodes with no edges between them stay apart, even at resolution 0" {
  var graph = Graph<Text>.new()
  graph.add_node("ann")
  graph.add_edge("bo", "bo")
  graph.add_edge("cy", "di")
  found = graph.find_communities(Options { objective: each(leiden.Objective.all), resolution: 0.0 })
  expect found.communities() == [["ann"], ["bo"], ["cy", "di"]] and found.community_of("di") == 2
}

test "a resolution that's negative or not finite is refused" {
  resolution = each(-0.1, F64.nan(), F64.infinity())
  expect karate_club().find_communities(Options { resolution }) fails :bad_resolution(_)
}

test "a search that starts from the best factions keeps them" {
  graph = karate_club()
  found = graph.find_communities(Options { seed: each(0..10) }, best_factions)
  expect in_order(found.communities()) == best_factions
  expect found.scores == [graph.score(best_factions), graph.score(best_factions)]
}

test "two cliques with twinned nodes can be scored, and a search that starts from them keeps them" {
  var graph = Graph<Int>.new()
  for a in 0..20 {
    for b in a + 1..20 {
      graph.add_edge(a, b)
      graph.add_edge(20 + a, 20 + b)
    }

    graph.add_edge(a, 20 + a, 1.1)
  }

  cliques = [0, 20].map(first => List.filled_by(20, at => first + at))
  found = graph.find_communities(Options { seed: each(0..100) }, cliques)
  expect in_order(found.communities()) == cliques and found.score() == graph.score(cliques)
  expect found.score().is_near(380.0 / 402.0 - 0.5, 1e-15)
}

test "a node that a partition leaves out is alone, and an empty community is ignored" {
  options = Options { objective: :constant_potts, resolution: 0.25 }
  expect karate_club().score([[2, 1, 0], [], [32, 33]], options) == 4.0 - 0.25 * 4.0
}

test "a partition with an unknown or a repeated node is refused" {
  graph = karate_club()
  expect graph.find_communities(start: [[0, 1], [34]]) fails :unknown_node(Place {
    community: 1,
    position: 0,
  })

  expect graph.find_communities(start: [[0, 1], [1]]) fails :repeated_node(Place {
    community: 1,
    position: 0,
  })

  expect graph.score([[5, 6, 5]]) fails :repeated_node(Place { community: 0, position: 2 })
}

test "with no passes, the answer is the start, split into connected pieces" {
  found = karate_club().find_communities(Options { max_passes: 0 }, [[4, 10, 32, 33]])
  expect found.communities().filter(nodes => nodes.size > 1) == [[4, 10], [32, 33]]
  expect found.scores.size == 1 and found.level_count() == 1 and not found.has_converged
}

test "a caller sees the score before each pass, and can stop there" {
  graph = karate_club()
  var seen = List<Progress>()
  found = graph.find_communities_while(Options {}, [], progress => {
    seen.push(progress)
    progress.pass_count < 1
  })

  expect seen == [
    Progress { pass_count: 0, score: graph.score([]) },
    Progress { pass_count: 1, score: found.score() },
  ]
  expect not found.has_converged
  expect found.communities() == graph.find_communities(Options { max_passes: 1 }).communities()
}

test "the search ends at the first pass that gains no more than the tolerance" {
  tolerance = each(0.0, 0.01, 2.0)
  found = karate_club().find_communities(Options { tolerance })
  for pass in 1..found.scores.size {
    is_small = found.scores[pass] - found.scores[pass - 1] <= tolerance * found.scores[pass]
    expect is_small == (pass == found.scores.size - 1)
  }

  expect found.has_converged
}

test "a tolerance that's negative or not finite is refused" {
  tolerance = each(-0.1, F64.nan(), F64.infinity())
  expect karate_club().find_communities(Options { tolerance }) fails :bad_tolerance(_)
}

test "of several faults, a search reports the tolerance, then the resolution, then the start" {
  graph = graph_of([("a", "b", 1.0)])
  var options = Options { resolution: -1.0, tolerance: -1.0, seed: each(0..100) }
  expect graph.find_communities(options, [["z"]]) fails :bad_tolerance(_)
  options.tolerance = 0.0
  expect graph.find_communities(options, [["z"]]) fails :bad_resolution(_)
  options.resolution = 1.0
  expect graph.find_communities(options, [["z"]]) fails :unknown_node(Place {
    community: 0,
    position: 0,
  })
}

test "scoring reports the resolution before the communities, and ignores the tolerance" {
  graph = graph_of([("a", "b", 1.0)])
  options = Options { tolerance: -1.0, seed: each(0..100) }
  expect graph.score([["z"]], Options { ..options, resolution: -1.0 }) fails :bad_resolution(_)
  expect graph.score([], options) == -0.5
}

test "one very heavy edge doesn't stop the constant Potts model from finding the other groups" {
  var graph = Graph<Text>.new()
  graph.add_edge("ann", "ann", 1e16)
  for (a, b) in [("bo", "cy"), ("cy", "di"), ("di", "bo")] { graph.add_edge(a, b) }
  found = graph.find_communities(Options { objective: :constant_potts, resolution: 0.5 })
  expect found.communities() == [["ann"], ["bo", "cy", "di"]]
}

test "very heavy edges don't stop modularity from finding the other groups" {
  var graph = Graph<Text>.new()
  graph.add_edge("ann", "bo", 1e12)
  graph.add_edge("bo", "bo", 1e20)
  for (a, b) in [("cy", "di"), ("di", "ed"), ("ed", "cy")] { graph.add_edge(a, b) }
  expect graph.find_communities().communities() == [["ann", "bo"], ["cy", "di", "ed"]]
}

// A similarity matrix from a narrow kernel looks like this, with ones down its diagonal.
test "groups are found whose links are far lighter than their nodes' self-loops" {
  var graph = Graph<Int>.new()
  for node in 0..3000 { graph.add_edge(node, node) }
  for node in 0..3000 {
    graph.add_edge(node, node - node % 3 + (node + 1) % 3, 1e-13)
  }

  found = graph.find_communities(Options { objective: :constant_potts, resolution: 5e-14 })
  expect found.communities().size == 1000
}

test "a start with a very heavy node in it is still improved" {
  var graph = Graph<Text>.new()
  graph.add_edge("ann", "ann", 1e21)
  graph.add_edge("bo", "ann", 1e6)
  for (a, b) in [("cy", "di"), ("di", "ed"), ("ed", "cy")] { graph.add_edge(a, b, 1e-12) }
  found = graph.find_communities(start: [["ann", "bo"]])
  expect found.communities() == [["ann", "bo"], ["cy", "di", "ed"]]
}
