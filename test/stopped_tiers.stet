// Checks that a tiered search returns promptly once it has been told to stop, wherever that was.

import leiden { Graph, Options }
import ./support/checks { Broken, attempts }

import random

const node_count = 200_000
const tier_count = 50

// The wait may be this many times as long as an ordinary search of one pass.
const max_ratio = 1.5

type Stop = at_once | after_a_pass | in_a_later_tier | by_the_limit

fn random_graph(is_weighted: Bool) -> Graph<Int> {
  var graph = Graph<Int>.new(), rng = random.new(1)
  for node in 0..node_count { graph.add_node(node) }
  for _ in 0..10 * node_count {
    weight = if is_weighted { 0.5 + 4.0 * rng.float() } else { 1.0 }
    graph.add_edge(rng.below(node_count), rng.below(node_count), weight)
  }

  graph
}

// How much longer the call takes than the tiers that ran a pass would by themselves. The callback
// can't time its own no, since the search is only proved to end for one that can't wait for a
// clock.
fn wait_after(stop: Stop, graph: Graph<Int>, options: Options) -> Duration {
  (max_passes, yes_count) = match stop {
    :at_once => (2, 0)
    :after_a_pass => (2, 1)
    :in_a_later_tier => (1, 2)
    :by_the_limit => (0, 0)
  }

  resolutions = List.filled_by(tier_count, at => F64(at + 1))
  began = Clock.monotonic()
  if yes_count > 0 {
    _ = graph.find_tiers(resolutions[..yes_count], Options { ..options, max_passes: 1 })
  }

  between = Clock.monotonic()
  var asked_count = 0
  tiers = graph.find_tiers_while(resolutions, Options { ..options, max_passes }, [], [], _ => {
    asked_count += 1
    asked_count <= yes_count
  })

  wait = (Clock.monotonic() - between) - (between - began)
  if asked_count != yes_count + Int(stop != :by_the_limit) {
    fail Broken { rule: "the callback is asked until its first no" }
  }

  if tiers.size != tier_count or tiers.sum(tier => tier.scores.size - 1) != yes_count {
    fail Broken { rule: "there's a tier for each resolution, and a pass for each yes" }
  }

  count = if yes_count == 0 { node_count } else { tiers[yes_count - 1].summaries.size }
  if tiers[yes_count..].any(tier => tier.summaries.size != count or tier.has_converged) {
    fail Broken { rule: "a tier with no pass changes nothing, and hasn't converged" }
  }

  wait
}

fn time_of_one_pass(graph: Graph<Int>, options: Options) -> Duration {
  began = Clock.monotonic()
  _ = graph.find_communities(Options { ..options, max_passes: 1 })
  Clock.monotonic() - began
}

fn check_stops(graph: Graph<Int>, options: Options) {
  var late: List<Stop> = [:at_once, :after_a_pass, :in_a_later_tier, :by_the_limit]
  for _ in 0..attempts {
    one_pass = time_of_one_pass(graph, options)
    late = late.filter(stop => {
      wait = wait_after(stop, graph, options)
      Console.print("{options.objective}, {stop}: {wait.ms()} ms, and a pass took {one_pass.ms()}")
      wait.float_seconds() > max_ratio * one_pass.float_seconds()
    })

    if late.is_empty() { return }
  }

  fail Broken { rule: "a stopped search returns promptly" }
}

fn main() {
  for is_weighted in [false, true] {
    graph = random_graph(is_weighted)
    check_stops(graph, Options { objective: :constant_potts })
    check_stops(graph, Options { objective: :modularity })
  }
}
