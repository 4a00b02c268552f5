// Checks that a tiered search returns promptly once it has been told to stop.

import leiden { Graph, Options }

import random

const node_count = 200_000

// The wait may be this many times as long as an ordinary search of one pass.
const max_ratio = 1.5

// A busy machine can hold up any one run.
const attempts = 5

data Broken { rule: Text }

fn random_graph() -> Graph<Int> {
  var graph = Graph<Int>.new(), rng = random.new(1)
  for node in 0..node_count { graph.add_node(node) }
  for _ in 0..10 * node_count { graph.add_edge(rng.below(node_count), rng.below(node_count)) }
  graph
}

fn main() {
  graph = random_graph()
  resolutions = List.filled_by(50, at => F64(at + 1))
  for _ in 0..attempts {
    began = Clock.monotonic()
    _ = graph.find_communities(Options { max_passes: 1 })
    between = Clock.monotonic()
    var asked_count = 0
    tiers = graph.find_tiers_while(resolutions, Options {}, [], [], _ => {
      asked_count += 1
      false
    })

    (wait, one_pass) = (Clock.monotonic() - between, between - began)
    Console.print("waited {wait.ms()} ms, and a pass took {one_pass.ms()}")
    if asked_count != 1 { fail Broken { rule: "the callback isn't asked after a no" } }
    are_untouched = tiers.all(tier => {
      tier.summaries.size == node_count and tier.scores.size == 1 and not tier.has_converged
    })

    if tiers.size != 50 or not are_untouched { fail Broken { rule: "every tier is single nodes" } }
    if wait.float_seconds() <= max_ratio * one_pass.float_seconds() { return }
  }

  fail Broken { rule: "a stopped search returns promptly" }
}
