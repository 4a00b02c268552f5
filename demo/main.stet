// A program that uses the package. It suggests module boundaries for a small web shop, from how
// often its files call each other.

import leiden { Graph, Options }

const calls: List<(Text, Text, F64)> = [
  ("cart", "checkout", 9.0),
  ("cart", "prices", 6.0),
  ("checkout", "prices", 4.0),
  ("checkout", "payment", 3.0),
  ("payment", "refunds", 7.0),
  ("payment", "ledger", 8.0),
  ("refunds", "ledger", 5.0),
  ("login", "sessions", 9.0),
  ("login", "passwords", 6.0),
  ("sessions", "passwords", 2.0),
  ("sessions", "cart", 1.0),
  ("ledger", "mail", 1.0),
  ("passwords", "mail", 2.0),
  ("mail", "templates", 8.0),
]

// How the files are grouped today.
const folders: List<List<Text>> = [
  ["cart", "checkout", "prices", "payment", "templates"],
  ["refunds", "ledger", "mail"],
  ["login", "sessions", "passwords"],
]

fn listed(communities: [List<Text>]) -> Text {
  communities.map(files => files.join(" ")).join(" | ")
}

fn main() {
  var graph = Graph<Text>.new()
  for (caller, callee, count) in calls { graph.add_edge(caller, callee, count) }
  Console.print("Today's folders have a modularity of {graph.score(folders).to_fixed(3)}.")

  found = graph.find_communities(Options { seed: 1 }, start: folders)
  Console.print("These would have {found.score().to_fixed(3)}:")
  for files in found.communities() { Console.print("  {files.join(", ")}") }

  Console.print("At a lower resolution, the levels from finest to coarsest are:")
  coarse = graph.find_communities(Options { resolution: 0.2, seed: 1 })
  for level in 0..coarse.level_count() { Console.print("  {listed(coarse.communities_at(level))}") }

  Console.print("Tiers nest too, and each has a resolution of its own:")
  for tier in graph.find_tiers([0.2, 1.0, 5.0], Options { seed: 1 }) {
    Console.print("  {tier.resolution}: {listed(tier.communities())}")
  }
}
