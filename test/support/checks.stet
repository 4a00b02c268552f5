// What the scripts in test/ share in checking a rule.

import graph { UnionFind }

pub data Broken { rule: Text }

// How many times a timing may be tried, since a busy machine can hold up any one run.
pub const attempts = 5

// The edges inside the communities have to join the nodes into just one piece for each.
pub fn check_connected(labels: [Int], community_count: Int, ends: [(Int, Int)]) {
  var pieces = UnionFind.new(), piece_count = labels.size
  for (a, b) in ends {
    if labels[a] == labels[b] and pieces.union(a, b) { piece_count -= 1 }
  }

  if piece_count != community_count { fail Broken { rule: "communities are connected" } }
}

// The number of nodes that the script was asked to try.
pub fn node_count_asked_for() -> Int {
  match Env.args() {
    [] => 100_000
    [count] => count.to_int() else panic("the argument is a number of nodes")
    else => panic("there's at most one argument")
  }
}
