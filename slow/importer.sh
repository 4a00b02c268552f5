#!/bin/sh
# Releases a program that adds this package, with node types and a callback of its own. That
# release has to prove the package's guards again, so this finds a proof that only works here.
# Run it from the project's top.
set -eu

package=$PWD
scratch=$(mktemp -d)
trap 'rm -rf "$scratch"' EXIT

cd "$scratch"
stet new user tool empty >/dev/null
cd user
rm -f src/main.tests
stet add "$package" graphs/leiden >added.txt 2>&1 || { cat added.txt; exit 1; }
if grep -i 'panic' added.txt; then
  echo "someone who adds the package is told that it could panic"
  exit 1
fi

cat >src/main.stet <<'END'
import graphs/leiden { Graph, Options }

// Makes every public call, so that each is built for this type.
fn cluster<Node: Key + Copy + Owned>(a: Node, b: Node, lone: Node) {
  var graph = Graph<Node>.new()
  graph.add_edge(a, b)
  graph.add_node(lone)
  found = graph.find_communities_while(Options {}, [[a, lone]], progress => {
    if progress.pass_count > 1 { panic("the search was told to stop") }
    Console.print("pass {progress.pass_count}")
    progress.pass_count < 1
  })

  is_right =
    found.communities() == [[a, b], [lone]]
      and found.communities_at(found.level_count() - 1) == graph.find_communities().communities()
      and found.community_of(lone) == found.community_at(0, lone)
      and found.score() == graph.score([[a, b]])
      and graph.node_count() + graph.edge_count() == 4
  if not is_right { panic("the answer is wrong") }

  tiers = graph.find_tiers_while([0.5, 9.0], Options {}, [[a]], [[a, b]], progress => {
    if progress.tier > 1 { panic("there are just two tiers") }
    Console.print("tier {progress.tier}")
    true
  })

  [types, subtypes] = tiers else panic("there's a tier for each resolution")
  are_tiers_right =
    types.communities() == [[a, b], [lone]]
      and subtypes.community_of(lone) == 2
      and subtypes.summaries.map(summary => summary.parent) == [0, 0, 1]
      and graph.find_tiers([0.5, 9.0]).map(tier => tier.score()) == [types.score(), subtypes.score()]
  if not are_tiers_right { panic("the tiers are wrong") }

  deadline = Clock.monotonic()
  late = graph.find_tiers_while([0.5, 9.0], Options {}, [], [], _ => Clock.monotonic() < deadline)
  if late.map(tier => tier.summaries.size) != [3, 3] { panic("the stopped tiers are wrong") }

  folded = graph.find_tiers([9.0], least_size: 2)[0]
  if folded.communities() != [[a, b], [lone]] { panic("the folded tier is wrong") }
}

data Cell { sample: Text, id: Int }
type Scope = root | inside(Scope)

fn main() {
  cluster(Cell { sample: "a", id: 1 }, Cell { sample: "a", id: 2 }, Cell { sample: "b", id: 1 })
  cluster<(Text, Int)>(("cell", 1), ("cell", 2), ("cell", 3))
  cluster<List<u8>>([], [1], [1, 2])
  cluster<Scope>(:root, :inside(:root), :inside(:inside(:root)))
  cluster<Text>("a", "b", "c")
  cluster<Int>(1, 2, 3)
}
END
stet release
out/main
