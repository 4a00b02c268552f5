// Decides, for each community by itself, whether a proposed split is worth making. The whole score
// couldn't, since one community's gain would hide another's loss.

import ./connectivity { lies_inside }
import ./edge { Edge, are_among }
import ./exact { SteadySum }
import ./partition { Partition }
import ./scoring { Scoring }

// The communities that a later tier splits, and the whole graph, by which it weighs each split.
pub data Parents { communities: read Partition, edges: [Edge], scoring: read Scoring }

pub spec fn Parents.cover(self, node_count: Int) -> Bool {
  @communities.labels.size == node_count and are_among(@edges, node_count)
}

// What becomes of a community that scores the same whole as split, as far as rounding can tell.
pub type InATie =
  // For a pass, since a split that gains nothing would only give the user crumbs.
  | stay_whole
  // For folding. The passes have already earned the split, and undoing it merges parts that aren't
  // tiny, which only a real loss can justify.
  | stay_apart

// Splits each community into its `parts` if that raises the score, and not if it lowers it. Each
// part has to lie inside one community.
pub fn Parents.split_into(self, parts: Partition, in_a_tie: InATie) -> Partition {
  proved require @cover(parts.labels.size)
  claim lies_inside(parts.labels, result.labels)

  stays_whole = @weigh_splits(parts).map(split => match in_a_tie {
    :stay_whole => not split.clearly_gains()
    :stay_apart => split.clearly_loses()
  })

  rejoined(@communities, parts, stays_whole)
}

// Splitting a community loses the weight that it cuts, and saves a price for each pair of nodes
// that it parts. For modularity, a pair counts as the weight that chance would put between them.
data Split { cut: F64, price: F64, pairs: F64 }

// Both margins are shares of the cut. In an exact tie, rounding leaves the cut and the saving
// within about 10^-15 of each other, so each has to be wider than that.
//
// A real gain inside this one is a split that the user never gets, so it's as narrow as is safe.
const gain_margin = 1e-14

// A real loss inside this one only lets a split stand, so it needn't be as narrow. It was chosen
// when splits were weighed by running sums, which drift further. README.md quotes it.
const loss_margin = 1e-12

// If they're too small to keep 15 digits, neither `cut` nor `pairs` is off by as much as this.
const speck = 1e-300

fn Split.clearly_gains(self) -> Bool {
  @price * (@pairs - speck) > @cut * (1.0 + gain_margin) + speck
}

fn Split.clearly_loses(self) -> Bool { @price * @pairs < @cut * (1.0 - loss_margin) }

// Weighs the split of each community into its `parts`, each of which has to lie inside one. This
// leaves out whatever is inside a part, so a heavy edge there can't swamp the comparison.
//
// The search's own masses and penalty won't do here, since they drift as a graph gets more edges.
// And this unit is 2^128 times finer, so any weight that the search can see keeps all its digits.
fn Parents.weigh_splits(self, parts: Partition) -> List<Split> {
  proved require @cover(parts.labels.size)
  claim result.size == @communities.count

  Parents { communities, edges, scoring } = self
  shift = 128 - scoring.exponent
  var cuts = List.filled(communities.count, SteadySum.zero())
  var masses = List.filled(parts.count, SteadySum.zero()), total = SteadySum.zero()
  for edge in edges {
    weight = edge.weight.ldexp(shift)
    (a, b, community) = (parts.labels[edge.a], parts.labels[edge.b], communities.labels[edge.a])
    if a != b and community == communities.labels[edge.b] { cuts[community].add(weight) }
    if scoring.objective is :modularity {
      masses[a].add(weight)
      masses[b].add(weight)
      total.add(weight)
    }
  }

  if scoring.objective is :constant_potts {
    for part in parts.labels { masses[part].add(1.0) }
  }

  // Each part is paired with those before it in its community.
  var pairs = List.filled(communities.count, SteadySum.zero()), masses_before = copy pairs
  for part, community in parts.parents_in(communities) {
    pairs[community].add(masses[part].value * masses_before[community].value)
    masses_before[community].add(masses[part].value)
  }

  (price, divisor) = match scoring.objective {
    :modularity => (scoring.resolution, if edges.is_empty() { 1.0 } else { 2.0 * total.value })
    :constant_potts => (scoring.resolution.ldexp(shift), 1.0)
  }

  List.filled_by(communities.count, community => {
    Split { cut: cuts[community].value, price, pairs: pairs[community].value / divisor }
  })
}

fn rejoined(communities: Partition, parts: Partition, stays_whole: [Bool]) -> Partition {
  proved require communities.labels.size == parts.labels.size
  proved require stays_whole.size == communities.count
  claim lies_inside(parts.labels, result.labels)

  // A community that stays whole takes the label of any one of its parts.
  parents = parts.parents_in(communities)
  var whole_labels = List.filled(communities.count, u32(0))
  for part, parent in parents {
    invariant every label in whole_labels { label == 0 or label < parts.count }

    whole_labels[parent] = u32(part)
  }

  labels = List.filled_by(parts.count, part => {
    if stays_whole[parents[part]] { whole_labels[parents[part]] } else { u32(part) }
  })

  parts.merged_by(Partition.of(labels))
}
