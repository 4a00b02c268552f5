// Decides, for each community by itself, whether a proposed split is worth making. The whole score
// couldn't, since one community's gain would hide another's loss.

import ./connectivity { lies_inside }
import ./edge { Edge, are_among }
import ./partition { Partition }
import ./scoring { Scoring, Split }

// The communities that a later tier splits, and the whole graph, by which it weighs each split.
pub data Parents { communities: read Partition, edges: [Edge], scoring: read Scoring }

pub spec fn Parents.cover(self, node_count: Int) -> Bool {
  @communities.labels.size == node_count and are_among(@edges, node_count)
}

// Splits each community into its `parts`, but only if that raises the score by more than rounding.
// Each part has to lie inside one community.
pub fn Parents.split_where_better(self, parts: Partition) -> Partition {
  proved require @cover(parts.labels.size)
  claim lies_inside(parts.labels, result.labels)

  splits = @scoring.weigh_splits(@edges, @communities, parts)
  rejoined(@communities, parts, splits.map(split => not clearly_gains(split)))
}

// The same, but a community only stays whole if the split would lose more than rounding.
pub fn Parents.split_unless_worse(self, parts: Partition) -> Partition {
  proved require @cover(parts.labels.size)
  claim lies_inside(parts.labels, result.labels)

  splits = @scoring.weigh_splits(@edges, @communities, parts)
  rejoined(@communities, parts, splits.map(split => clearly_loses(split)))
}

// In an exact tie, rounding leaves the two sides within about 10^-15 of each other. If they're too
// small to keep that many digits, neither `cut` nor `pairs` is off by as much as `speck`.
fn clearly_gains(split: Split) -> Bool {
  speck = 1e-300
  split.price * (split.pairs - speck) > split.cut * (1.0 + 1e-14) + speck
}

fn clearly_loses(split: Split) -> Bool { split.price * split.pairs < split.cut * (1.0 - 1e-12) }

fn rejoined(communities: Partition, parts: Partition, stays_whole: [Bool]) -> Partition {
  proved require communities.labels.size == parts.labels.size
  proved require stays_whole.size == communities.count
  claim lies_inside(parts.labels, result.labels)

  // A community that stays whole takes the label of any one of its parts.
  parents = parts.parents_in(communities)
  var whole_labels = List.filled(communities.count, u32(0))
  for part, parent in parents {
    invariant every label in whole_labels { label == 0 or label < parts.count }

    whole_labels[parent] = u32(part)
  }

  labels = List.filled_by(parts.count, part => {
    if stays_whole[parents[part]] { whole_labels[parents[part]] } else { u32(part) }
  })

  parts.merged_by(Partition.of(labels))
}
