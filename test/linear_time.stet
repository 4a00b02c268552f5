// Checks that a pass takes linear time, at three sizes and with several options. Each search is
// compared with a plain linear job on the same edges, so the machine's speed and caches cancel out.

import leiden { Graph, Options }
import ./support/checks { attempts }
import ./support/shapes { Shape, as_lists, edges_of, rough_labels, with_varied_weights }

const node_counts = [3_000, 20_000, 130_000]

data Setting { name: Text, options: Options, is_weighted: Bool, has_start: Bool }

const settings: List<Setting> = [
  Setting {
    name: "plain",
    options: Options { tolerance: 0.0, max_passes: 3 },
    is_weighted: false,
    has_start: false,
  },
  Setting {
    name: "coarse",
    options: Options { resolution: 0.01, max_passes: 1 },
    is_weighted: true,
    has_start: true,
  },
  Setting {
    name: "fine",
    options: Options { objective: :constant_potts, resolution: 0.3, max_passes: 1 },
    is_weighted: true,
    has_start: true,
  },
]

// The ratios that were measured ran from 6 to 26, and hardly changed with the size.
const max_ratio = 75.0

data TooSlow { shape: Text, setting: Text, node_count: Int, ratio: F64 }

// The time that a search takes for each pass, as a multiple of the time that it took to build the
// graph.
fn time_ratio(edges: [(Int, Int, F64)], start: [List<Int>], options: Options) -> F64 {
  began = Clock.monotonic()
  var graph = Graph<Int>.new()
  for (a, b, weight) in edges { graph.add_edge(a, b, weight) }
  built = Clock.monotonic()
  pass_count = graph.find_communities(options, start).scores.size - 1
  (Clock.monotonic() - built).float_seconds() / F64(pass_count) / (built - began).float_seconds()
}

fn check(shape: Shape, node_count: Int, setting: Setting) {
  ends = edges_of(shape, node_count)
  edges = if setting.is_weighted {
    with_varied_weights(ends)
  } else {
    ends.map(((a, b)) => (a, b, 1.0))
  }

  start = if setting.has_start { as_lists(rough_labels(node_count)) } else { [] }

  var ratio = F64.infinity()
  for _ in 0..attempts {
    ratio = min(ratio, time_ratio(edges, start, setting.options))
    if ratio <= max_ratio { return }
  }

  fail TooSlow { shape: shape.name, setting: setting.name, node_count, ratio }
}

fn main() {
  for node_count in node_counts {
    for shape in Shape.all {
      for setting in settings { check(shape, node_count, setting) }
    }
  }
}
