import random

test "an expansion's parts add up to just what was added" (seed: Int) {
  var rng = random.new(seed), expansion = Expansion.zero(), difference = ExactSum.new()
  spread = each(0, 60, 1000)
  for _ in 0..200 {
    value = rng.float().ldexp(-rng.between(0, spread))
    expansion.add(value)
    difference.add(-value)
  }

  difference.add_all(expansion.parts)
  expect difference.value() == 0.0
}
