import random

test "an expansion's parts add up to just what was added" (seed: Int) {
  var rng = random.new(seed), expansion = Expansion.zero(), difference = ExactSum.new()
  spread = each(0, 60, 1000)
  for _ in 0..200 {
    value = rng.float().ldexp(-rng.between(0, spread))
    expansion.add(value)
    difference.add(-value)
  }

  difference.add_all(expansion.parts)
  expect difference.value() == 0.0
}

test "a steady sum is right to its last bit" (seed: Int) {
  var rng = random.new(seed), steady = SteadySum.zero(), exact = ExactSum.new()
  spread = each(0, 60, 1000)
  terms = List.filled_by(rng.between(1, 5), _ => rng.float().ldexp(-rng.between(0, spread)))
  for at in 0..2000 {
    steady.add(terms[at % terms.size])
    exact.add(terms[at % terms.size])
  }

  expect (steady.value - exact.value()).abs() <= F64.epsilon() * exact.value()
}
