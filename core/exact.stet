// Sums of floats that lose nothing, or next to nothing, however much their sizes differ.

import math { ExactSum }

// The sum is that of its parts, of which there are seldom more than two (Shewchuk, "Adaptive
// Precision Floating-Point Arithmetic", 1997). Unlike a math.ExactSum, it's small enough to keep
// one for each community, and two can be multiplied part by part.
pub type Expansion { pub readonly parts: List<F64> }

pub fn Expansion.zero() -> Expansion { Expansion { parts: [] } }

// Adds the value to each part in turn, and keeps what each of those additions rounds off. The sum
// has to stay finite.
pub fn Expansion.add(edit self, value: F64) {
  claim @parts.size <= old @parts.size + 1

  var carried = value, kept_count = 0
  for at in 0..@parts.size {
    (sum, lost) = exact_addition(carried, @parts[at])
    carried = sum
    if lost != 0.0 {
      @parts[kept_count] = lost
      kept_count += 1
    }
  }

  @parts.truncate(kept_count)
  @parts.push(carried)
}

// Adds `factor * first * second` to a sum, without rounding it.
pub fn add_product(edit sum: ExactSum, factor: F64, first: Expansion, second: Expansion) {
  for part in first.parts {
    product = factor * part
    lost = factor.mul_add(part, -product)
    for other in second.parts {
      sum.add_product(product, other)
      sum.add_product(lost, other)
    }
  }
}

// A sum of positive terms that doesn't drift: its value is right to the last bit or so, however
// many there are. It's much quicker than an Expansion.
pub type SteadySum { pub readonly value: F64, lost: F64 }

pub fn SteadySum.zero() -> SteadySum { SteadySum { value: 0.0, lost: 0.0 } }

pub fn SteadySum.add(edit self, term: F64) {
  (sum, lost) = exact_addition(@value, term)
  (@value, @lost) = exact_addition(sum, lost + @lost)
}

// The rounded sum, and what the rounding lost.
fn exact_addition(a: F64, b: F64) -> (F64, F64) {
  sum = a + b
  share_of_b = sum - a
  (sum, (a - (sum - share_of_b)) + (b - share_of_b))
}
