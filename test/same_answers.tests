test "a seed gives the answer that was recorded for it" {
  expect check(recorded[each(0..recorded.size)]) succeeds
}

test "a seed gives the tiers that were recorded for it" { expect check_tiers() succeeds }
