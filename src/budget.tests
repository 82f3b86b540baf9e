const plan = Plan { nests: 10, dawn: 1000s, idle_microamps: 1000, receiver_microamps: 9000 }

test "the reserve covers each nest's longest search, and idling until dawn" {
  expect plan.reserve(0, 0s) == 7_600_000 + 1_000_000
  expect plan.reserve(0, 999.5s) == 7_600_000 + 1000
  expect plan.reserve(0, 2000s) == 7_600_000
}

test "each nest in the log comes off the reserve, until none are left" {
  expect [1, 9, 10, 11, 100].map(logged => plan.reserve(logged, 1000s))
    == [6_840_000, 760_000, 0, 0, 0]
}

test "all that's above the reserve can be spared, and no more" {
  expect plan.can_spare(60s, 9_200_000, 0, 0s)
  expect not plan.can_spare(60s, 9_199_999, 0, 0s)
}

test "the largest plan doesn't overflow into a small reserve" {
  most = u32.max_value()
  huge = Plan {
    nests: most,
    dawn: 24h * 10_000_000,
    idle_microamps: most,
    receiver_microamps: most,
  }

  expect not huge.can_spare(1s, each(Int.min_value(), Int.max_value()), 0, 0s)
}
