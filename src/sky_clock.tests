const dusk = Moment.from_seconds(1_800_000_000)

expect SkyClock.new(Reading { time: dusk, read_at: 5s }).latest(1005s) == dusk + 1002s

test "a reading is followed if drift and rounding can explain it, and no further back" {
  (time, expected) = each((998s, 999s), (997s, 1002s))
  var clock = SkyClock.new(Reading { time: dusk, read_at: 0s })
  clock.correct(Reading { time: dusk + time, read_at: 1000s })
  expect clock.latest(1000s) == dusk + expected
}

test "true readings keep a fast or a slow clock right for a whole season" {
  hour = 1h + each(-1800ms, 0s, 1800ms)
  var clock = SkyClock.new(Reading { time: dusk, read_at: 0s })
  for hours in 1..24 * 200 {
    clock.correct(Reading { time: dusk + hours * 1h, read_at: hours * hour })
    expect clock.latest(hours * hour) == dusk + hours * 1h + 1s
    expect clock.latest((hours + 1) * hour) >= dusk + (hours + 1) * 1h + 1s
  }
}

test "two readings in a row from the future are believed over those that follow" {
  var clock = SkyClock.new(Reading { time: dusk, read_at: 0s })
  for time in [5h, 5h, 0s, 0s] { clock.correct(Reading { time: dusk + time, read_at: 0s }) }
  expect clock.latest(0s) == dusk + 5h + 1s
}
