const fell_short = Ending { is_still_due: true, has_downloaded: true }

test "data that needs no refresh shortens both the rest that's running and the next" {
  var schedule = Schedule.new()
  for _ in 0..3 { schedule.finish(fell_short, 1h) }

  (life, dawn, rest) = each(
    (19m, 12h, 5m),
    (18m, 12h, 20m),
    (10m, 70m, 5m),
    (10m, 71m, 20m),
    (10m, 1h, 20m),
    (19m, 1h, 5m),
  )

  schedule.note_data(life, dawn, 1h)
  expect schedule.rests_until == 1h + rest
  schedule.finish(fell_short, 2h)
  expect schedule.rests_until == 2h + rest
}
