import nestfix { AlreadyMarking }
import ./rig { Rig, is_at }

test "the first nest takes a full search, and the next a warm start" {
  var rig = Rig.new()
  for expected in [39s, 5s] {
    (outcome, took) = rig.mark()
    expect outcome is :marked(_, fix) and is_at(fix, rig.handheld.place) and fix.quality == :good
    expect took == expected and not rig.handheld.is_powered()
  }

  expect rig.handheld.powered_time == 44s
}

test "under palms, saved orbit data gives a fair fix" {
  var rig = Rig.after_first_nest()
  rig.handheld.cover = :palms
  (outcome, took) = rig.mark()
  expect outcome is :marked(_, fix) and fix.quality == :fair and fix.positions == 10
  expect took == 12s
}

test "with no orbit data, a search under trees is abandoned after one sweep" {
  var rig = Rig.new()
  rig.handheld.cover = each(:palms, :forest)
  expect rig.mark() == (:no_sky, 15s)
  expect not rig.handheld.is_powered()
}

test "under palms, last night's data only holds a search until the time is known" {
  var rig = Rig.after_first_nest()
  rig.lose_power(24h)
  rig.handheld.cover = :palms
  expect rig.mark() == (:no_sky, 12s + 5s)
  expect rig.mark() == (:no_sky, 15s)
}

test "in the forest, a warm start widens to a full search and is then abandoned" {
  var rig = Rig.after_first_nest()
  rig.handheld.cover = :forest
  expect rig.mark() == (:no_sky, 21s)
  expect not rig.handheld.is_powered()
}

test "four satellites are enough for a full search and then a warm start, and three aren't" {
  var rig = Rig.new()
  rig.handheld.cover = :only(0xe000_0000)
  expect rig.mark() == (:no_sky, 15s)

  rig.handheld.cover = :only(0xf000_0000)
  (outcome, took) = rig.mark()
  expect outcome is :marked(_, _) and took == 46s
  expect rig.mark().1 == 12s
}

test "a fix that's cut short is returned as poor" {
  var rig = Rig.after_first_nest()
  rig.begin_press()
  rig.wait(3s)
  rig.handheld.cover = :forest
  expect rig.answer() is :marked(_, fix) and fix.positions == 1 and fix.quality == :poor
}

test "signals that keep fading are given up on at the deadline" {
  var rig = Rig.new()
  rig.begin_press()
  rig.wait_while_fading(66s, open: 20s, faded: 2s)
  expect rig.answer() == :timed_out
  expect rig.handheld.powered_time == 75s and not rig.handheld.is_powered()
}

test "a receiver that ignores its commands is turned off" {
  var rig = Rig.new()
  rig.handheld.command_loss_rate = 1.0
  expect rig.mark() == (:no_answer, 5s)
  expect not rig.handheld.is_powered()
}

test "lost commands and orbit data are sent again" {
  var rig = Rig.after_first_nest()
  pressed_at = rig.handheld.uptime()
  rig.handheld.command_loss_rate = 1.0
  rig.begin_press()
  _ = rig.poll()
  rig.handheld.command_loss_rate = 0.0
  expect rig.answer() is :marked(_, _)
  expect rig.handheld.uptime() - pressed_at == 6s
}

test "a second press is refused until the first is answered" {
  var rig = Rig.new()
  rig.begin_press()
  expect rig.begin_press() fails AlreadyMarking {}
}

test "after a power loss, saved data is restored as soon as the time is known" {
  var rig = Rig.after_first_nest()
  rig.lose_power(10m)
  (outcome, took) = rig.mark()
  expect outcome is :marked(_, _) and took == 11s
}

test "under palms after a power loss, three lost reports don't cost the nest" {
  var rig = Rig.after_first_nest()
  rig.lose_power(1m)
  rig.handheld.cover = :palms
  rig.begin_press()
  rig.wait(11s)

  // The first of these would have given the time, and let the saved data be loaded.
  rig.handheld.byte_error_rate = 1.0
  rig.wait(3s)
  rig.handheld.byte_error_rate = 0.0
  expect rig.answer() is :marked(_, fix) and fix.quality == :fair
}

test "data that expired or decayed while the power was off is downloaded again" {
  var rig = Rig.after_first_nest()
  is_decayed = each(false, true)
  if is_decayed {
    for edit page in rig.handheld.pages { page[20] ^= 1 }
  }

  // After twelve hours, the same satellites are up again.
  rig.lose_power(if is_decayed { 1m } else { 12h })
  (outcome, took) = rig.mark()
  expect outcome is :marked(_, _) and took == 39s
}
