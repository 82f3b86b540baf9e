import random
import /simulator { Cover }
import ./rig { Rig, is_at }

test "a few refreshes keep every nest of the night to a warm start" {
  var rig = Rig.new(dawn: 12h)
  for _ in 0..40 {
    rig.wait(17.9m)
    (outcome, took) = rig.mark()
    expect outcome is :marked(_, fix) and fix.quality == :good and took <= 6s
  }

  expect rig.handheld.powered_time <= 40 * 5s + 10 * 36s
}

test "a refresh ends with its downloads, and the driver sleeps until the next is due" {
  var rig = Rig.new(dawn: 12h)
  rig.wait(1h)
  expect rig.handheld.powered_time == 36s

  expiries = List.filled_by(32, at => at).filter_map(at => rig.driver.orbit_expiry(at)).sorted()
  runs_low = 1h + (expiries[expiries.size - 6] - rig.handheld.time)
  expect rig.next_poll is some(wakeup) and runs_low - 23m < wakeup < runs_low - 22m
}

test "there's no wakeup if the data will last until dawn" {
  var rig = Rig.new(dawn: 1h)
  rig.wait(1m)
  expect rig.next_poll is none
}

test "refreshes in the forest are short, and further and further apart" {
  var rig = Rig.new(dawn: 12h)
  rig.handheld.cover = :forest
  for rest in [5m, 10m, 20m, 20m] {
    rig.wait(15s)
    expect not rig.handheld.is_powered() and rig.next_poll == rig.handheld.uptime() + rest
    rig.wait(rest)
  }
}

test "a press that finds no sky isn't followed by a refresh in the same place" {
  var rig = Rig.new(dawn: 12h)
  rig.handheld.cover = :forest
  expect rig.mark() == (:no_sky, 15s)
  expect rig.next_poll == 15s + 5m and rig.driver.reserved_nests() == 20
}

test "a press under open sky brings on a refresh that was put off" {
  var rig = Rig.new(dawn: 12h)
  rig.wait(1m)
  rig.handheld.cover = :palms
  rig.wait(100m)
  rig.handheld.cover = :open
  expect rig.next_poll is some(wakeup) and wakeup > rig.handheld.uptime() + 1m
  expect rig.mark().1 == 5s and rig.handheld.is_powered()
}

test "under a cliff, presses don't repeat a refresh that got all that it could" {
  var rig = Rig.new(dawn: 12h)
  rig.handheld.cover = :only(0x5555_5555)
  rig.wait(1m)
  expect rig.mark().0 is :marked(_, _) and not rig.handheld.is_powered()
}

test "after a power loss, the receiver is only on long enough to read the time" {
  var rig = Rig.new(dawn: 12h)
  rig.wait(5m)
  rig.lose_power(5m)
  rig.wait(5m)
  expect rig.handheld.powered_time == 36s + 8s
  expect rig.mark().1 == 5s
}

test "positions that a refresh measured before the press are left out, though they arrive later" {
  var rig = Rig.new(dawn: 12h)
  rig.wait(1m)
  while not rig.handheld.is_powered() { rig.wait(1s) }

  // Nothing is read for a while, so positions queue up, and one more is being measured.
  rig.handheld.sleep_until(rig.handheld.uptime() + 12s + each(0..10) * 100ms)
  rig.handheld.place.latitude += 50_000
  expect rig.mark().0 is :marked(_, fix) and is_at(fix, rig.handheld.place) and fix.quality == :good
}

test "a refresh doesn't begin unless all of it fits above the reserve" {
  needed = (20 * 76 + 61) * 25_400 + 3600 * 400
  shortfall = each(0, 1)
  var rig = Rig.new(dawn: 1h, nests: 20, charge: needed - shortfall)
  rig.wait(1h)
  expect rig.handheld.powered_time == if shortfall == 0 { 36s } else { 0s }
}

test "a refresh stops at once if the reserve grows, and a press still works" {
  var rig = Rig.new(dawn: 12h)
  rig.wait(10s)
  rig.driver.plan.nests = 1000
  rig.wait(1h)
  expect rig.handheld.powered_time == 10.25s
  expect rig.mark().0 is :marked(_, _) and rig.driver.reserved_nests() == 999
}

test "a refresh that the battery couldn't spare is looked at again every five minutes" {
  var rig = Rig.new(dawn: 12h, nests: 1000)
  for look in 1..=3 {
    rig.wait(1m)
    expect rig.next_poll == look * 5m and rig.handheld.powered_time == 0s
    rig.wait(4m)
  }

  rig.driver.plan.nests = 20
  rig.wait(6m)
  expect rig.handheld.powered_time == 36s
}

// Waits for the next refresh to end, and returns how long the driver will then sleep.
fn rest_after_refresh(edit rig: Rig) -> Duration {
  while not rig.handheld.is_powered() { poll_when_due(edit rig) }
  while rig.handheld.is_powered() { poll_when_due(edit rig) }
  (rig.next_poll else panic("no refresh is planned")) - rig.handheld.uptime()
}

fn poll_when_due(edit rig: Rig) {
  rig.handheld.sleep_until(rig.next_poll else panic("no refresh is planned"))
  expect rig.poll() is none
}

test "after a refresh that worked, retries start again from five minutes" {
  var rig = Rig.new(dawn: 12h)
  for _ in 0..2 {
    rig.handheld.cover = :forest
    for rest in [5m, 10m, 20m] { expect rest_after_refresh(edit rig) == rest }
    rig.handheld.cover = :open
    expect rest_after_refresh(edit rig) > 1h
  }
}

test "after a press has fetched fresh data, the first retry comes after five minutes" {
  var rig = Rig.new(dawn: 12h)
  rig.handheld.cover = :forest
  rig.wait(10m)
  rig.handheld.cover = :open
  _ = rig.mark_nest()

  rig.wait(90m - rig.handheld.uptime())
  rig.handheld.cover = :palms
  rig.wait(1m)
  rig.handheld.cover = :open
  expect rig.next_poll is some(retry) and 95.65m <= retry < 95.75m

  rig.wait(19m)
  rig.handheld.cover = :only(0x7fff_fffe)
  (outcome, took) = rig.mark()
  expect outcome is :marked(_, fix) and fix.quality == :good and took == 5s
}

test "a press that leaves a refresh due doesn't shorten the waits" {
  var rig = Rig.new(dawn: 12h)
  rig.handheld.cover = :forest
  rig.wait(10m)
  expect rig.mark().0 == :no_sky and rig.next_poll == 15m + 30s
  rig.wait(10m)
  expect rig.next_poll == 35m + 45s

  // Nor does one after dawn, when it isn't for fresh data that none is due.
  rig.driver.plan.dawn = 0s
  expect rig.mark().0 == :no_sky
  rig.driver.plan.dawn = 12h
  expect rig.poll() is none and rest_after_refresh(edit rig) == 20m
}

// A refresh is due 18 minutes before fewer than six satellites have four minutes of data left.
fn time_until_due(rig: Rig) -> Duration {
  expiries = List.filled_by(32, at => rig.driver.orbit_expiry(at) else Moment.epoch()).sorted()
  expiries[32 - 6] - rig.handheld.time - 22m
}

test "a wait only counts the refreshes that fell short since the data was last fresh" (seed: Int) {
  var rig = Rig.new(dawn: 100h), rng = random.new(seed), failures = 0
  covers: [Cover; 5] = [:open, :palms, :forest, :forest, :only(0x5555_5555)]
  for _ in 0..30 {
    rig.handheld.cover = covers[rng.below(5)]
    if rig.handheld.is_powered() or rng.chance(0.6) {
      rest = rest_after_refresh(edit rig)
      if time_until_due(rig) <= 0s {
        expect rest == [5m, 10m, 20m][min(failures, 2)]
        failures += 1
      }
    } else if rig.log().is_empty() or rng.chance(0.5) {
      _ = rig.mark()
    } else {
      _ = rig.retake(1)
    }

    // The driver only knows the time to a second or so, and either view would then be right.
    if 0s < time_until_due(rig) < 2s { return }
    if time_until_due(rig) > 0s { failures = 0 }
  }
}

test "a refresh gives up on a receiver that ignores its commands, or is silent" {
  var rig = Rig.new(dawn: 12h)
  if each(false, true) {
    rig.handheld.command_loss_rate = 1.0
  } else {
    rig.handheld.byte_error_rate = 1.0
  }

  expect rest_after_refresh(edit rig) == 5m and rig.handheld.powered_time == 5s
}

test "a refresh gives up five seconds after the receiver falls silent" {
  var rig = Rig.new(dawn: 12h)
  rig.wait(20s)
  rig.handheld.byte_error_rate = 1.0
  expect rest_after_refresh(edit rig) == 5m and rig.handheld.powered_time == 25s
}

test "a press that joins a hopeless refresh gets a whole sweep of its own" {
  var rig = Rig.new(dawn: 12h)
  rig.handheld.cover = :forest
  rig.wait(14s)
  expect rig.mark() == (:no_sky, 15s)
  expect not rig.handheld.is_powered()
}

test "a press that's just out of the forest gets a fix, though the refresh found nothing there" {
  var rig = Rig.new(dawn: 12h)
  rig.handheld.cover = :forest
  rig.wait(12s)
  rig.handheld.cover = :open
  expect rig.mark().0 is :marked(_, fix) and fix.quality == :good
}

test "a failed press puts a refresh off until a press hears four strong signals" {
  var rig = Rig.after_first_nest()
  rig.wait(100m)
  rig.driver.plan.dawn = 12h
  rig.handheld.cover = :forest
  expect rig.mark().0 == :no_sky
  wakeup = rig.next_poll

  rig.handheld.cover = :palms
  expect rig.mark().0 is :marked(_, _) and not rig.handheld.is_powered() and rig.next_poll == wakeup

  rig.handheld.cover = :only(0xf000_0000)  // These have saved data, so nothing is downloaded.
  expect rig.mark().1 == 12s and rig.handheld.is_powered()
}

test "a refresh whose signals keep fading ends after a minute" {
  var rig = Rig.new(dawn: 12h)
  for _ in 0..4 {
    for mask in [u32(0x5555_5555), 0xaaaa_aaaa] {
      rig.handheld.cover = :only(mask)
      rig.wait(1s)
      rig.handheld.cover = :open
      rig.wait(9s)
    }
  }

  expect rig.handheld.powered_time == 60s and rig.next_poll == 60s + 5m
}

test "a refresh is only planned if the data would run low before dawn" {
  var rig = Rig.new(dawn: 12h)
  rig.wait(1m)
  due = rig.next_poll else panic("no refresh is planned")

  rig.driver.plan.dawn = due + 18m - 1s
  expect rig.poll() is none and rig.next_poll is none
  rig.driver.plan.dawn = due + 18m + 1s
  expect rig.poll() is none and rig.next_poll is not none
}

test "a refresh isn't begun or retried at dawn, or after it" {
  var rig = Rig.new(dawn: 15s + 5m)
  rig.handheld.cover = :forest
  for pause in [15s, 5m, 1h] {
    rig.wait(pause)
    expect rig.poll() is none and rig.next_poll is none and not rig.handheld.is_powered()
  }
}

test "after a power loss, a refresh can use the shares of the nests in the log" {
  var rig = Rig.after_first_refresh()
  for _ in 0..3 { _ = rig.mark_nest() }
  rig.lose_power(12h)
  rig.driver.plan.dawn = 1h

  needed = (17 * 76 + 61) * 25_400 + 3600 * 400
  shortfall = each(0, 1)
  expect rig.poll_with(needed - shortfall) is none and rig.handheld.is_powered() == (shortfall == 0)
}

test "a refresh stops at the next poll if a striking out or a new night leaves no room for it" {
  var rig = Rig.after_first_refresh()
  _ = rig.mark_nest()
  rig.lose_power(12h)
  rig.driver.plan.dawn = 1h

  charge = (19 * 76 + 61) * 25_400 + 3600 * 400
  expect rig.poll_with(charge) is none and rig.poll_with(charge) is none
  expect rig.handheld.is_powered()
  if each(false, true) { rig.strike_out(1) } else { rig.start_new_night() }
  expect rig.poll_with(charge) is none and not rig.handheld.is_powered()
}

test "a refresh waits out its minute for downloads whose reports the line has lost" {
  var rig = Rig.new(dawn: 12h)
  rig.wait(35.5s)
  rig.handheld.byte_error_rate = 1.0
  rig.wait(1s)
  rig.handheld.byte_error_rate = 0.0
  rig.wait(1m)

  expect rig.handheld.powered_time == 60s and rig.next_poll == 6m
  for satellite in 0..32 { expect rig.driver.orbit_expiry(satellite) is none }
}

test "a new night doesn't shorten the waits between refreshes" {
  var rig = Rig.new(dawn: 2h)
  rig.handheld.cover = :forest
  rig.wait(14h)
  rig.start_new_night()
  rig.driver.plan.dawn = 26h
  expect rig.poll() is none and rig.handheld.is_powered()

  rig.wait(1m)
  expect rig.next_poll == 14h + 20m + 15s
}
