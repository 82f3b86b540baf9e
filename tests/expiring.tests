// Orbit data that expires while the receiver holds it, which the receiver wouldn't notice.

import nestfix { Outcome }
import /hardware { Uptime }
import /simulated/reports
import ./rig { Rig, is_at }

// Ten satellites are up at dusk. The memory has data for four, and the rest are in these pairs.
const pairs: [u32; 3] = [0x0080_0001, 0x0300_0000, 0x0c00_0000]
const unsaved = pairs[0] | pairs[1] | pairs[2]

fn rig_whose_data_lasts(life: Duration) -> Rig {
  var rig = Rig.new(dawn: 12h)
  expires = u32((rig.handheld.time + life).seconds())
  for satellite in 28..32 {
    rig.handheld.pages[satellite].copy_from(reports.orbit(u8(satellite), expires))
  }

  rig.lose_power(0s)  // A driver reads the memory as it starts.
  rig
}

// Keeps the receiver hoping. The saved satellites are hidden, and the others fade in turn, just
// often enough that no download ends.
fn flicker(edit rig: Rig, duration: Duration) {
  for _ in 0..duration.seconds() {
    second = rig.handheld.uptime().seconds()
    faded = if second % 8 == 7 { pairs[second / 8 % 3] } else { 0 }
    rig.handheld.cover = :only(unsaved & ~faded)
    rig.wait(1s)
  }
}

// A press whose sky only clears just in time.
fn slow_press(edit rig: Rig) -> Outcome {
  rig.begin_press()
  flicker(edit rig, 64s)
  rig.handheld.cover = :open
  rig.answer()
}

test "a slow press at the end of a slow refresh isn't given positions from expired data" {
  var rig = rig_whose_data_lasts(130s)
  flicker(edit rig, 59s)
  expect rig.handheld.is_powered()
  expect slow_press(edit rig) == :timed_out
}

test "however long the data lasts, it isn't used once it has expired, and is used if it won't" {
  life = each(0..30) * 10s
  var rig = rig_whose_data_lasts(life)
  flicker(edit rig, each(0s, 30s, 59s))
  outcome = slow_press(edit rig)
  if life >= 250s { expect outcome is :marked(_, _) }
}

// Starts over too often for there to be an answer.
fn keep_starting_over(edit rig: Rig, until: Uptime) {
  while rig.handheld.uptime() < until {
    rig.wait(min(2s, until - rig.handheld.uptime()))
    rig.start_over()
  }
}

// Nothing can be downloaded under palms, so the receiver relies on what it's given.
fn pressed_under_palms(life: Duration) -> Rig {
  var rig = rig_whose_data_lasts(life)
  rig.driver.plan.dawn = 0s
  rig.handheld.cover = :palms
  rig.begin_press()
  rig
}

test "starting over keeps the receiver on until just before its data expires, and no longer" {
  life = each(260s, 10m)
  var rig = pressed_under_palms(life)
  rig.handheld.clock_error_ppm = each(-500, 0, 500)
  rig.lateness = each(0s, 750ms)
  keep_starting_over(edit rig, life - 5s)
  expect rig.handheld.power_ups == 1

  keep_starting_over(edit rig, life + 1s)
  expect rig.handheld.power_ups == 2
  expect rig.answer() == :no_sky and rig.handheld.power_ups == 2
}

test "a start over that's answered before the data expires doesn't restart the receiver" {
  var rig = pressed_under_palms(300s)
  keep_starting_over(edit rig, 285s)
  expect rig.answer() is :marked(1, fix) and fix.positions == 10 and rig.handheld.power_ups == 1
}

test "a press keeps the positions that it had when the data expired" {
  var rig = pressed_under_palms(300s)
  keep_starting_over(edit rig, 292s)
  expect rig.answer() is :marked(1, fix) and fix.positions == 4 and rig.handheld.power_ups == 2
}

test "data doesn't expire in the refresh after a long press, or in a press that joins that" {
  var rig = pressed_under_palms(300s)
  rig.driver.plan.dawn = 12h
  keep_starting_over(edit rig, 280s)
  rig.handheld.cover = :open  // Otherwise the refresh has nothing to download, and ends at once.
  expect rig.answer() is :marked(1, _) and rig.handheld.is_powered()
  if each(false, true) { expect rig.mark().0 is :marked(2, _) }
  rig.wait(1m)
  expect rig.handheld.power_ups == 2 and not rig.handheld.is_powered()
}

test "a press that's started over until its own downloads are stale still gets a good fix" {
  set_time_limit(120s)
  var rig = Rig.new()
  rig.wait(110m)  // What's broadcast now goes stale in 130 minutes.
  rig.begin_press()
  keep_starting_over(edit rig, 245m)

  rig.handheld.place.latitude += 45_000
  expect rig.answer() is :marked(1, fix) and fix.quality == :good and is_at(fix, rig.handheld.place)
}

test "a satellite that sets just after its download doesn't restart the receiver" {
  var rig = Rig.new()
  rig.wait(22.5m - 37s)
  rig.begin_press()
  if each(false, true) { keep_starting_over(edit rig, 25m) }
  expect rig.answer() is :marked(1, _) and rig.handheld.power_ups == 1
  expect rig.driver.orbit_expiry(23) is some(expiry) and expiry < rig.handheld.time
}

test "the receiver is restarted when data that it was given expires, though that's been replaced" {
  var rig = Rig.new()
  rig.wait(118m)
  _ = rig.mark_nest()
  rig.wait(235m - rig.handheld.uptime())
  rig.begin_press()
  keep_starting_over(edit rig, 240m - 4s)
  expect rig.handheld.power_ups == 2

  keep_starting_over(edit rig, 240m)
  expect rig.handheld.power_ups == 3
  expect rig.answer() is :marked(2, fix) and fix.quality == :good and rig.handheld.power_ups == 3
}
