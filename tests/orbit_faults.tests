// An orbit memory that gives bad reads for a while. Under palms, only its data can give a fix.

import random
import /simulated/reports
import ./rig { Rig }

fn rig_under_palms() -> Rig {
  var rig = Rig.new(dawn: 12h)
  rig.wait(2m)
  rig.handheld.cover = :palms
  rig
}

test "bad reads of orbit data during one poll don't stop later presses" {
  var rig = rig_under_palms()
  rig.begin_press()
  rig.handheld.are_orbits_unreadable = true
  expect rig.poll() is none
  rig.handheld.are_orbits_unreadable = false
  _ = rig.answer()

  for time in [10m, 60m] {
    rig.wait(time - rig.handheld.uptime())
    (outcome, took) = rig.mark()
    expect outcome is :marked(_, fix) and fix.quality == :fair and took == 12s
  }
}

test "bad reads of orbit data during startup don't stop later presses" {
  var rig = rig_under_palms()
  rig.handheld.are_orbits_unreadable = true
  rig.lose_power(1s)
  rig.handheld.are_orbits_unreadable = false
  rig.wait(10m)
  expect rig.mark().0 is :marked(_, fix) and fix.quality == :fair
}

test "once it can be read, the data serves any press, retake or start over" (seed: Int) {
  var rig = rig_under_palms(), rng = random.new(seed)
  _ = rig.mark_nest()

  // Just four satellites are heard, so none can be spared. A bad read may pass for stale data.
  if rng.chance(0.5) {
    rig.handheld.cover = :only(0xf000_0000)
    rig.handheld.bad_read.copy_from(reports.orbit(31, 1))
  }

  rig.handheld.are_orbits_unreadable = true
  for _ in 0..rng.below(5) {
    match rng.below(4) {
      0 => rig.lose_power(1s)
      1 => _ = rig.mark()
      2 => rig.wait(rng.below(20) * 1s)
      else => rig.wait(rng.below(10) * 1m)
    }
  }

  match rng.below(3) {
    0 => rig.begin_press()
    1 => rig.begin_retake(1)
    else => {
      rig.begin_press()
      expect rig.poll() is none
      rig.start_over()
    }
  }

  // A download would take over 30 s.
  rig.handheld.are_orbits_unreadable = false
  began_at = rig.handheld.uptime()
  expect rig.answer() is :marked(_, fix) | :retaken(fix, _) and fix.quality == :fair
  expect rig.handheld.uptime() - began_at <= 22s
}
