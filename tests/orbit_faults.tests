// An orbit memory that gives bad reads for a while. Under palms, only its data can give a fix.

import ./rig { Rig }

fn rig_under_palms() -> Rig {
  var rig = Rig.new(dawn: 12h)
  rig.wait(2m)
  rig.handheld.cover = :palms
  rig
}

test "bad reads during one poll don't stop later presses" {
  var rig = rig_under_palms()
  rig.begin_press()
  rig.handheld.are_orbits_unreadable = true
  expect rig.poll() is none
  rig.handheld.are_orbits_unreadable = false
  _ = rig.answer()

  for time in [10m, 60m] {
    rig.wait(time - rig.handheld.uptime())
    (outcome, took) = rig.mark()
    expect outcome is :marked(_, fix) and fix.quality == :fair and took == 12s
  }
}

test "nor do bad reads during startup" {
  var rig = rig_under_palms()
  rig.handheld.are_orbits_unreadable = true
  rig.lose_power(1s)
  rig.handheld.are_orbits_unreadable = false
  rig.wait(10m)
  expect rig.mark().0 is :marked(_, fix) and fix.quality == :fair
}
