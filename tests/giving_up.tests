// A press is only given up on if waiting wouldn't have brought a fix.

import /simulator { Cover }
import ./rig { Rig, is_at }

type Past = no_data | fresh_data | power_loss | long_power_loss

// A rig whose next poll begins a refresh, unless its data is known to be fresh.
fn rig_after(past: Past) -> Rig {
  var rig = if past is :no_data { Rig.new() } else { Rig.warmed_up() }
  match past {
    :no_data | :fresh_data => {}
    :power_loss => rig.lose_power(1m)
    :long_power_loss => rig.lose_power(12h)
  }

  rig.driver.plan.dawn = 12h
  rig.next_poll = rig.handheld.uptime()
  rig
}

test "a press under open sky gets a good fix, wherever the handheld was until then" {
  var rig = rig_after(each(Past.all))
  rig.handheld.cover = each(Cover.open, :palms, :forest, :only(0), :only(0xe000_0000))
  rig.wait(each(0..40) * 1s)

  rig.handheld.cover = :open
  (outcome, took) = rig.mark()
  expect outcome is :marked(fix) and fix.quality == :good and is_at(fix, rig.handheld.place)
  expect took <= 45s
}
