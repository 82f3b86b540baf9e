// A press is only given up on if waiting wouldn't have brought a fix.

import /simulator { Cover }
import ./rig { Rig, is_at }

type Past = no_data | fresh_data | power_loss | long_power_loss

// A rig whose next poll begins a refresh, unless its data is known to be fresh.
fn rig_after(past: Past) -> Rig {
  var rig = if past is :no_data { Rig.new() } else { Rig.after_first_nest() }
  match past {
    :no_data | :fresh_data => {}
    :power_loss => rig.lose_power(1m)
    :long_power_loss => rig.lose_power(12h)
  }

  rig.driver.plan.dawn = 12h
  rig.next_poll = rig.handheld.uptime()
  rig
}

test "a press under open sky gets a good fix, wherever the handheld was until then" {
  var rig = rig_after(each(Past.all))
  rig.handheld.cover = each(Cover.open, :palms, :forest, :only(0), :only(0xe000_0000))
  rig.wait(each(0..40) * 1s)

  rig.handheld.cover = :open
  (outcome, took) = rig.mark()
  expect outcome is :marked(_, fix) and fix.quality == :good and is_at(fix, rig.handheld.place)
  expect took <= 45s
}

test "with saved data, dropouts of up to three seconds don't spoil a fix" (drops: [Bool; 20]) {
  var rig = rig_after(each(Past.fresh_data, :power_loss))
  rig.handheld.cover = each(Cover.open, :palms)
  rig.wait(each(0s, 9s))  // After a power loss, a later press joins the refresh.

  rig.begin_press()
  var outcome = rig.poll(), second = 0, dropped = 0
  while outcome is none {
    dropped = if dropped < 3 and drops.get(second) == true { dropped + 1 } else { 0 }
    rig.handheld.byte_error_rate = if dropped > 0 { 1.0 } else { 0.0 }
    rig.handheld.sleep_until(rig.handheld.uptime() + 1s)
    outcome = rig.poll()
    second += 1
  }

  expect outcome is some(:marked(_, fix)) and fix.quality != :poor
}
