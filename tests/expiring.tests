// Orbit data that expires while the receiver holds it, which the receiver wouldn't notice.

import nestfix { Outcome }
import /simulated/reports
import ./rig { Rig }

// Ten satellites are up at dusk. The memory has data for four, and the rest are in these pairs.
const pairs: [u32; 3] = [0x0080_0001, 0x0300_0000, 0x0c00_0000]
const unsaved = pairs[0] | pairs[1] | pairs[2]

fn rig_whose_data_lasts(life: Duration) -> Rig {
  var rig = Rig.new(dawn: 12h)
  expires = u32((rig.handheld.time + life).seconds())
  for satellite in 28..32 {
    rig.handheld.pages[satellite].copy_from(reports.orbit(u8(satellite), expires))
  }

  rig.lose_power(0s)  // A driver reads the memory as it starts.
  rig
}

// Keeps the receiver hoping. The saved satellites are hidden, and the others fade in turn, just
// often enough that no download ends.
fn flicker(edit rig: Rig, duration: Duration) {
  for _ in 0..duration.seconds() {
    second = rig.handheld.uptime().seconds()
    faded = if second % 8 == 7 { pairs[second / 8 % 3] } else { 0 }
    rig.handheld.cover = :only(unsaved & ~faded)
    rig.wait(1s)
  }
}

// A press whose sky only clears just in time.
fn slow_press(edit rig: Rig) -> Outcome {
  rig.driver.press(rig.handheld.uptime())
  expect rig.poll() is none
  flicker(edit rig, 64s)
  rig.handheld.cover = :open
  rig.answer()
}

test "a slow press at the end of a slow refresh isn't given positions from expired data" {
  var rig = rig_whose_data_lasts(130s)
  flicker(edit rig, 59s)
  expect rig.handheld.is_powered()
  expect slow_press(edit rig) == :timed_out
}

test "however long the data lasts, it isn't used once it has expired, and is used if it won't" {
  life = each(0..30) * 10s
  var rig = rig_whose_data_lasts(life)
  flicker(edit rig, each(0s, 30s, 59s))
  outcome = slow_press(edit rig)
  if life >= 250s { expect outcome is :marked(_, _) }
}
