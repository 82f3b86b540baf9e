// The power is cut while the nest memory is being written to.

import /simulator { Handheld }
import ../rig { Rig }
import ./changes { Change, try_change }

// Cuts the power at each byte that a change writes, and checks that a new driver lists the log from
// before the change or after it. `then` gets the handheld as each cut left it. Returns how many
// bytes the whole change writes.
fn cut_at_each_byte(start: Handheld, change: Change, then: fn(Handheld)) -> Int {
  var whole = Rig.restarted(start)
  earlier = whole.log()
  _ = try_change(edit whole, change)
  later = whole.log()

  size = whole.handheld.nest_bytes_written - start.nest_bytes_written
  for cut in 0..=size {
    var rig = Rig.restarted(start)
    rig.handheld.cut_power_after(cut)
    _ = try_change(edit rig, change)  // After a power cut, nobody sees the driver's answer.
    expect rig.handheld.is_power_cut()

    log = Rig.restarted(rig.handheld).log()
    expect (log == earlier and cut < size) or (log == later and (cut > 0 or size == 0))
    then(rig.handheld)
  }

  size
}

test "a power cut at any byte of a change, and then of startup, leaves the log before or after it" {
  set_time_limit(120s)
  change = each(Change.all)
  var rig = Rig.after_first_refresh()
  _ = rig.mark_nests(3)
  expect cut_at_each_byte(rig.handheld, change, handheld => {
    restarted = Rig.restarted(handheld)
    for cut in 0..restarted.handheld.nest_bytes_written - handheld.nest_bytes_written {
      expect Rig.restarted(Rig.restarted(handheld, cut).handheld).log() == restarted.log()
    }
  }) == 128
}

test "power cuts at any bytes of two changes in a row leave each wholly made or not at all" {
  set_time_limit(120s)
  (first, second) = (each(Change.all), each(Change.all))
  var rig = Rig.after_first_refresh()
  _ = rig.mark_nests(3)
  _ = cut_at_each_byte(rig.handheld, first, handheld => {
    _ = cut_at_each_byte(Rig.restarted(handheld).handheld, second, _ => {})
  })
}
