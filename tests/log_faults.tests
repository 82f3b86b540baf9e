// The log under power cuts and bad pages, through the whole driver.

import nestfix { Nest }
import random
import /simulator { Handheld }
import ./changes { Change, try_change }
import ./rig { Rig, is_at }

// Cuts the power at each byte that a change writes, and checks that a new driver lists the log from
// before the change or after it. `then` gets the handheld as each cut left it. Returns how many
// bytes the whole change writes.
fn cut_at_each_byte(start: Handheld, change: Change, then: fn(Handheld)) -> Int {
  var whole = Rig.restarted(start)
  earlier = whole.log()
  _ = try_change(edit whole, change)
  later = whole.log()

  size = whole.handheld.nest_bytes_written - start.nest_bytes_written
  for cut in 0..=size {
    var rig = Rig.restarted(start)
    rig.handheld.cut_power_after(cut)
    _ = try_change(edit rig, change)  // After a power cut, nobody sees the driver's answer.
    expect rig.handheld.is_power_cut()

    log = Rig.restarted(rig.handheld).log()
    expect (log == earlier and cut < size) or (log == later and (cut > 0 or size == 0))
    then(rig.handheld)
  }

  size
}

test "a power cut at any byte of a change, and then of startup, leaves the log before or after it" {
  set_time_limit(120s)
  change = each(Change.all)
  var rig = Rig.after_first_refresh()
  _ = rig.mark_nests(3)
  expect cut_at_each_byte(rig.handheld, change, handheld => {
    restarted = Rig.restarted(handheld)
    for cut in 0..restarted.handheld.nest_bytes_written - handheld.nest_bytes_written {
      expect Rig.restarted(Rig.restarted(handheld, cut).handheld).log() == restarted.log()
    }
  }) == 128
}

test "so does a second cut, at any byte of the next driver's first change" {
  set_time_limit(120s)
  (first, second) = (each(Change.all), each(Change.all))
  var rig = Rig.after_first_refresh()
  _ = rig.mark_nests(3)
  _ = cut_at_each_byte(rig.handheld, first, handheld => {
    _ = cut_at_each_byte(Rig.restarted(handheld).handheld, second, _ => {})
  })
}

test "any one page of a full log can be overwritten, and nothing is lost or stopped" {
  set_time_limit(120s)
  var filled = Rig.after_first_refresh()
  nests = filled.mark_nests(100)
  full = filled.handheld
  damage = each(0..3)
  var rng = random.new(damage)
  for page in 0..256 {
    var handheld = full
    match damage {
      0 => handheld.nest_pages[page] = [0; 64]
      1 => handheld.nest_pages[page].copy_from(List.filled_by(64, _ => u8(rng.below(256))))
      else => handheld.nest_pages[page] = full.nest_pages[(page + 1 + rng.below(255)) % 256]
    }

    var rig = Rig.restarted(handheld)
    expect rig.log() == nests
    :retaken(good, :replaced) = rig.retake(100) else panic("the fix wasn't replaced")
    expect good.quality == :good
    expect rig.mark().0 is :not_saved(fix, :log_full) and is_at(fix, rig.handheld.place)
    expect rig.driver.reserved_nests() == 0

    rig.lose_power(1s)
    expect rig.log() == nests[..99] + [Nest { ..nests[99], fix: good }]
    rig.start_new_night()
    expect rig.mark_nest().number == 101
  }
}

test "a page that takes no writes doesn't stop 100 nests from being saved" {
  set_time_limit(120s)
  var rig = Rig.after_first_refresh()
  rig.handheld.stuck_nest_page = each(0..256)
  nests = rig.mark_nests(100)
  rig.lose_power(1m)
  expect rig.log() == nests
}

test "with many bad pages, the nests that can be read keep their numbers" (seed: Int) {
  var rig = Rig.after_first_refresh()
  nests = rig.mark_nests(20)
  var rng = random.new(seed), spoiled = Set<Int>()
  for _ in 0..rng.below(40) { spoiled.add(rng.below(40)) }
  for page in spoiled {
    rig.handheld.nest_pages[page][rng.below(64)] ^= u8(1) << rng.below(8)
  }

  // In a blank memory, each nest takes the next two pages.
  readable = nests.filter(
    nest => not spoiled.has(2 * nest.number - 2) or not spoiled.has(2 * nest.number - 1)
  )
  rig = Rig.restarted(rig.handheld)
  expect rig.log() == readable
  added = rig.mark_nest()
  expect readable.all(nest => nest.number < added.number) and rig.log() == readable + [added]
}
