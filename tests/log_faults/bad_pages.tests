// Pages of the nest memory that stay bad, while the rest of it works.

import nestfix { Nest }
import random
import ../rig { Rig, is_at }

test "any one page of a full log can be overwritten, and nothing is lost or stopped" {
  set_time_limit(120s)
  var filled = Rig.after_first_refresh()
  nests = filled.mark_nests(100)
  full = filled.handheld
  damage = each(0..3)
  var rng = random.new(damage)
  for page in 0..256 {
    var handheld = full
    match damage {
      0 => handheld.nest_pages[page] = [0; 64]
      1 => handheld.nest_pages[page].copy_from(List.filled_by(64, _ => u8(rng.below(256))))
      else => handheld.nest_pages[page] = full.nest_pages[(page + 1 + rng.below(255)) % 256]
    }

    var rig = Rig.restarted(handheld)
    expect rig.log() == nests
    :retaken(good, :replaced) = rig.retake(100) else panic("the fix wasn't replaced")
    expect good.quality == :good
    expect rig.mark().0 is :not_saved(fix, :log_full) and is_at(fix, rig.handheld.place)
    expect rig.driver.reserved_nests() == 0

    rig.lose_power(1s)
    expect rig.log() == nests[..99] + [Nest { ..nests[99], fix: good }]
    rig.start_new_night()
    expect rig.mark_nest().number == 101
  }
}

test "a page that takes no writes doesn't stop 100 nests from being saved" {
  set_time_limit(120s)
  var rig = Rig.after_first_refresh()
  rig.handheld.stuck_nest_page = each(0..256)
  nests = rig.mark_nests(100)
  rig.lose_power(1m)
  expect rig.log() == nests
}

test "with many bad pages, the nests that can be read keep their numbers" (seed: Int) {
  var rig = Rig.after_first_refresh()
  nests = rig.mark_nests(20)
  var rng = random.new(seed), spoiled = Set<Int>()
  for _ in 0..rng.below(40) { spoiled.add(rng.below(40)) }
  for page in spoiled {
    rig.handheld.nest_pages[page][rng.below(64)] ^= u8(1) << rng.below(8)
  }

  // In a blank memory, each nest takes the next two pages.
  readable = nests.filter(
    nest => not spoiled.has(2 * nest.number - 2) or not spoiled.has(2 * nest.number - 1)
  )
  rig = Rig.restarted(rig.handheld)
  expect rig.log() == readable
  added = rig.mark_nest()
  expect readable.all(nest => nest.number < added.number) and rig.log() == readable + [added]
}

test "one unreadable page of a blank memory stops nothing" {
  set_time_limit(120s)
  var rig = Rig.new()
  rig.handheld.unreadable_nest_pages = [each(0..256)]
  if each(false, true) {
    rig.handheld.loose_nest_pages = rig.handheld.unreadable_nest_pages
  }

  rig.lose_power(1m)
  nests = rig.mark_nests(3)
  rig.lose_power(1m)
  expect rig.log() == nests
}

test "two loose pages stop every change that meets both, until they work again" {
  var rig = Rig.new()
  rig.handheld.loose_nest_pages = [0, 5]
  rig.lose_power(1m)
  nests = rig.mark_nests(2)

  for has_lost_power in [false, true] {
    if has_lost_power { rig.lose_power(1m) }
    expect rig.mark().0 is :not_saved(_, :memory_failed)
    expect rig.strike_out(1) fails :memory_failed
    expect rig.start_new_night() fails :memory_failed
    expect rig.log() == nests
  }

  rig.mend_nest_memory()
  expect rig.mark_nest().number == 3
}
