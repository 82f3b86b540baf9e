// The log under power cuts and bad pages, through the whole driver.

import nestfix { Nest }
import random
import /simulator { Handheld }
import ./rig { Rig, is_at }

type Change = mark | retake | strike_out | new_night

// After a power cut the driver's answer is never seen, so the log is all that's checked.
fn Rig.attempt(edit self, change: Change) {
  match change {
    :mark => _ = @mark()
    :retake => _ = @retake(3) catch _ { return }
    :strike_out => @strike_out(2) catch _ {}
    :new_night => @start_new_night() catch _ {}
  }
}

fn handheld_with(count: Int) -> (Handheld, List<Nest>) {
  var rig = Rig.after_first_refresh()
  nests = List.filled_by(count, at => if at == count - 1 {
    rig.mark_fair_nest()
  } else {
    rig.mark_nest()
  })

  expect nests.map(nest => nest.number) == List.filled_by(count, at => at + 1)
  (rig.handheld, nests)
}

// Cuts the power at each byte that a change writes, and checks that a new driver lists the log from
// before the change or after it. `then` gets the handheld as each cut left it. Returns how many
// bytes the whole change writes.
fn cut_at_each_byte(start: Handheld, change: Change, then: fn(Handheld)) -> Int {
  var whole = Rig.restarted(start)
  earlier = whole.log()
  whole.attempt(change)
  later = whole.log()

  size = whole.handheld.nest_bytes_written - start.nest_bytes_written
  for cut in 0..=size {
    var rig = Rig.restarted(start)
    rig.handheld.cut_power_after(cut)
    rig.attempt(change)
    expect rig.handheld.is_power_cut()

    log = Rig.restarted(rig.handheld).log()
    expect (log == earlier and cut < size) or (log == later and (cut > 0 or size == 0))
    then(rig.handheld)
  }

  size
}

test "a power cut at any byte of a change, and then of startup, leaves the log before or after it" {
  set_time_limit(120s)
  change = each(Change.all)
  start = handheld_with(3).0
  expect cut_at_each_byte(start, change, handheld => {
    restarted = Rig.restarted(handheld)
    for cut in 0..restarted.handheld.nest_bytes_written - handheld.nest_bytes_written {
      expect Rig.restarted(Rig.restarted(handheld, cut).handheld).log() == restarted.log()
    }
  }) == 128
}

test "so does a second cut, at any byte of the next driver's first change" {
  set_time_limit(120s)
  (first, second) = (each(Change.all), each(Change.all))
  _ = cut_at_each_byte(handheld_with(3).0, first, handheld => {
    _ = cut_at_each_byte(Rig.restarted(handheld).handheld, second, _ => {})
  })
}

test "any one page of a full log can be overwritten, and nothing is lost or stopped" {
  set_time_limit(120s)
  (full, nests) = handheld_with(100)
  damage = each(0..3)
  var rng = random.new(damage)
  for page in 0..256 {
    var handheld = full
    match damage {
      0 => handheld.nest_pages[page] = [0; 64]
      1 => handheld.nest_pages[page].copy_from(List.filled_by(64, _ => u8(rng.below(256))))
      else => handheld.nest_pages[page] = full.nest_pages[(page + 1 + rng.below(255)) % 256]
    }

    var rig = Rig.restarted(handheld)
    expect rig.log() == nests
    :retaken(good, :replaced) = rig.retake(100) else panic("the fix wasn't replaced")
    expect good.quality == :good
    expect rig.mark().0 is :not_saved(fix, :log_full) and is_at(fix, rig.handheld.place)
    expect rig.driver.reserved_nests() == 0

    rig.lose_power(1s)
    expect rig.log() == nests[..99] + [Nest { ..nests[99], fix: good }]
    rig.start_new_night()
    expect rig.mark_nest().number == 101
  }
}

test "a page that takes no writes doesn't stop 100 nests from being saved" {
  set_time_limit(120s)
  var rig = Rig.after_first_refresh()
  rig.handheld.stuck_nest_page = each(0..256)
  nests = List.filled_by(100, _ => rig.mark_nest())
  expect nests.map(nest => nest.number) == List.filled_by(100, at => at + 1)
  rig.lose_power(1m)
  expect rig.log() == nests
}

test "with many bad pages, the nests that can be read keep their numbers" (seed: Int) {
  var (handheld, nests) = handheld_with(20)
  var rng = random.new(seed), spoiled = Set<Int>()
  for _ in 0..rng.below(40) { spoiled.add(rng.below(40)) }
  for page in spoiled {
    handheld.nest_pages[page][rng.below(64)] ^= u8(1) << rng.below(8)
  }

  // In a blank memory, each nest takes the next two pages.
  readable = nests.filter(
    nest => not spoiled.has(2 * nest.number - 2) or not spoiled.has(2 * nest.number - 1)
  )
  var rig = Rig.restarted(handheld)
  expect rig.log() == readable
  added = rig.mark_nest()
  expect readable.all(nest => nest.number < added.number) and rig.log() == readable + [added]
}
