// What the log has after presses, strikings out, new nights and power losses.

import nestfix { AlreadyMarking, LowCharge, NoSuchNest, NotSaved }
import random
import ./rig { Rig, is_at }

test "each fix is saved as the next nest, and is still there after a power loss" {
  var rig = Rig.after_first_refresh()
  first = rig.mark_nest()
  rig.handheld.cover = :forest
  expect rig.mark().0 == :no_sky
  rig.handheld.cover = :open
  nests = [first, rig.mark_nest(), rig.mark_nest()]
  expect nests.map(nest => nest.number) == [1, 2, 3] and rig.log() == nests

  rig.lose_power(1m)
  expect rig.log() == nests and not rig.handheld.is_powered()
  expect rig.driver.plan.nests == 20 and rig.driver.reserved_nests() == 17
  expect rig.mark_nest().number == 4
}

test "a nest has the time of its press, though the time is only read afterward" {
  var rig = Rig.new()
  rig.handheld.clock_error_ppm = each(-500, 500)
  rig.wait(each(0s, 700ms, 10h))
  expect rig.mark_nest().number == 1 and rig.handheld.powered_time >= 38s
}

test "a poor fix is a nest" {
  var rig = Rig.after_first_refresh()
  rig.begin_press()
  rig.wait(3s)
  rig.handheld.cover = :forest
  expect rig.answer() is :marked(1, fix) and fix.quality == :poor and rig.driver.nest(1)?.fix == fix
}

test "a number that's far out of range names no nest" {
  var rig = Rig.after_first_refresh()
  _ = rig.mark_nest()
  number = each(Int.min_value(), -1, 0, 2, 101, Int.max_value())
  expect rig.driver.nest(number) is none
  expect rig.strike_out(number) fails NoSuchNest { .. }
}

test "a memory of random bytes is an empty log, and one that drops writes saves nothing" (
  seed: Int,
) {
  var rig = Rig.after_first_refresh(), rng = random.new(seed)
  for edit page in rig.handheld.nest_pages {
    for edit byte in page { byte = u8(rng.below(256)) }
  }

  rig.lose_power(1m)
  expect rig.log().is_empty()
  first = rig.mark_nest()
  expect first.number == 1

  rig.handheld.drops_nest_writes = true
  expect rig.mark().0 is :not_saved(fix, :memory_failed) and is_at(fix, rig.handheld.place)
  expect rig.strike_out(1) fails :memory_failed
  expect rig.start_new_night() fails :memory_failed
  expect rig.log() == [first] and rig.driver.reserved_nests() == 19

  rig.mend_nest_memory()
  rig.lose_power(1m)
  expect rig.log() == [first] and rig.mark_nest().number == 2
}

test "numbers carry on past a striking out, a new night and power losses" {
  var rig = Rig.after_first_refresh()
  nests = [rig.mark_nest(), rig.mark_nest(), rig.mark_nest()]
  rig.strike_out(3)
  expect rig.log() == nests[..2] and rig.driver.reserved_nests() == 18

  rig.lose_power(1m)
  expect rig.log() == nests[..2] and rig.mark_nest().number == 4
  expect rig.strike_out(3) fails NoSuchNest { number: 3 }
  expect rig.strike_out(9) fails NoSuchNest { number: 9 }
  expect rig.retake(3) fails NoSuchNest { number: 3 }
  expect rig.retake(9) fails NoSuchNest { number: 9 }

  for _ in 0..each(1, 2) { rig.start_new_night() }
  rig.lose_power(1m)
  expect rig.log().is_empty() and rig.driver.reserved_nests() == 20
  expect rig.strike_out(4) fails NoSuchNest { number: 4 }

  rig.begin_press()
  expect rig.start_new_night() fails AlreadyMarking {}
  expect rig.answer() is :marked(5, _)
}

test "a nest can't be struck out while a press waits" {
  var rig = Rig.after_first_refresh()
  first = rig.mark_nest()
  rig.begin_press()
  expect rig.strike_out(1) fails AlreadyMarking {}
  expect rig.log() == [first]
}

test "a night holds 100 nests, counting those that were struck out" {
  var rig = Rig.after_first_refresh()
  for _ in 0..100 { rig.strike_out(rig.mark_nest().number) }
  if each(false, true) { rig.lose_power(1m) }
  expect rig.mark().0 is :not_saved(fix, :log_full) and is_at(fix, rig.handheld.place)
  expect rig.log().is_empty() and rig.driver.reserved_nests() == 20
}

test "each refusal says why" {
  expect "{AlreadyMarking {}}" == "the last press or retake hasn't been answered yet"
  expect "{NoSuchNest { number: 9 }}" == "nest 9 isn't in the log"
  expect "{LowCharge {}}" == "the charge that's left is needed for the rest of the night"
  expect "{NotSaved.log_full}" == "the night's log is full"
  expect "{NotSaved.memory_failed}" == "the memory won't take it"
}
