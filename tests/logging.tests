// What the log has after presses and power losses.

import random
import ./rig { Rig, is_at }

test "each fix is saved as the next nest, and is still there after a power loss" {
  var rig = Rig.ready()
  first = rig.mark_nest()
  rig.handheld.cover = :forest
  expect rig.mark().0 == :no_sky
  rig.handheld.cover = :open
  nests = [first, rig.mark_nest(), rig.mark_nest()]
  expect nests.map(nest => nest.number) == [1, 2, 3] and rig.log() == nests

  rig.lose_power(1m)
  expect rig.log() == nests and not rig.handheld.is_powered()
  expect rig.driver.plan.nests == 20 and rig.driver.reserved_nests() == 17
  expect rig.mark_nest().number == 4
}

test "a nest has the time of its press, though the time is only read afterward" {
  var rig = Rig.new()
  rig.handheld.clock_error_ppm = each(-500, 500)
  rig.wait(each(0s, 700ms, 10h))
  expect rig.mark_nest().number == 1 and rig.handheld.powered_time >= 38s
}

test "a poor fix is a nest" {
  var rig = Rig.ready()
  rig.driver.press(rig.handheld.uptime())
  _ = rig.poll()
  rig.wait(3s)
  rig.handheld.cover = :forest
  expect rig.answer() is :marked(1, fix) and fix.quality == :poor and rig.driver.nest(1)?.fix == fix
}

test "a number that's far out of range names no nest" {
  var rig = Rig.ready()
  _ = rig.mark_nest()
  expect rig.driver.nest(each(Int.min_value(), -1, 0, 2, 101, Int.max_value())) is none
}

test "a memory of random bytes is an empty log, and one that drops writes saves nothing" (
  seed: Int,
) {
  var rig = Rig.ready(), rng = random.new(seed)
  for edit page in rig.handheld.nest_pages {
    for edit byte in page { byte = u8(rng.below(256)) }
  }

  rig.lose_power(1m)
  expect rig.log().is_empty()
  first = rig.mark_nest()
  expect first.number == 1

  rig.handheld.drops_nest_writes = true
  expect rig.mark().0 is :not_saved(fix, :memory_failed) and is_at(fix, rig.handheld.place)
  expect rig.log() == [first] and rig.driver.reserved_nests() == 19

  rig.handheld.drops_nest_writes = false
  rig.lose_power(1m)
  expect rig.log() == [first] and rig.mark_nest().number == 2
}
