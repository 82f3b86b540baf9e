import nestfix { AlreadyMarking, LowCharge, Nest, Plan }
import ./rig { Rig, is_at }

test "a retake only replaces a fix with a better one from the same place" {
  var rig = Rig.after_first_refresh()
  first = rig.mark_fair_nest()
  expect first.number == 1 and rig.driver.reserved_nests() == 19

  rig.wait(1m)
  :retaken(good, :replaced) = rig.retake(1) else panic("the fix wasn't replaced")
  improved = Nest { ..first, fix: good }
  expect good.quality == :good and rig.log() == [improved] and rig.driver.reserved_nests() == 19
  written = rig.handheld.nest_bytes_written

  rig.handheld.cover = :palms
  expect rig.retake(1) is :retaken(fix, :kept) and fix.quality == :fair
  expect rig.driver.reserved_nests() == 19

  rig.handheld.cover = :open
  rig.handheld.place.latitude += 8983  // 100 m
  expect rig.retake(1) is :retaken(fix, :too_far) and is_at(fix, rig.handheld.place)
  expect rig.driver.reserved_nests() == 19

  rig.handheld.cover = :forest
  expect rig.retake(1) == :no_sky and not rig.handheld.is_powered()
  expect rig.log() == [improved] and rig.driver.reserved_nests() == 19
  expect rig.handheld.nest_bytes_written == written

  rig.lose_power(1m)
  expect rig.log() == [improved]
}

test "a better fix that the memory won't take changes nothing" {
  var rig = Rig.after_first_refresh()
  first = rig.mark_fair_nest()
  rig.handheld.drops_nest_writes = true
  expect rig.retake(1) is :retaken(fix, :not_saved) and fix.quality == :good
  expect rig.log() == [first]
}

test "nothing else can begin while a retake waits, and a retake can't while a press does" {
  var rig = Rig.after_first_refresh()
  first = rig.mark_nest()
  if each(false, true) { rig.begin_retake(1) } else { rig.begin_press() }
  expect rig.begin_press() fails AlreadyMarking {}
  expect rig.begin_retake(1) fails AlreadyMarking {}
  expect rig.strike_out(1) fails AlreadyMarking {}
  expect rig.start_new_night() fails AlreadyMarking {}
  expect rig.log() == [first]
}

// One nest is in the log, no refresh is due, and dawn is an hour away.
fn rig_with_two_nests_to_go() -> Rig {
  var rig = Rig.after_first_refresh()
  _ = rig.mark_fair_nest()
  now = rig.handheld.uptime()
  rig.driver.plan = Plan { nests: 3, dawn: now + 1h, idle_microamps: 400 }
  expect rig.poll() is none and rig.next_poll is none
  expect rig.driver.plan.reserve(rig.log().size, now) == 5_300_800
  rig
}

test "a retake needs 76 s of charge above the reserve, and a press needs none" {
  var rig = rig_with_two_nests_to_go()
  now = rig.handheld.uptime()
  expect rig.driver.retake(1, now, 7_231_199) fails LowCharge {}
  expect rig.poll_with(7_231_199) is none and not rig.handheld.is_powered()

  if each(false, true) {
    rig.driver.retake(1, now, 7_231_200)
    rig.handheld.set_charge(7_231_200)
    expect rig.answer() is :retaken(_, :replaced)
  } else {
    rig.handheld.set_charge(1_000_000)
    expect rig.mark().0 is :marked(2, fix) and fix.quality == :good
  }
}

test "a retake that only just fits has all of its 75 s, and leaves the reserve" {
  var rig = rig_with_two_nests_to_go()
  rig.lose_power(12h)  // The saved orbit data is no use now.
  until_dawn = each(0s, 1h)
  rig.driver.plan.dawn = until_dawn
  rig.handheld.set_charge(3 * 76 * 25_400 + until_dawn.seconds() * 400)
  rig.begin_retake(1)
  rig.wait_while_fading(66s, open: 20s, faded: 2s)
  expect rig.answer() == :timed_out and rig.handheld.uptime() == 75s
  expect rig.handheld.charge() >= 2 * 76 * 25_400 + max(until_dawn.seconds() - 75, 0) * 400
}

test "a retake stops at the next poll if the reserve grows, and is judged on what it has" {
  var rig = rig_with_two_nests_to_go()
  nests = rig.log()
  rig.begin_retake(1)
  expect rig.poll() is none
  has_position = each(false, true)
  rig.wait(if has_position { 3s } else { 1s })

  rig.driver.plan.nests = 1000
  outcome = rig.poll()
  if has_position {
    expect outcome is some(:retaken(fix, :kept)) and fix.positions == 1
  } else {
    expect outcome == :out_of_charge
  }

  expect not rig.handheld.is_powered() and rig.log() == nests
}

test "a retake that joins a refresh isn't given positions from before it began" {
  var rig = Rig.new(dawn: 12h)
  rig.wait(1m)
  _ = rig.mark_fair_nest()
  while not rig.handheld.is_powered() { rig.wait(1s) }

  rig.handheld.sleep_until(rig.handheld.uptime() + 12s)
  rig.handheld.place.latitude += 50_000
  expect rig.retake(1) is :retaken(fix, :too_far)
    and is_at(fix, rig.handheld.place)
    and fix.quality == :good
}

test "a retake from one position replaces a poor fix from ten, if its error is smaller" {
  var rig = Rig.new()
  rig.handheld.cover = :only(0xf000_0000)
  _ = rig.mark_nest()
  rig.handheld.cover = :palms
  poor = rig.mark_nest()
  expect poor.number == 2
  expect (poor.fix.quality, poor.fix.positions, poor.fix.error_cm) == (:poor, 10, 1112)

  rig.handheld.cover = :open
  rig.begin_retake(2)
  rig.wait(3s)
  rig.handheld.cover = :forest
  :retaken(fix, :replaced) = rig.answer() else panic("the fix wasn't replaced")
  expect (fix.quality, fix.positions, fix.error_cm) == (:poor, 1, 500)
  expect rig.driver.nest(2) == Nest { ..poor, fix }
}
