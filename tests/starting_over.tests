import nestfix { AlreadyMarking, Nest, NotMarking }
import ./rig { Rig, is_at }

const hundred_meters = 8983  // Of latitude.

test "starting over doesn't pay for a cold start twice, and the nest has the new place and time" {
  var rig = Rig.new()
  rig.begin_press()
  rig.wait(20s)
  rig.handheld.place.latitude += hundred_meters / 4
  rig.start_over()
  started_over = rig.handheld.time

  expect rig.answer() is :marked(1, fix) and fix.quality == :good and is_at(fix, rig.handheld.place)
  expect rig.handheld.uptime() == 39s and rig.handheld.powered_time == 39s
  expect rig.driver.nest(1)?.time is some(time) and started_over - 2s <= time <= started_over + 2s
}

test "starting over drops the positions so far, whether or not they've been read" {
  var rig = Rig.after_first_refresh()
  pressed_at = rig.handheld.uptime()
  rig.begin_press()
  rig.wait(each(4.5s, 3.75s, 0s))
  rig.handheld.sleep_until(pressed_at + 4.5s)
  rig.handheld.place.latitude += hundred_meters
  rig.start_over()

  :marked(1, fix) = rig.answer() else panic("it isn't nest 1")
  expect fix.quality == :good and fix.positions == 3 and is_at(fix, rig.handheld.place)
  expect rig.handheld.uptime() - pressed_at == 8s
}

test "a press that's started over twice gets one answer, and uses one number" {
  var rig = Rig.after_first_refresh()
  rig.handheld.cover = :palms
  pressed_at = rig.handheld.uptime()
  rig.begin_press()
  for pause in [5.5s, 5s] {
    rig.wait(pause)
    rig.start_over()
  }

  expect rig.handheld.nest_bytes_written == 0
  expect rig.answer() is :marked(1, fix) and fix.quality == :fair and fix.positions == 10
  expect rig.handheld.uptime() - pressed_at == 21s and rig.driver.reserved_nests() == 19
  rig.wait(2m)
  expect rig.mark_nest().number == 2
}

test "in the forest, the search is chosen and given up on as for a press made at the start over" {
  // With orbit data, the sweep comes after another 6 s of warm start.
  (has_data, expected) = each((false, 25s), (true, 31s))
  var rig = if has_data { Rig.after_first_refresh() } else { Rig.new() }
  rig.handheld.cover = :forest
  pressed_at = rig.handheld.uptime()
  rig.begin_press()
  rig.wait(10s)
  rig.start_over()

  expect rig.answer() == :no_sky and rig.handheld.uptime() - pressed_at == expected
  expect not rig.handheld.is_powered() and rig.log().is_empty()
}

test "a press has its whole 75 s again, even if it's started over as they run out" {
  var rig = Rig.new()
  rig.begin_press()
  rig.wait_while_fading(74s, open: 19s, faded: 1s)
  started_over = each(74s, 75s)
  rig.handheld.sleep_until(started_over)
  rig.start_over()

  rig.wait_while_fading(74s, open: 19s, faded: 1s)
  expect rig.answer() == :timed_out and rig.handheld.uptime() == started_over + 75s
  expect not rig.handheld.is_powered()
}

test "starting over doesn't keep a silent receiver on" {
  var rig = Rig.new()
  rig.handheld.command_loss_rate = 1.0
  rig.begin_press()
  rig.wait(4s)
  rig.start_over()
  expect rig.answer() == :no_answer and rig.handheld.powered_time == 5s
}

test "a retake that's started over is still of the same nest" {
  var rig = Rig.after_first_refresh()
  first = rig.mark_fair_nest()
  rig.handheld.place.latitude += hundred_meters
  began_at = rig.handheld.uptime()
  rig.begin_retake(1)
  rig.wait(4.5s)
  rig.handheld.place.latitude -= hundred_meters
  rig.start_over()

  :retaken(fix, :replaced) = rig.answer() else panic("the fix wasn't replaced")
  expect fix.quality == :good and rig.handheld.uptime() - began_at == 8s
  expect rig.log() == [Nest { number: 1, fix, time: first.time }]
}

test "a retake is started over without 76 s of charge, but never spends the reserve" {
  var rig = Rig.after_first_refresh()
  first = rig.mark_fair_nest()
  rig.driver.plan.dawn = 0s
  reserve = 19 * 76 * 25_400
  rig.handheld.set_charge(reserve + 76 * 25_400)
  rig.begin_retake(1)
  has_time_to_finish = each(false, true)
  for _ in 0..(if has_time_to_finish { 70 } else { 75 }) {
    rig.start_over()
    rig.wait(1s)
  }

  if has_time_to_finish {
    expect rig.answer() is :retaken(_, :replaced)
  } else {
    expect rig.answer() == :out_of_charge and rig.log() == [first]
  }

  expect rig.handheld.charge() >= reserve and not rig.handheld.is_powered()
}

test "starting over is refused before any press, and just after an answer" {
  var rig = Rig.after_first_refresh()
  if each(false, true) { _ = rig.mark_nest() }
  nests = rig.log()
  expect rig.start_over() fails NotMarking {}
  expect rig.poll() is none and not rig.handheld.is_powered() and rig.log() == nests
}

expect "{NotMarking {}}" == "no press or retake is waiting for its answer"

test "starting over is refused during a refresh, which ends when it would have" {
  var rig = Rig.new(dawn: 12h)
  rig.wait(20s)
  expect rig.start_over() fails NotMarking {}
  rig.wait(1h)
  expect rig.handheld.powered_time == 36s
}

test "nothing else can begin until a press that was started over is answered" {
  var rig = Rig.after_first_refresh()
  _ = rig.mark_nest()
  rig.begin_press()
  rig.wait(1.5s)
  rig.start_over()

  var outcome = rig.poll()
  while outcome is none {
    expect rig.begin_press() fails AlreadyMarking {}
    expect rig.begin_retake(1) fails AlreadyMarking {}
    expect rig.strike_out(1) fails AlreadyMarking {}
    expect rig.start_new_night() fails AlreadyMarking {}
    rig.handheld.sleep_until(rig.handheld.uptime() + 250ms)
    outcome = rig.poll()
  }

  expect outcome is some(:marked(2, _))
}
