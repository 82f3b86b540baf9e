// Whole nights of bad luck. The simulator itself panics if expired or damaged data is loaded.

import nestfix { LowCharge, Nest, Outcome, milliamp_hour }
import random
import /simulator { Cover, idle_microamps, receiver_microamps }
import ./rig { Rig, is_at }

// This keeps its own list of the nests, and its own idea of the reserve.
unique type Night { rig: Rig, planned: Int, nests: List<Nest> = [], dawn: Moment, rng: random.Rng }

fn Night.new(seed: Int) -> Night {
  var rng = random.new(seed)
  nests = rng.below(60)

  // Batteries run from too small for the reserve to ample, and many are only just large enough.
  spare = rng.between(-milliamp_hour, 5 * milliamp_hour)
  var rig = Rig.new(12h, u32(nests), reserve(nests, 12h) + spare, seed)
  rig.handheld.clock_error_ppm = rng.between(-1, 1) * 500
  rig.handheld.byte_error_rate = 0.002 * F64(rng.below(3))
  rig.handheld.command_loss_rate = 0.1 * F64(rng.below(3))
  rig.handheld.torn_write_rate = 0.1 * F64(rng.below(3))
  rig.handheld.stuck_nest_page = rng.below(20)
  rig.lateness = rng.below(3) * 370ms

  // A fast clock reaches dawn up to 22 s early.
  dawn = rig.handheld.time + 12h - 22s
  Night { rig, planned: nests, dawn, rng }
}

fn reserve(nests: Int, until_dawn: Duration) -> Int {
  nests * 76 * (idle_microamps + receiver_microamps) + max(until_dawn.seconds(), 0) * idle_microamps
}

fn Night.has_reserve(self) -> Bool {
  @rig.handheld.charge() >= reserve(max(@planned - @nests.size, 0), @dawn - @rig.handheld.time)
}

fn Night.wait(edit self, duration: Duration) {
  end = @rig.handheld.uptime() + duration
  while @rig.next_poll is some(next) and next + @rig.lateness <= end {
    @rig.handheld.sleep_until(next + @rig.lateness)
    if @rig.handheld.is_powered() { expect @has_reserve() }

    expect @rig.poll() is none
    expect @rig.handheld.is_powered() == @rig.driver.is_receiver_on()
  }

  @rig.handheld.sleep_until(end)
}

// The volunteer jumps 500 m at the moment of the press, so even one earlier position would show.
fn Night.mark(edit self) {
  @rig.handheld.place.latitude += 45_000
  pressed_at = @rig.handheld.time
  (outcome, took) = @rig.mark()
  expect took <= 76s
  @note_answer(outcome, pressed_at)
}

// The same goes for each start over, and the last few may come minutes after the press.
fn Night.mark_with_start_overs(edit self) {
  var left = if @rng.chance(0.1) { 300 } else { 1 + @rng.below(3) }
  @rig.begin_press()
  loop {
    @rig.handheld.place.latitude += 45_000
    pressed_at = @rig.handheld.time
    patience = if left == 0 {
      76s
    } else {
      @rng.below(if left > 3 { 2000 } else { 12_000 }) * 1ms
    }

    if @answer_within(patience) is some(outcome) { return @note_answer(outcome, pressed_at) }

    expect left > 0
    left -= 1
    @rig.start_over()
  }
}

fn Night.answer_within(edit self, patience: Duration) -> Outcome? {
  end = @rig.handheld.uptime() + patience
  loop {
    if @rig.poll() is some(outcome) { return outcome }
    next = (@rig.next_poll else panic("it slept before it answered")) + @rig.lateness
    @rig.handheld.sleep_until(min(next, end))
    if next > end { return none }
  }
}

fn Night.note_answer(edit self, outcome: Outcome, pressed_at: Moment) {
  if outcome is :marked(_, fix) | :not_saved(fix, _) {
    expect is_at(fix, @rig.handheld.place) and fix.error_cm <= 1500
  }

  if outcome is :marked(number, fix) {
    // A noisy line may leave the time to a reading from hours ago, or to none.
    time = @rig.driver.nest(number)?.time
    if time is some(known) { expect pressed_at - 25s < known < pressed_at + 25s }
    expect @nests.all(nest => nest.number < number)
    @nests.push(Nest { number, fix, time })
  }
}

// The volunteer is still at the last nest, unless a press has failed since.
fn Night.retake(edit self) {
  last = @nests.last() else return
  @rig.begin_retake(last.number) catch LowCharge {} { return }
  is_restless = @rng.chance(0.3)
  loop {
    outcome = @rig.poll()
    expect @has_reserve()
    if outcome is some(:retaken(fix, :replaced)) {
      expect is_at(fix, @rig.handheld.place)
      @nests[@nests.size - 1].fix = fix
    }

    if outcome is not none { return }
    if is_restless and @rng.chance(0.05) { @rig.start_over() }
    @rig.handheld.sleep_until((@rig.next_poll else panic("it slept on a retake")) + @rig.lateness)
  }
}

fn Night.strike_out(edit self) {
  if @nests.is_empty() or @rig.handheld.is_powered() { return }
  @rig.strike_out(@nests.remove(@rng.below(@nests.size)).number)
}

fn Night.step(edit self) {
  match @rng.below(14) {
    0 | 1 => @mark()
    2 => if @rig.next_poll is some(wakeup) {  // A press in the middle of the next refresh
      @wait(wakeup - @rig.handheld.uptime() + @rng.below(40_000) * 1ms)
      @mark()
    }
    3 | 4 => {
      covers: [Cover; 5] = [:open, :open, :palms, :forest, :only(u32.wrap(@rng.next()))]
      @rig.handheld.cover = covers[@rng.below(5)]
    }
    5 => @rig.lose_power(if @rng.chance(0.2) { 2h } else { 1m })
    6 => @rig.handheld.pages[@rng.below(32)][@rng.below(64)] ^= u8(1) << @rng.below(8)
    7 => @wait(@rng.below(30_000) * 1ms)
    8 | 9 => @retake()
    10 => if @rng.chance(0.3) { @strike_out() }
    11 => @mark_with_start_overs()
    else => @wait(@rng.below(1800) * 1s)
  }

  expect @rig.log() == @nests
}

test "the rules hold all night, whatever goes wrong" (seed: Int) {
  set_time_limit(120s)
  var night = Night.new(seed)
  while night.rig.handheld.time < night.dawn { night.step() }
}
