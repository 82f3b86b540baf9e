// Whole nights of bad luck. The simulator itself panics if expired or damaged data is loaded.

import nestfix { milliamp_hour }
import random
import /simulator { Cover, idle_microamps, receiver_microamps }
import ./rig { Rig, is_at }

// This keeps its own count of the nests, and its own idea of the reserve.
unique type Night { rig: Rig, nests_left: Int, dawn: Moment, rng: random.Rng }

fn Night.new(seed: Int) -> Night {
  var rng = random.new(seed)
  nests = rng.below(60)

  // Batteries run from too small for the reserve to ample, and many are only just large enough.
  spare = rng.between(-milliamp_hour, 5 * milliamp_hour)
  var rig = Rig.new(12h, u32(nests), reserve(nests, 12h) + spare, seed)
  rig.handheld.clock_error_ppm = rng.between(-1, 1) * 500
  rig.handheld.byte_error_rate = 0.002 * F64(rng.below(3))
  rig.handheld.command_loss_rate = 0.1 * F64(rng.below(3))
  rig.handheld.torn_write_rate = 0.1 * F64(rng.below(3))
  rig.lateness = rng.below(3) * 370ms

  // A fast clock reaches dawn up to 22 s early.
  dawn = rig.handheld.time + 12h - 22s
  Night { rig, nests_left: nests, dawn, rng }
}

fn reserve(nests: Int, until_dawn: Duration) -> Int {
  nests * 76 * (idle_microamps + receiver_microamps) + max(until_dawn.seconds(), 0) * idle_microamps
}

fn Night.wait(edit self, duration: Duration) {
  end = @rig.handheld.uptime() + duration
  while @rig.next_poll is some(next) and next + @rig.lateness <= end {
    @rig.handheld.sleep_until(next + @rig.lateness)
    if @rig.handheld.is_powered() {
      expect @rig.handheld.charge() >= reserve(@nests_left, @dawn - @rig.handheld.time)
    }

    expect @rig.poll() is none
    expect @rig.handheld.is_powered() == @rig.driver.is_receiver_on()
  }

  @rig.handheld.sleep_until(end)
}

// The volunteer jumps 500 m at the moment of the press, so even one earlier position would show.
fn Night.mark(edit self) {
  @rig.handheld.place.latitude += 45_000
  (outcome, took) = @rig.mark()
  expect took <= 76s
  if outcome is :marked(_, fix) | :not_saved(fix, _) {
    expect is_at(fix, @rig.handheld.place) and fix.error_cm <= 1500
  }

  if outcome is :marked(_, _) { @nests_left = max(@nests_left - 1, 0) }
}

fn Night.step(edit self) {
  match @rng.below(10) {
    0 | 1 => @mark()
    2 => if @rig.next_poll is some(wakeup) {  // A press in the middle of the next refresh
      @wait(wakeup - @rig.handheld.uptime() + @rng.below(40_000) * 1ms)
      @mark()
    }
    3 | 4 => {
      covers: [Cover; 5] = [:open, :open, :palms, :forest, :only(u32.wrap(@rng.next()))]
      @rig.handheld.cover = covers[@rng.below(5)]
    }
    5 => @rig.lose_power(if @rng.chance(0.2) { 2h } else { 1m })
    6 => @rig.handheld.pages[@rng.below(32)][@rng.below(64)] ^= u8(1) << @rng.below(8)
    7 => @wait(@rng.below(30_000) * 1ms)
    else => @wait(@rng.below(1800) * 1s)
  }
}

test "the rules hold all night, whatever goes wrong" (seed: Int) {
  set_time_limit(120s)
  var night = Night.new(seed)
  while night.rig.handheld.time < night.dawn { night.step() }
}
