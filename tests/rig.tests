// A driver on a simulated handheld, with the loop that a program would run.

import nestfix { Driver, Fix, Outcome }
import /hardware { OrbitMemory, Receiver, Uptime }
import /simulator { Handheld, Place }

pub unique data Rig {
  handheld: Handheld,
  driver: Driver,
  next_poll: Uptime? = 0s,
  lateness: Duration = 0s,
}

pub fn Rig.new() -> Rig {
  var handheld = Handheld.new(0)
  driver = with Receiver, OrbitMemory = edit handheld { Driver.new() }
  Rig { handheld, driver }
}

// A rig that has fresh orbit data, and is asleep.
pub fn Rig.warmed_up() -> Rig {
  var rig = Rig.new()
  _ = rig.mark()
  rig.wait(2m)
  rig
}

pub fn Rig.poll(edit self) -> Outcome? {
  now = @handheld.uptime()
  step = with Receiver, OrbitMemory = edit @handheld { @driver.poll(now) }
  @next_poll = step.next_poll
  step.outcome
}

pub fn Rig.wait(edit self, duration: Duration) {
  end = @handheld.uptime() + duration
  while @next_poll is some(next) and next + @lateness <= end {
    @handheld.sleep_until(next + @lateness)
    expect @poll() is none
  }

  @handheld.sleep_until(end)
}

// Presses the button, and returns the outcome and how long it took.
pub fn Rig.mark(edit self) -> (Outcome, Duration) {
  pressed_at = @handheld.uptime()
  @driver.press(pressed_at)
  (@answer(), @handheld.uptime() - pressed_at)
}

pub fn Rig.answer(edit self) -> Outcome {
  loop {
    if @poll() is some(outcome) { return outcome }
    next = @next_poll else panic("the driver went to sleep on a press")
    @handheld.sleep_until(next + @lateness)
  }
}

pub fn Rig.lose_power(edit self, outage: Duration) {
  @handheld.lose_power(outage)
  @driver = with Receiver, OrbitMemory = edit @handheld { Driver.new() }
  @next_poll = 0s
}

// True if the fix is within its own error of the place, on both axes.
pub fn is_at(fix: Fix, place: Place) -> Bool {
  max((fix.latitude - place.latitude).abs(), (fix.longitude - place.longitude).abs())
    <= fix.error_cm
}
