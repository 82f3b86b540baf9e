// Keeps the satellites' time while the receiver is off.

must not panic

import ../hardware { Uptime }

// The most that two clocks can disagree about a length of time, if each is right to 0.05%.
fn max_drift(elapsed: Duration) -> Duration { elapsed / 1000 }

// The least that one clock can count while another counts `elapsed`.
pub fn at_least(elapsed: Duration) -> Duration { elapsed - max_drift(elapsed) }

// The receiver reported `time`, in whole seconds, no earlier than the uptime `read_at`.
pub data Reading { time: Moment, read_at: Uptime }

// Readings are compared by counting each back to an uptime of 0.
fn Reading.at_startup(self) -> Moment { @time - at_least(@read_at) }

// The time comes from the newest reading, so that the allowance for drift doesn't pile up. `floor`
// is the time at startup by the readings that are trusted, which later ones mustn't fall behind.
pub type SkyClock { newest: Reading, floor: Moment }

pub fn SkyClock.new(first: Reading) -> SkyClock {
  SkyClock { newest: first, floor: first.at_startup() }
}

// Follows a reading, unless the uptime shows that it's too early, which would revive expired data.
pub fn SkyClock.correct(edit self, reading: Reading) {
  if reading.at_startup() + 1s < @floor { return }

  // It takes two readings in a row to raise the floor. Otherwise one that was too late would make
  // all the true ones after it look too early.
  @floor = max(@floor, min(@newest.at_startup(), reading.at_startup()))
  @newest = reading
}

// The latest that the satellites' time can be. Expiry is judged by this, so that a slow clock can't
// make old data look fresh.
pub fn SkyClock.latest(self, now: Uptime) -> Moment {
  elapsed = now - @newest.read_at
  @newest.time + (1s + elapsed + max_drift(elapsed))
}
