// Keeps the satellites' time while the receiver is off.

must not panic

import ../hardware { Uptime }

// The receiver reported `time`, in whole seconds, no earlier than the uptime `read_at`.
pub data SkyClock { time: Moment, read_at: Uptime }

// The most that two clocks can disagree about a length of time, if each is right to 0.05%.
pub fn max_drift(elapsed: Duration) -> Duration { elapsed / 1000 }

// The latest that the satellites' time can be. Expiry is judged by this, so that a slow clock can't
// make old data look fresh.
pub fn SkyClock.latest(self, now: Uptime) -> Moment {
  elapsed = now - @read_at
  @time + (1s + elapsed + max_drift(elapsed))
}

expect SkyClock { time: Moment.epoch(), read_at: 5s }.latest(1005s) == Moment.epoch() + 1002s
