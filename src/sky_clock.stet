// Keeps the satellites' time while the receiver is off.

must not panic

import ../hardware { Uptime }
import ./frames { SkyTime }

// The most that two clocks can disagree about a length of time, if each is right to 0.05%.
fn max_drift(elapsed: Duration) -> Duration { elapsed / 1000 }

// The least that one clock can count while another counts `elapsed`.
pub fn at_least(elapsed: Duration) -> Duration { elapsed - max_drift(elapsed) }

// The receiver reported `time`, in whole seconds, no earlier than the uptime `read_at`.
pub data Reading { time: SkyTime, read_at: Uptime }

// Readings are compared by counting each back to an uptime of 0.
fn Reading.at_startup(self) -> Moment { @time - at_least(@read_at) }

// The time comes from the newest reading, so that the allowance for drift doesn't pile up. `floor`
// is the time at startup by the readings that are trusted, which later ones mustn't fall behind.
pub type SkyClock { pub readonly newest: Reading, floor: Moment }
  claim @newest.at_startup() + 1s >= @floor

pub fn SkyClock.new(first: Reading) -> SkyClock {
  claim result.newest == first and result.keeps_up_with(first)

  SkyClock { newest: first, floor: first.at_startup() }
}

// Follows a reading, unless the uptime shows that it's too early, which would revive expired data.
pub fn SkyClock.correct(edit self, reading: Reading) {
  // It keeps up with all that it did before, and with one of any two readings in a row.
  claim every known: Reading {
    if (old self).keeps_up_with(known) { @keeps_up_with(known) }
  }

  claim @keeps_up_with(reading) or @keeps_up_with(old @newest)

  // A reading is only ignored if the clock is already past it.
  claim @newest == reading or (identical(self, old self) and (old self).keeps_up_with(reading))

  if reading.at_startup() + 1s < @floor { return }

  // It takes two readings in a row to raise the floor. Otherwise one that was too late would make
  // all the true ones after it look too early.
  @floor = max(@floor, min(@newest.at_startup(), reading.at_startup()))
  @newest = reading
}

// The latest that the satellites' time can be. Expiry is judged by this, so that a slow clock can't
// make old data look fresh.
pub fn SkyClock.latest(self, now: Uptime) -> Moment {
  // It's never behind if the newest reading is true.
  claim if @newest.read_at <= now <= century { @newest.is_not_past(result, now) }

  // For 20 hours after a true reading that it keeps up with, no false ones can cost it two minutes.
  claim every known: Reading {
    if @keeps_up_with(known) and known.is_recent(now) and @newest.read_at <= now {
      known.is_not_past(result + 2m, now)
    }
  }

  elapsed = now - @newest.read_at
  @newest.time + (1s + elapsed + max_drift(elapsed))
}

// Our best estimate of the satellites' time at an uptime, which may be before the newest reading.
pub fn SkyClock.time_at(self, uptime: Uptime) -> Moment {
  @newest.time + (uptime - @newest.read_at)
}

// Arithmetic on times is clamped after thousands of years, so claims stop well short of that.
pub const century = 24h * 36_525

// True if the clock will never fall behind this reading by more than drift can explain.
pub spec fn SkyClock.keeps_up_with(self, reading: Reading) -> Bool {
  reading.at_startup() <= @floor
}

// If this reading is true, the real time at the uptime `now` isn't past `limit`, even if almost a
// second was rounded off and the uptime has run 0.05% slow.
pub spec fn Reading.is_not_past(self, limit: Moment, now: Uptime) -> Bool {
  real_micros = limit.micros() - (@time.micros() + 999_999)
  real_micros * 9995 >= (now.micros() - @read_at.micros()) * 10_000
}

pub spec fn Reading.is_recent(self, now: Uptime) -> Bool {
  @read_at <= now <= min(@read_at + 20h, century)
}
