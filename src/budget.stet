// Decides what the battery can spare for background work.

must not panic

import ../hardware { Uptime }
import ./mark { longest_mark }

// In microamp-seconds.
pub type Charge = Int

// While the receiver is on, the budget allows for this long between polls.
pub const longest_poll_gap = 1s

pub data Plan {
  nests: u32,           // How many nests to keep charge for in the whole night.
  dawn: Uptime,         // When the patrol ends.
  idle_microamps: u32,  // The most that the handheld draws on average, apart from the receiver.
  receiver_microamps: u32 = 25_000,
}

// How many nests are still expected, with `logged` of them in the log.
pub fn Plan.nests_left(self, logged: Size) -> u32 { u32(max(@nests - logged, 0)) }

// Enough to stay on until dawn, and to mark each nest that's left by the longest search allowed.
pub fn Plan.reserve(self, logged: Size, now: Uptime) -> i128 {
  i128(@nests_left(logged)) * @cost_of(longest_mark + longest_poll_gap)
    + drawn(@idle_microamps, max(@dawn - now, 0s))
}

// True if the receiver can be on for `duration` without touching the reserve.
pub fn Plan.can_spare(self, duration: Duration, charge: Charge, logged: Size, now: Uptime) -> Bool {
  claim if result and duration >= 1s { @survives_a_second(charge, logged, now) }

  // It only refuses a second that's short of the reserve, or within a second's idling of it.
  claim if duration == 1s and @survives_a_second(charge - @idle_microamps, logged, now) { result }

  charge - @cost_of(duration) >= @reserve(logged, now)
}

fn Plan.cost_of(self, duration: Duration) -> i128 {
  drawn(Int(@idle_microamps) + @receiver_microamps, duration)
}

fn drawn(microamps: Int, duration: Duration) -> i128 {
  i128(microamps) * duration.micros().ceil_div(1_000_000)
}

// After another second with the receiver on, `charge` still covers 76 s of it for each nest that's
// not yet logged, and idling until dawn. This is in microamp-microseconds, so nothing is rounded.
pub spec fn Plan.survives_a_second(self, charge: Int, logged: Int, now: Uptime) -> Bool {
  nests = if @nests > logged { @nests - logged } else { 0 }
  powered = (1 + 76 * nests) * (Int(@idle_microamps) + @receiver_microamps) * 1_000_000
  idle = max(@dawn.micros() - now.micros(), 0) * @idle_microamps
  charge * 1_000_000 >= powered + idle
}
