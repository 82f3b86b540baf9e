// Decides when to refresh the orbit data.

must not panic

import ../hardware { Uptime }

// Two more than a position needs, since some will be behind trees.
pub const satellites_wanted = 6

pub const longest_refresh = 60s

// A refresh is due this long before the data runs low, which leaves time for two retries.
const lead = 18m

pub const shortest_rest = 5m
const longest_rest = 20m

type Rest = Duration where shortest_rest <= it <= longest_rest

// When a refresh is due, if the data runs low after `life`. It's none if that's not before dawn.
pub fn due_at(life: Duration, dawn: Uptime?, now: Uptime) -> Uptime? {
  if dawn is some(end) and now + life >= end { none } else { now + max(life - lead, 0s) }
}

// How things stood when a refresh ended.
pub data Ending { is_still_due: Bool, has_downloaded: Bool }

pub type Schedule {
  pub readonly started_at: Uptime? = none,  // This is none unless a refresh is running.
  pub readonly rests_until: Uptime = 0s,
  next_rest: Rest = shortest_rest,
  awaits_sky: Bool = false,  // The last try found nothing to download.
}

pub fn Schedule.new() -> Schedule { Schedule {} }

pub fn Schedule.start(edit self, now: Uptime) { @started_at = now }

// Each refresh that falls short doubles the rest after the next, so little is spent in a forest.
pub fn Schedule.finish(edit self, ending: Ending, now: Uptime) {
  rest: Rest = if ending.is_still_due { @next_rest } else { shortest_rest }
  @started_at = none
  @awaits_sky = not ending.has_downloaded
  @rests_until = now + rest
  @next_rest = if ending.is_still_due { min(rest * 2, longest_rest) } else { shortest_rest }
}

// For when a press has left data that runs low after `life`. If that's too fresh for a refresh to
// be due, the rests begin again, as after one that worked.
pub fn Schedule.note_data(edit self, life: Duration, dawn: Uptime, now: Uptime) {
  // A dawn that has passed would make any data seem fresh enough.
  coming_dawn: Uptime? = if now < dawn { dawn } else { none }
  if due_at(life, coming_dawn, now) != now {
    @rests_until = min(@rests_until, now + shortest_rest)
    @next_rest = shortest_rest
  }
}

// For when a press has just shown that a refresh here would be wasted.
pub fn Schedule.postpone(edit self, now: Uptime) {
  @started_at = none
  @awaits_sky = true
  @rests_until = max(@rests_until, now + shortest_rest)
}

// For when a press has just shown that a refresh here would work.
pub fn Schedule.note_open_sky(edit self) {
  if @awaits_sky { @rests_until = 0s }
}
