// Collects the positions for one press of the button, or one retake.

must not panic

import ../hardware { Uptime }
import ./average { Fix, max_positions }
import ./frames { Position }

// This covers a full search, a download that has to start again once or twice, and the averaging.
pub const longest_mark = 75s

// The press may have come this long after the uptime that was read for it.
const clock_tick = 1ms

const unused = Position { stamp_ms: 0, latitude: 0, longitude: 0, error_cm: 1, satellites: 4 }

pub type Mark {
  pub readonly pressed_at: Uptime,  // When it was made, or last started over.
  pub readonly retaken: Int?,       // The nest's number, or none if it's a new nest.
  slots: [Position; max_positions],
  count: Size,
} where count <= max_positions

pub fn Mark.new(pressed_at: Uptime, retaken: Int? = none) -> Mark {
  claim result.pressed_at == pressed_at and result.positions().is_empty()
  claim result.retaken == retaken

  Mark { pressed_at, retaken, slots: [unused; max_positions], count: 0 }
}

pub fn Mark.positions(self) -> [Position] { @slots[..@count] }

pub fn Mark.deadline(self) -> Uptime { @pressed_at + longest_mark }

// Keeps a position if it belongs to this press. `measured_at` is the earliest that its measurement
// can have begun. After the deadline, the volunteer may have walked on.
pub fn Mark.offer(edit self, position: Position, measured_at: Uptime) {
  // A position from before the press is never kept, and a timely one is while there's room.
  claim if measured_at <= @pressed_at { identical(self, old self) }
  claim if @pressed_at + 1ms < measured_at < @pressed_at + 75s and old @count < 10 {
    @positions() == (old self).positions() + [position]
  }

  if measured_at - @pressed_at < clock_tick or measured_at > @deadline() { return }
  if @count == max_positions { return }

  @slots[@count] = position
  @count += 1
}

pub fn Mark.fix(self) -> Fix? {
  // Nothing but the positions that were kept goes into the fix.
  claim if @positions().is_empty() { result is none } else { result == average.of(@positions()) }

  if @count == 0 { none } else { average.of(@positions()) }
}

pub fn Mark.has_enough(self) -> Bool { @count == max_positions or @fix()?.quality == :good }
