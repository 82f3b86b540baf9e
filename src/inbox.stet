// Finds the reports in the stream of bytes from the receiver.

must only panic explicitly

import ../hardware { Receiver }
import ./frames { Report }

const capacity = 512

// The bytes from `start` to `end` have been read, and not yet parsed.
pub type Inbox { buffer: [u8; capacity], start: Size, end: Size } where start <= end <= capacity

pub fn Inbox.new() -> Inbox { Inbox { buffer: [0; capacity], start: 0, end: 0 } }

// Reads more bytes, and returns how many there were. Call this once `next` has returned
// none, which leaves less than a frame in the buffer.
pub fn Inbox.fill(edit self) -> Size {
  kept = @end - @start
  @buffer.copy_items(@start, 0, kept)
  count = Receiver.read(edit @buffer[kept..])
  @start = 0
  @end = kept + count
  count
}

pub fn Inbox.unparsed(self) -> Size { @end - @start }

// Returns the next whole report. After a bad frame this moves on by just one byte, since a frame
// that lost some bytes overlaps the good one after it.
pub fn Inbox.next(edit self) -> Report? {
  claim if result is not none { @unparsed() < (old self).unparsed() }
  claim if result is not none { last frames.parse returned parsed and parsed == result }

  while @unparsed() >= 2 {
    if @buffer[@start] == frames.sync_byte
        and frames.report_kind(@buffer[@start + 1]) is some(kind) {
      if kind.size > @unparsed() { return none }
      if frames.parse(@buffer[@start..@start + kind.size]) is some(report) {
        @start += kind.size
        return report
      }
    }

    @start += 1
  }

  none
}
