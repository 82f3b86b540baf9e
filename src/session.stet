// One stretch of time for which the receiver is on, and what it has reported so far.

must only panic explicitly

import ../hardware { Receiver, Uptime }
import ./budget { longest_poll_gap }
import ./frames { Report, SatelliteSet, Search, Status, satellites_for_position }
import ./inbox { Inbox }
import ./orbits { Orbits, lasts_until, load_margin }
import ./sky_clock { SkyClock }

// A full search has found all that it can, and read the time, within 12 s.
const sweep_time = 15s

// Reports and signals may drop out for this long before we give up on them.
const patience = 5s

// Until the receiver has been on this long, all that was loaded will outlast the next poll,
// whatever the clock says by then. The last second is for drift.
const safe_time = load_margin - longest_poll_gap - 1s

// This is over a minute of reports. The rest wait, so that a noisy line can't hang a poll.
pub const bytes_per_poll = 8192

pub type Session {
  pub readonly powered_at: Uptime,
  pub readonly first_expiry: Moment? = none,  // Of all the orbit data, loaded or downloaded.
  inbox: Inbox = Inbox.new(),
  is_line_clear: Bool = false,
  search: Search? = none,
  held: SatelliteSet = 0,
  strong: SatelliteSet = 0,
  downloaded: SatelliteSet = 0,
  asked_at: Uptime,      // When the search was last asked for.
  answered_at: Uptime,   // When the receiver last said that it was searching.
  promising_at: Uptime,  // When it last heard enough satellites to get a position.
}
  // Nothing that was read before the line was clear is kept.
  claim @is_line_clear or @inbox.unparsed() == 0

pub fn Session.start(now: Uptime) -> Session {
  claim result.is_line_clear == (Receiver.read returned 0)

  Receiver.set_power(true)
  var session = Session { powered_at: now, asked_at: now, answered_at: now, promising_at: now }

  // The line is cleared now, before the first report can arrive.
  var allowance = bytes_per_poll
  while allowance > 0 {
    count = session.fill()
    if count == 0 { break }
    allowance -= count
  }

  session
}

// Reads more bytes, and returns how many. Until the line has been empty once they're dropped, since
// a position that's left from an earlier session would have a stamp that looks new.
pub fn Session.fill(edit self) -> Size {
  // Only a read that had room, and found nothing, shows that the line is clear.
  claim @is_line_clear == (old @is_line_clear or Receiver.read returned 0)
  claim before Receiver.read(buffer) { old @is_line_clear or buffer.size > 0 }
  claim if not old @is_line_clear { @unparsed() == 0 }

  count = @inbox.fill()
  if count == 0 { @is_line_clear = true }
  if not @is_line_clear { @inbox = Inbox.new() }
  count
}

// `saved` has the satellites whose data is in the memory, and may still be loaded.
pub fn Session.next_report(edit self, saved: SatelliteSet, now: Uptime) -> Report? {
  claim if result is not none { @unparsed() < (old self).unparsed() }
  claim last Inbox.next returned parsed and parsed == result
  claim if not old @is_line_clear { result is none and not @is_line_clear }

  report = try @inbox.next()
  match report {
    :status(status) => @note(status, saved, now)
    :orbit(orbit) => {
      @downloaded |= frames.only(orbit.satellite)
      @note_expiry(orbit.expires)
    }
    :position(_) => {}
  }

  report
}

pub fn Session.unparsed(self) -> Size { @inbox.unparsed() }

// The receiver's word replaces our own record, so a command that was lost gets sent again.
fn Session.note(edit self, status: Status, saved: SatelliteSet, now: Uptime) {
  @search = status.search
  @held = status.held
  @strong = status.strong
  if status.search is not none { @answered_at = now }

  useful = (status.heard & (status.held | saved)) | status.strong
  if useful.count_ones() >= satellites_for_position { @promising_at = now }
}

// The earliest uptime that a stamp can stand for. This doesn't depend on when the report was read,
// so one that has waited in a buffer can't pass for new. It's none if the stamp is in the future.
pub fn Session.earliest(self, stamp_ms: u32, now: Uptime) -> Uptime? {
  claim if result is some(uptime) {
    uptime <= now and uptime.micros() <= @powered_at.micros() + stamp_ms * 999
  }

  uptime = @powered_at + sky_clock.at_least(Int(stamp_ms) * 1ms)
  if uptime <= now { uptime } else { none }
}

pub fn Session.load(edit self, edit orbits: Orbits, time: Moment) {
  claim every Receiver.write(frame) returned _ { lasts_until(frame, @first_expiry) }
  claim @remembers(old @first_expiry)

  loaded = orbits.load(@held, time)
  @held = loaded.held
  if loaded.first_expiry is some(expires) { @note_expiry(expires) }
}

fn Session.note_expiry(edit self, expires: Moment) {
  @first_expiry = min(@first_expiry else expires, expires)
}

// True if the receiver has been on so long that some of its data could expire by the next poll.
pub fn Session.is_outliving_data(self, clock: SkyClock, now: Uptime) -> Bool {
  now - @powered_at >= safe_time
    and @first_expiry is some(expires)
    and expires <= clock.latest(now + longest_poll_gap)
}

pub fn Session.ask_for(edit self, search: Search, now: Uptime) {
  claim before Receiver.write(frame) { frame.size == 6 }

  if @search == search { return }

  Receiver.write(frames.command(search))
  @search = search
  @asked_at = now
}

pub fn Session.is_unresponsive(self, now: Uptime) -> Bool { now - @answered_at >= patience }

fn Session.has_swept(self, now: Uptime) -> Bool {
  @search == :full_search and now - @asked_at >= sweep_time
}

// True if a full search hears too few satellites for more waiting to bring a position. A sweep from
// before the press doesn't count, since the handheld may have been somewhere else.
pub fn Session.is_hopeless(self, pressed_at: Uptime, now: Uptime) -> Bool {
  @has_swept(now) and now - pressed_at >= sweep_time and now - @promising_at >= patience
}

pub fn Session.has_downloaded_any(self) -> Bool { @downloaded != 0 }

// True if a full search has found no strong signal that's still to be downloaded from.
pub fn Session.has_downloaded_all(self, now: Uptime) -> Bool {
  @has_swept(now) and (@strong & ~@downloaded) == 0
}

pub fn Session.has_open_sky(self) -> Bool { @strong.count_ones() >= satellites_for_position }

pub spec fn Session.remembers(self, expiry: Moment?) -> Bool {
  if expiry is some(expires) { @first_expiry is some(first) and first <= expires } else { true }
}
