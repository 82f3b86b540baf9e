// Drives a satellite receiver, to mark turtle nests with as little powered time as possible.
//
// The driver never waits. Call `press` when the button is pressed, and call `poll` right after that
// and whenever the last poll asked for it. The ports in hardware.stet reach the handheld.

pub module

must not panic

import ./hardware { OrbitMemory, Receiver, Uptime }
import ./src/average
import ./src/frames { Report, Search, satellites_for_position }
import ./src/mark { Mark }
import ./src/orbits { Orbits }
import ./src/session { Session }
import ./src/sky_clock { SkyClock }

pub type Longitude = frames.Longitude

pub type Latitude = frames.Latitude

pub type Fix = average.Fix
pub type Quality = average.Quality
pub type Satellite = frames.Satellite

// The receiver reports once a second. Polling more often lets us turn it off soon after a report.
const poll_interval = 250ms

// A warm start that hasn't finished by now needs satellites that only a full search can find.
const warm_start_time = 6s

// This is over a minute of reports. Any more wait for the next poll, so a noisy line can't hang
// one.
const bytes_per_poll = 8192

// How a press ended. `no_sky` means that too few satellites can be heard here, `timed_out` that
// they kept fading, and `no_answer` that the receiver isn't working.
pub type Outcome = marked(Fix) | no_sky | timed_out | no_answer

// `next_poll` is none if there's nothing to do until the next press.
pub data Step { outcome: Outcome?, next_poll: Uptime? }

pub data AlreadyMarking {}

AlreadyMarking is Shown {
  fn text(self) -> Text { "the last press hasn't been answered yet" }
}

pub unique type Driver {
  orbits: Orbits,
  clock: SkyClock? = none,   // This is none until a satellite has given the time.
  session: Session? = none,  // This is none while the receiver is off.
  mark: Mark? = none,
}

// Starts the driver with whatever orbit data has survived in the memory.
pub fn Driver.new() -> Driver uses Receiver, OrbitMemory {
  Receiver.set_power(false)  // A reset of the processor alone may have left it on.
  Driver { orbits: Orbits.restore() }
}

// Turns the receiver off, and drops any press that hasn't been answered.
pub fn Driver.stop(take self) uses Receiver { Receiver.set_power(false) }

// When a satellite's saved orbit data expires, or none if it has no undamaged data.
pub fn Driver.orbit_expiry(self, satellite: Satellite) -> Moment? { @orbits.expiry(satellite) }

// Begins marking a nest. Poll next, and one of the polls that follow will return the outcome.
pub fn Driver.press(edit self, now: Uptime) fails AlreadyMarking {
  claim fails == (old @mark is not none)
  claim if succeeds {
    @mark is some(mark) and mark.pressed_at == now and mark.positions().is_empty()
  }

  if @mark is not none { fail AlreadyMarking {} }
  @mark = Mark.new(now)
}

// Does whatever is due. Polling early does no harm.
pub fn Driver.poll(edit self, now: Uptime) -> Step uses Receiver, OrbitMemory {
  @listen(now)
  outcome = @outcome(now)
  if outcome is not none { @mark = none }

  if @mark is some(mark) {
    @run(@search_for(mark, now), now)
    return Step { outcome, next_poll: now + poll_interval }
  }

  if @session.take() is not none { Receiver.set_power(false) }
  Step { outcome, next_poll: none }
}

fn Driver.listen(edit self, now: Uptime) {
  edit session = @session else return

  var allowance = bytes_per_poll
  while allowance > 0 {
    count = session.fill()
    if count == 0 { return }
    allowance -= count

    while session.next_report(now) is some(report) {
      match report {
        :status(status) => if status.time is some(time) {
          read_at = session.earliest(status.stamp_ms, now) else continue
          @clock = SkyClock { time, read_at }
        }
        :position(position) => if edit @mark is some(mark) {
          measured_at = session.earliest(position.stamp_ms, now) else continue
          mark.offer(position, measured_at)
        }
        :orbit(orbit) => @orbits.save(orbit)
      }
    }
  }
}

// How the press ends, or none if there's no press or it's worth going on.
fn Driver.outcome(self, now: Uptime) -> Outcome? {
  mark = try @mark
  setback = @setback(mark, now)
  if setback is none and not mark.has_enough() { return none }

  // A few positions are better than none, and their quality says how far to trust them.
  if mark.fix() is some(fix) { :marked(fix) } else { setback }
}

fn Driver.setback(self, mark: Mark, now: Uptime) -> Outcome? {
  if now >= mark.deadline() { return :timed_out }

  session = try @session
  if session.is_unresponsive(now) { return :no_answer }
  if session.is_hopeless(mark.pressed_at, now) { :no_sky } else { none }
}

fn Driver.search_for(self, mark: Mark, now: Uptime) -> Search {
  can_start_warm = @orbits_last_for(satellites_for_position, now) > 0s
  if can_start_warm and now - mark.pressed_at < warm_start_time {
    :warm_start
  } else {
    :full_search
  }
}

fn Driver.orbits_last_for(self, count: Int, now: Uptime) -> Duration {
  clock = @clock else return 0s
  @orbits.lasts_for(count, clock.latest(now))
}

// Has the receiver on, searching, and holding all the orbit data that's known to be good.
fn Driver.run(edit self, search: Search, now: Uptime) {
  if @session is none {
    @session = Session.start(now)
    @listen(now)  // This clears the line before the first report can arrive.
  }

  edit session = @session else return
  if @clock is some(clock) { session.load(edit @orbits, clock.latest(now)) }
  session.ask_for(search, now)
}
