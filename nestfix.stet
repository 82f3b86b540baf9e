// Drives a satellite receiver, to mark turtle nests with as little powered time as possible.
//
// The driver never waits. Call `press` when the button is pressed, and call `poll` right after that
// and whenever the last poll asked for it. The ports in hardware.stet reach the handheld.

pub module

// This spells out the rules that the claims below name.
part src/promises

// The stricter line would cover the ports' providers too, and the simulator panics on purpose.
// bench/main.stet claims that the driver itself never does.
must only panic explicitly

import ./hardware { NestMemory, OrbitMemory, Receiver, Uptime }
import ./src/average
import ./src/budget { longest_poll_gap }
import ./src/frames { Report, SatelliteSet, Search, satellites_for_position }
import ./src/journal { Preparation }
import ./src/mark { Mark, longest_mark }
import ./src/nest_log { NestLog }
import ./src/orbits { Orbits, lasts_until }
import ./src/retake
import ./src/schedule { Ending, Schedule, longest_refresh, satellites_wanted, shortest_rest }
import ./src/session { Session, bytes_per_poll }
import ./src/sky_clock { Reading, SkyClock }

pub type Plan = budget.Plan
pub type Charge = budget.Charge
pub type Fix = average.Fix
pub type Quality = average.Quality
pub type Nest = nest_log.Nest
pub type Nests = nest_log.Nests
pub type NotSaved = nest_log.NotSaved
pub type NoSuchNest = nest_log.NoSuchNest
pub type Verdict = retake.Verdict
pub type Latitude = frames.Latitude
pub type Longitude = frames.Longitude
pub type Satellite = frames.Satellite

pub const milliamp_hour: Charge = 3_600_000

// The receiver reports once a second. Polling more often lets us turn it off soon after a report.
const poll_interval = 250ms

// A warm start that hasn't finished by now needs satellites that only a full search can find.
const warm_start_time = 6s

// How a press or a retake ended.
pub type Outcome =
  | marked(Int, Fix)  // The fix is saved, as the nest with this number.
  | not_saved(Fix, NotSaved)
  | retaken(Fix, Verdict)
  | no_sky         // Too few satellites can be heard here.
  | timed_out      // They kept fading.
  | no_answer      // The receiver isn't working.
  | out_of_charge  // A retake no longer fits above the reserve. A press never gets this.

// `next_poll` is none if there's nothing to do until the next press.
pub data Step { outcome: Outcome?, next_poll: Uptime? }

pub data AlreadyMarking {}

AlreadyMarking is Shown {
  fn text(self) -> Text { "the last press or retake hasn't been answered yet" }
}

pub data NotMarking {}

NotMarking is Shown {
  fn text(self) -> Text { "no press or retake is waiting for its answer" }
}

pub data LowCharge {}

LowCharge is Shown {
  fn text(self) -> Text { "the charge that's left is needed for the rest of the night" }
}

pub unique type Driver {
  pub plan: Plan,                           // The driver never changes this. Poll after you do.
  pub readonly latest_uptime: Uptime = 0s,  // A clock that ran backward would revive expired data.
  orbits: Orbits,
  log: NestLog,
  schedule: Schedule = Schedule.new(),
  clock: SkyClock? = none,   // This is none until a satellite has given the time.
  session: Session? = none,  // This is none while the receiver is off.
  mark: Mark? = none,
}
  claim if @clock is some(clock) { clock.newest.read_at <= @latest_uptime }
  claim if @session is some(session) { session.powered_at <= @latest_uptime }

  // A nest stays in the log while it's being retaken.
  claim if @mark?.retaken is some(number) { @log.get(number) is not none }

  // Every position that a press holds was measured after it, even if the stamps run 0.1% fast.
  claim if @mark is some(mark) {
    every position in mark.positions() {
      @session is some(session)
        and mark.pressed_at.micros() < session.powered_at.micros() + position.stamp_ms * 999
    }
  }

// Starts the driver with whatever orbit data and nests have survived in the memories. Poll next.
pub fn Driver.new(plan: Plan) -> Driver uses Receiver, OrbitMemory, NestMemory {
  claim last Receiver.set_power(is_on) returned _ and not is_on
  claim not result.is_receiver_on() and not result.is_marking() and result.plan == plan
  claim result.is_on_schedule()
  claim never uses Receiver.write
  claim terminates

  Receiver.set_power(false)  // A reset of the processor alone may have left it on.
  Driver { plan, orbits: Orbits.restore(), log: NestLog.restore() }
}

// Turns the receiver off, and drops any press or retake that hasn't been answered.
pub fn Driver.stop(take self) uses Receiver {
  claim last Receiver.set_power(is_on) returned _ and not is_on
  claim never uses Receiver.write

  Receiver.set_power(false)
}

// True while a press or a retake awaits its answer.
pub fn Driver.is_marking(self) -> Bool { @mark is not none }

pub fn Driver.is_receiver_on(self) -> Bool { @session is not none }

// When a satellite's saved orbit data expires, or none if it has no undamaged data.
pub fn Driver.orbit_expiry(self, satellite: Satellite) -> Moment? { @orbits.expiry(satellite) }

// Lists the nests in the log, in the order of their numbers.
pub fn Driver.nests(self) -> Nests { @log.nests() }

pub fn Driver.nest(self, number: Int) -> Nest? { @log.get(number) }

// How many more nests the reserve covers.
pub fn Driver.reserved_nests(self) -> u32 { @plan.nests_left(@log.size()) }

// Begins marking a nest. Poll next, and one of the polls that follow will return the outcome.
pub fn Driver.press(edit self, now: Uptime) fails AlreadyMarking uses nothing {
  require now >= @latest_uptime

  claim fails == (old @mark is not none)
  claim if succeeds {
    @mark is some(mark)
      and mark.pressed_at == now
      and mark.positions().is_empty()
      and mark.retaken is none
  }

  claim if (old self).is_on_schedule() and (old self).is_prompt(now) { @is_on_schedule() }
  claim @plan == old @plan and identical(@log, old @log)

  if @mark is not none { fail AlreadyMarking {} }
  @latest_uptime = now
  @mark = Mark.new(now)
}

// Begins measuring a nest afresh. Poll next, as for a press.
pub fn Driver.retake(edit self, number: Int, now: Uptime, charge: Charge)
    fails AlreadyMarking | NoSuchNest | LowCharge uses nothing {
  require now >= @latest_uptime

  spec is_affordable = charge
    >= (old @plan).reserve((old @log).size(), now)
      + 76 * (Int(old @plan.idle_microamps) + old @plan.receiver_microamps)

  claim succeeds == (not (old self).is_marking() and @nest(number) is not none and is_affordable)
  claim if fails { identical(self, old self) }
  claim if succeeds {
    @mark is some(mark)
      and mark.pressed_at == now
      and mark.positions().is_empty()
      and mark.retaken == number
  }

  claim if (old self).is_on_schedule() and (old self).is_prompt(now) { @is_on_schedule() }
  claim @plan == old @plan and identical(@log, old @log)

  if @is_marking() { fail AlreadyMarking {} }
  if @nest(number) is none { fail NoSuchNest { number } }
  if not @can_spare(longest_mark + longest_poll_gap, charge, now) { fail LowCharge {} }
  @latest_uptime = now
  @mark = Mark.new(now, number)
}

// Has the press or retake that's waiting count as made now, and drops its positions so far. The
// receiver stays on. Poll next, as for a press.
pub fn Driver.start_over(edit self, now: Uptime) fails NotMarking uses nothing {
  require now >= @latest_uptime

  claim succeeds == (old self).is_marking()
  claim if fails { identical(self, old self) }
  claim if succeeds {
    @mark is some(mark)
      and mark.pressed_at == now
      and mark.positions().is_empty()
      and mark.retaken == (old @mark)?.retaken
      and identical(self, Driver { ..old self, latest_uptime: now, mark: @mark })
  }

  dropped = @mark else fail NotMarking {}
  @latest_uptime = now
  @mark = Mark.new(now, dropped.retaken)
}

// Removes a nest that was marked by mistake. Its share goes back to the reserve, so poll next.
pub fn Driver.strike_out(edit self, number: Int) fails AlreadyMarking | NoSuchNest | NotSaved
    uses NestMemory {
  claim (fails AlreadyMarking) == (old self).is_marking()
  claim identical(self, Driver { ..old self, log: @log })
  claim if was_log_complete() { @log.last_number() == (old @log).last_number() }
  claim if fails and was_log_complete() { @log.is_same_as(old @log) }
  claim if succeeds { @nest(number) is none }
  claim if succeeds and was_log_complete() { @log.agrees_with(old @log, except: number) }

  claim terminates

  if @is_marking() { fail AlreadyMarking {} }

  // Preparing may correct the log. This check keeps a nest that wasn't listed from being struck out
  // as it turns up, and the log's own is for a listed nest that turns out to have been removed.
  if @nest(number) is none { fail NoSuchNest { number } }
  preparation = @log.prepare()
  @log.strike_out(preparation, number)
}

// Empties the log, and the numbering carries on. The reserve covers the whole plan again, so set
// the plan's dawn and poll next.
pub fn Driver.start_new_night(edit self) fails AlreadyMarking | NotSaved uses NestMemory {
  claim (fails AlreadyMarking) == (old self).is_marking()
  claim identical(self, Driver { ..old self, log: @log })
  claim if was_log_complete() { @log.last_number() == (old @log).last_number() }
  claim if fails and was_log_complete() { @log.is_same_as(old @log) }
  claim if succeeds {
    every number: Int { @nest(number) is none }
  }

  claim terminates

  if @is_marking() { fail AlreadyMarking {} }
  preparation = @log.prepare()
  @log.start_new_night(preparation)
}

// Does whatever is due. `charge` is the least that may be left in the battery. Polling early does
// no harm, but while the receiver is on, the reserve relies on a poll at least once a second.
pub fn Driver.poll(edit self, now: Uptime, charge: Charge) -> Step
    uses Receiver, OrbitMemory, NestMemory {
  require now >= @latest_uptime

  // A position is dated by when the receiver measured it, and never by when it was read.
  claim before Mark.offer(_, position, measured_at) {
    measured_at.micros() <= (old self).powered_since(now).micros() + position.stamp_ms * 999
  }

  // Expired data is never loaded, since only `load` sends any, and it's given a time that's safe.
  // Nor is the receiver left on until what was loaded expires.
  claim never uses Receiver.write except [Orbits.load, Session.ask_for]
  claim before Orbits.load(_, _, time) { is_safe_to_load_at(time, old self, now) }
  claim @remembers_true_times(old self)
  claim @tracks_first_expiry(old self, now)
  claim @drops_data_before_expiry(old self, now)

  claim @keeps_reserve(old self, result, charge, now)
  claim @changes_log_as_answered(old self, result.outcome)
  claim @answers_once_in_time(old self, result.outcome, now)
  claim @is_only_on_when_needed(old self, now)
  claim terminates

  @latest_uptime = now
  @log.undo_refused()

  saved = @orbits.maybe_loadable(@clock?.latest(now))
  if @is_marking() { @orbits.read_others(saved) }
  @listen(saved, now)

  outcome = @answer(now, charge)
  if outcome is some(given) { @reschedule_after(given, now) }

  if @mark is some(mark) {
    @run(@search_for(mark, now), now)
  } else if @keep_refreshing(now, charge) {
    @run(:full_search, now)
  } else {
    if @session.take() is not none { Receiver.set_power(false) }
    return Step { outcome, next_poll: @next_wakeup(now) }
  }

  Step { outcome, next_poll: now + poll_interval }
}

// Takes in the receiver's reports. `saved` has the satellites whose data may still be loaded.
fn Driver.listen(edit self, saved: SatelliteSet, now: Uptime) {
  proved require now == @latest_uptime

  spec powered_at = (old self).powered_since(now)

  claim before Mark.offer(_, position, _) {
    last Session.next_report returned some(:position(reported)) and reported == position
  }

  // The clock is given the time in a status, dated by its stamp and never by when it was read.
  claim before SkyClock.new(reading) { is_from_last_status(reading, powered_at) }
  claim before SkyClock.correct(_, reading) { is_from_last_status(reading, powered_at) }

  claim @remembers_true_times(old self)
  claim if @session is some(running) { running.remembers((old @session)?.first_expiry) }
  claim @session?.powered_at == (old @session)?.powered_at
  claim @mark?.pressed_at == (old @mark)?.pressed_at and @mark?.retaken == (old @mark)?.retaken

  edit session = @session else return

  var allowance = bytes_per_poll
  while allowance > 0 {
    invariant session.powered_at == powered_at

    count = session.fill()
    if count == 0 { return }
    allowance -= count

    while session.next_report(saved, now) is some(report) {
      match report {
        :status(status) => if status.time is some(time) {
          read_at = session.earliest(status.stamp_ms, now) else continue
          reading = Reading { time, read_at }
          if edit @clock is some(clock) {
            clock.correct(reading)
          } else {
            @clock = SkyClock.new(reading)
          }
        }
        :position(position) => if edit @mark is some(mark) {
          measured_at = session.earliest(position.stamp_ms, now) else continue
          mark.offer(position, measured_at)
        }
        :orbit(orbit) => @orbits.save(orbit)
      }
    }
  }
}

// Ends the press or retake, and returns its outcome. It's none if there's nothing to end yet.
fn Driver.answer(edit self, now: Uptime, charge: Charge) -> Outcome? {
  claim if result is some(:marked(_, fix) | :not_saved(fix, _) | :retaken(fix, _)) {
    old @mark is some(mark) and mark.fix() == fix
  }

  claim if result is some(:out_of_charge) { (old @mark)?.retaken is not none }
  claim if was_log_complete() { @has_logged(result, (old @mark)?.retaken, old @log) }
  claim if was_log_complete() {
    @log.size() == (old @log).size() + Int(result is some(:marked(_, _)))
  }

  claim if result is some(:no_sky) { old @mark is some(mark) and now - mark.pressed_at >= 12s }

  mark = try @mark
  setback = @setback(mark, now, charge)
  if setback is none and not mark.has_enough() { return none }

  // A few positions are better than none, and their quality says how far to trust them.
  @mark = none
  fix = mark.fix() else return setback

  preparation = @log.prepare()
  @save(preparation, mark, fix)
}

fn Driver.save(edit self, take preparation: Preparation, mark: Mark, fix: Fix) -> Outcome {
  proved require @mark is none

  claim result is :marked(_, saved) | :not_saved(saved, _) | :retaken(saved, _) and saved == fix
  claim @has_logged(result, mark.retaken, old @log)
  claim @log.size() == (old @log).size() + Int(result is :marked(_, _))

  if mark.retaken is some(number) {
    // Preparing may have shown that the nest had already been removed.
    if @nest(number) is none { return :retaken(fix, :not_saved) }
    return :retaken(fix, @log.retake(preparation, number, fix))
  }

  number = @log.add(preparation, fix, @clock?.time_at(mark.pressed_at)) catch problem {
    return :not_saved(fix, problem)
  }

  :marked(number, fix)
}

fn Driver.setback(self, mark: Mark, now: Uptime, charge: Charge) -> Outcome? {
  if now >= mark.deadline() { return :timed_out }

  // A retake fitted when it began, but the plan may have grown since, or the charge fallen faster.
  if mark.retaken is not none and not @can_spare(longest_poll_gap, charge, now) {
    return :out_of_charge
  }

  session = try @session
  if session.is_unresponsive(now) { return :no_answer }
  if session.is_hopeless(mark.pressed_at, now) { :no_sky } else { none }
}

// A press or retake shows how fresh the data now is, and whether a refresh here would work.
fn Driver.reschedule_after(edit self, outcome: Outcome, now: Uptime) {
  @schedule.note_data(@orbits_last_for(satellites_wanted, now), @plan.dawn, now)
  match outcome {
    :marked(_, _) | :not_saved(_, _) | :retaken(_, _) => if @session is some(session)
        and session.has_open_sky() {
      @schedule.note_open_sky()
    }
    :no_sky | :timed_out | :no_answer | :out_of_charge => @schedule.postpone(now)
  }
}

fn Driver.search_for(self, mark: Mark, now: Uptime) -> Search {
  can_start_warm = @orbits_last_for(satellites_for_position, now) > 0s
  if can_start_warm and now - mark.pressed_at < warm_start_time {
    :warm_start
  } else {
    :full_search
  }
}

// Starts, continues or ends a background refresh, and returns true if one is then running.
fn Driver.keep_refreshing(edit self, now: Uptime, charge: Charge) -> Bool {
  claim if result {
    started_at = old @schedule.started_at else now
    @schedule.started_at == started_at and now - started_at < 60s
  }

  is_due = @refresh_due_at(now) == now
  if @schedule.started_at is some(started_at) {
    is_over = now - started_at >= longest_refresh or @is_refresh_done(is_due, now)
    if is_over or not @can_spare(longest_poll_gap, charge, now) {
      @schedule.finish(Ending { is_still_due: is_due, has_downloaded: @has_downloaded_any() }, now)
    }
  } else if is_due and now >= @schedule.rests_until {
    // Half a download is worth nothing, so we only begin what we can afford to finish.
    if @can_spare(longest_refresh + longest_poll_gap, charge, now) { @schedule.start(now) }
  }

  @schedule.started_at is not none
}

fn Driver.can_spare(self, duration: Duration, charge: Charge, now: Uptime) -> Bool {
  @plan.can_spare(duration, charge, @log.size(), now)
}

fn Driver.is_refresh_done(self, is_due: Bool, now: Uptime) -> Bool {
  session = @session else return true

  // After a power loss, learning the time may show that the saved data is fresh enough.
  only_needed_time = not is_due and not @has_downloaded_any()
  only_needed_time or session.has_downloaded_all(now) or session.is_unresponsive(now)
}

fn Driver.has_downloaded_any(self) -> Bool {
  @session is some(session) and session.has_downloaded_any()
}

fn Driver.refresh_due_at(self, now: Uptime) -> Uptime? {
  schedule.due_at(@orbits_last_for(satellites_wanted, now), @plan.dawn, now)
}

fn Driver.next_wakeup(self, now: Uptime) -> Uptime? {
  ready_at = max(try @refresh_due_at(now), @schedule.rests_until)

  // If it's ready now, the battery couldn't spare it. That can change, as the reserve shrinks.
  wakeup = if ready_at > now { ready_at } else { now + shortest_rest }
  if wakeup < @plan.dawn { wakeup } else { none }
}

fn Driver.orbits_last_for(self, count: Int, now: Uptime) -> Duration {
  clock = @clock else return 0s
  @orbits.lasts_for(count, clock.latest(now))
}

// Has the receiver on, searching, and holding all the orbit data that's known to be good.
fn Driver.run(edit self, search: Search, now: Uptime) {
  proved require now == @latest_uptime

  // Starting over can keep it on until its data expires, and it only forgets that by losing power.
  if @session is some(running) and @clock is some(clock) and running.is_outliving_data(clock, now) {
    Receiver.set_power(false)
    @session = none
  }

  var session = @session.take() else Session.start(now)
  if @clock is some(clock) { session.load(edit @orbits, clock.latest(now)) }
  session.ask_for(search, now)
  @session = session
}
