// What each poll promises, rule by rule, and then the terms that the driver's claims use.
// `earlier` is the driver as the poll found it. None of this is built into a program.

part of nestfix

// ---- Expiry ----

// `time` is the latest that the clock says it can be. For 20 hours after a true reading, no false
// ones can set that back by two minutes.
spec fn is_safe_to_load_at(time: Moment, earlier: Driver, now: Uptime) -> Bool {
  last SkyClock.latest(_, now) returned time and every known: Reading {
    if earlier.keeps_up_with(known) and known.is_recent(now) { known.is_not_past(time + 2m, now) }
  }
}

spec fn Driver.remembers_true_times(self, earlier: Driver) -> Bool {
  every known: Reading {
    if earlier.keeps_up_with(known) { @keeps_up_with(known) }
  }
}

// The session's first expiry counts all that's loaded, and forgets none while the receiver is on.
spec fn Driver.tracks_first_expiry(self, earlier: Driver, now: Uptime) -> Bool {
  counts_each_load = every Receiver.write(frame) returned _ {
    frame.size == 6 or (@clock is not none and lasts_until(frame, @session?.first_expiry))
  }

  forgets_none = if earlier.session is some(previous)
      and @session is some(session)
      and not @was_restarted(earlier, now) {
    session.remembers(previous.first_expiry)
  }

  counts_each_load and forgets_none
}

// What's loaded lasts four minutes. The receiver is either off by then, or restarted in time.
spec fn Driver.drops_data_before_expiry(self, earlier: Driver, now: Uptime) -> Bool {
  time_on = now - earlier.powered_since(now)

  // While calls are prompt and nothing is started over, it's never on for that long.
  stays_on_schedule = if earlier.is_on_schedule() and earlier.is_prompt(now) {
    @is_on_schedule() and time_on < 4m and not @was_restarted(earlier, now)
  }

  // A start over stops mattering once the receiver is off.
  returns_to_schedule = if not @is_receiver_on() { @is_on_schedule() }

  // However long it's kept on, it only nears four minutes with data that outlasts the next poll.
  outlasts_next_poll = if @session is some(session)
      and now - session.powered_at >= 238s
      and session.first_expiry is some(expires)
      and @clock is some(clock) {
    clock.latest(now + 1s) < expires
  }

  is_not_restarted_early = if @was_restarted(earlier, now) {
    @session?.powered_at == now and time_on >= 238s
  }

  stays_on_schedule and returns_to_schedule and outlasts_next_poll and is_not_restarted_early
}

// ---- The reserve ----

spec fn Driver.keeps_reserve(
  self,
  earlier: Driver,
  step: Step,
  charge: Charge,
  now: Uptime,
) -> Bool {
  // A refresh or a retake only goes on if the reserve will still be there at the next poll.
  can_afford_to_go_on = if @is_receiver_on() and (not @is_marking() or @mark?.retaken is not none) {
    @plan.survives_a_second(charge, @log.size(), now)
  }

  polls_soon = if @is_receiver_on() { step.next_poll is some(next) and next <= now + 250ms }

  // The reserve only gives up a nest's share when a nest is marked.
  nests_marked = if step.outcome is some(:marked(_, _)) { 1 } else { 0 }
  keeps_shares = @plan == earlier.plan
    and if was_log_complete() { @log.size() == earlier.log.size() + nests_marked }

  only_stops_retakes = if step.outcome is some(:out_of_charge) { earlier.mark?.retaken is not none }

  can_afford_to_go_on and polls_soon and keeps_shares and only_stops_retakes
}

// ---- The log ----

// The log only changes as the answer says, and by then the change has been made.
spec fn Driver.changes_log_as_answered(self, earlier: Driver, outcome: Outcome?) -> Bool {
  has_new_nest = if outcome is some(:marked(number, fix)) {
    number == @log.last_number() and @nest(number)?.fix == fix
  }

  has_no_other_change = if was_log_complete() {
    @has_logged(outcome, earlier.mark?.retaken, earlier.log)
  }

  is_only_corrected_for_fix =
    was_log_complete() or outcome is some(:marked(_, _) | :not_saved(_, _) | :retaken(_, _))

  has_new_nest and has_no_other_change and is_only_corrected_for_fix
}

// ---- The answer ----

// A press or retake gets one answer, within 75 s of its last start.
spec fn Driver.answers_once_in_time(self, earlier: Driver, outcome: Outcome?, now: Uptime) -> Bool {
  is_from_answer = last Driver.answer returned ending and ending == outcome
  answers_once = (outcome is not none) == (earlier.is_marking() and not @is_marking())

  only_waits_in_time = if @mark is some(mark) {
    earlier.mark?.pressed_at == mark.pressed_at
      and earlier.mark?.retaken == mark.retaken
      and now < mark.pressed_at + 75s
      and @is_receiver_on()
  }

  // Nobody is told that there's no sky before the receiver has had the 12 s that it may need to
  // find the satellites where they pressed, and to read the time.
  is_patient = if outcome is some(:no_sky) {
    earlier.mark is some(mark) and now - mark.pressed_at >= 12s
  }

  is_from_answer and answers_once and only_waits_in_time and is_patient
}

// ---- Power ----

spec fn Driver.is_only_on_when_needed(self, earlier: Driver, now: Uptime) -> Bool {
  // With no press or retake, it's only on for a refresh, which ends within 60 s.
  ends_refresh = if @is_receiver_on() and not @is_marking() {
    started_at = earlier.schedule.started_at else now
    @schedule.started_at == started_at and now - started_at < 60s
  }

  // The real switch follows `is_receiver_on`.
  sets_switch = if @was_restarted(earlier, now) {
    Receiver.set_power.calls.map(call => call.args.is_on) == [false, true]
  } else if @is_receiver_on() == earlier.is_receiver_on() {
    Receiver.set_power never called
  } else {
    last Receiver.set_power(is_on) returned _ and is_on == @is_receiver_on()
  }

  ends_refresh and sets_switch
}

// ---- Terms ----

// True if the log differs from the `earlier` one just as the outcome says.
spec fn Driver.has_logged(self, outcome: Outcome?, retaken: Int?, earlier: NestLog) -> Bool {
  match outcome {
    some(:marked(number, fix)) => retaken is none
      and number == earlier.last_number() + 1
      and number == @log.last_number()
      and @nest(number)?.fix == fix
      and @log.agrees_with(earlier, except: number)
    some(:retaken(fix, :replaced)) => retaken is some(number)
      and earlier.get(number) is some(nest)
      and retake.objection(nest.fix, fix) is none
      and @nest(number) == Nest { ..nest, fix }
      and @log.last_number() == earlier.last_number()
      and @log.agrees_with(earlier, except: number)
    else => @log.is_same_as(earlier)
  }
}

// True unless this call has found that the log lacked a saved change, whose pages were misread.
spec fn was_log_complete() -> Bool {
  every NestLog.prepare returned preparation { preparation.correction is :unneeded }
}

spec fn Driver.keeps_up_with(self, reading: Reading) -> Bool {
  @clock is some(clock) and clock.keeps_up_with(reading)
}

// When the receiver was turned on, or `now` if it's off, since a poll may then turn it on.
spec fn Driver.powered_since(self, now: Uptime) -> Uptime { @session?.powered_at else now }

spec fn Driver.was_restarted(self, earlier: Driver, now: Uptime) -> Bool {
  @session is some(session) and session.powered_at != earlier.powered_since(now)
}

// True unless the receiver has been on for over a second since the last call.
spec fn Driver.is_prompt(self, now: Uptime) -> Bool {
  now <= sky_clock.century and (@session is none or now <= @latest_uptime + 1s)
}

// Unless something is started over, the receiver stays on for at most a press, then a refresh, and
// then a press that joins it.
spec fn Driver.is_on_schedule(self) -> Bool {
  session = @session
    else return @schedule.started_at is none and (@mark?.pressed_at else 0s) <= @latest_uptime

  match (@schedule.started_at, @mark?.pressed_at) {
    (none, some(press)) => press <= session.powered_at and @latest_uptime < press + 75s
    (some(refresh), none) => refresh < session.powered_at + 76s and @latest_uptime < refresh + 60s
    (some(refresh), some(press)) =>
      refresh < session.powered_at + 76s and press < refresh + 61s and @latest_uptime < press + 75s
    (none, none) => false
  }
}

spec fn is_from_last_status(reading: Reading, powered_at: Uptime) -> Bool {
  last Session.next_report returned some(:status(status))
    and status.time == reading.time
    and reading.read_at.micros() <= powered_at.micros() + status.stamp_ms * 999
}
