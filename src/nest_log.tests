// The log against a plain list, through power cuts, torn writes and one page that keeps going bad.

import random
import ../hardware { NestMemory, NestPage }
import /simulator { Handheld }

// This follows the log's rules in README.md and NOTES.md, and knows nothing of pages.
data Model { nests: List<Nest> = [], last_number: Int = 0, marked_tonight: Int = 0 }

type Action = add(Fix, Moment?) | retake(Nest, Fix) | strike_out(Int) | new_night

// Returns false if the action is refused, or makes no change.
fn Model.apply(edit self, action: Action) -> Bool {
  match action {
    :add(fix, time) => {
      if @marked_tonight == 100 { return false }
      @marked_tonight += 1
      @last_number += 1
      @nests.push(Nest { number: @last_number, fix, time })
    }
    :retake(nest, fix) => {
      if fix.error_cm >= nest.fix.error_cm { return false }
      for edit each in @nests {
        if each.number == nest.number { each.fix = fix }
      }
    }
    :strike_out(number) => {
      if not @nests.any(nest => nest.number == number) { return false }
      @nests.retain(nest => nest.number != number)
    }
    :new_night => {
      @nests.clear()
      @marked_tonight = 0
    }
  }

  true
}

fn NestLog.apply(edit self, action: Action) -> Bool {
  preparation = @prepare()
  match action {
    :add(fix, time) => (@add(preparation, fix, time) catch _ { return false }) == @last_number()
    :retake(nest, fix) => @retake(preparation, nest.number, fix) == :replaced
    :strike_out(number) => {
      @strike_out(preparation, number) catch _ { return false }
      true
    }
    :new_night => {
      @start_new_night(preparation) catch _ { return false }
      true
    }
  }
}

fn NestLog.matches(self, model: Model) -> Bool {
  @nests().list() == model.nests
    and @size() == model.nests.size
    and @last_number() == model.last_number
    and @journal.lines_used == model.marked_tonight
}

type Trial { handheld: Handheld, log: NestLog, model: Model, bad_page: NestPage, rng: random.Rng }

fn Trial.choose(edit self, night_length: Int) -> Action {
  if @rng.below(night_length) == 0 { return :new_night }

  // These are all near each other, and of one quality.
  fix = Fix {
    latitude: @rng.below(99),
    longitude: 0,
    quality: :good,
    error_cm: @rng.below(300),
    positions: 3,
  }

  match (@rng.below(5), @rng.choice(@model.nests)) {
    (0, some(nest)) => :retake(nest, fix)
    (1, _) => :strike_out(@model.last_number + 1 - @rng.below(6))
    (2, _) => :add(fix, none)
    else => :add(fix, Moment.from_ms(@rng.below(1 << 42)))
  }
}

fn Trial.decay(edit self) {
  other = @handheld.nest_pages[@rng.below(if @rng.chance(0.5) { 8 } else { 256 })]
  edit page = @handheld.nest_pages[@bad_page]
  match @rng.below(4) {
    0 => page = [0; 64]
    1 => page = other
    2 => page[@rng.below(64)] = u8(@rng.below(256))
    else => @handheld.stuck_nest_page = if @rng.chance(0.5) { @bad_page } else { none }
  }
}

// The power may be cut again while it starts, any number of times, and those startups may misread.
fn Trial.restart(edit self) {
  loop {
    if @rng.chance(0.5) { @decay() }
    @handheld.lose_power(1s)
    is_cut = @rng.chance(0.4)
    if is_cut { @handheld.cut_power_after(@rng.below(70)) }
    if is_cut and @rng.chance(0.3) {
      @handheld.unreadable_nest_pages = List.filled_by(8, _ => @rng.below(16))
    }

    @log = with NestMemory = edit @handheld { NestLog.restore() }
    @handheld.unreadable_nest_pages = []
    if not is_cut { return }
  }
}

fn Trial.act(edit self, action: Action) {
  var changed = @model
  should_work = changed.apply(action)

  is_cut = @rng.chance(0.3)
  if is_cut { @handheld.cut_power_after(@rng.below(200)) }
  did_work = with NestMemory = edit @handheld { @log.apply(action) }
  is_answered = not @handheld.is_power_cut()
  if is_answered { expect did_work == should_work }

  if is_cut { @restart() }
  if is_answered or @log.matches(changed) { @model = changed }
  expect @log.matches(@model)
}

test "the log agrees with a plain list, whatever the power and one page do" (seed: Int) {
  set_time_limit(120s)
  var rng = random.new(seed), handheld = Handheld.new(0, seed)
  handheld.torn_write_rate = 0.1 * F64(rng.below(2))
  log = with NestMemory = edit handheld { NestLog.restore() }

  // Short nights use the first few pages again and again, and long ones fill the log.
  (night_length, pages) = if rng.chance(0.7) { (6, 12) } else { (200, 204) }
  var trial = Trial { handheld, log, model: Model {}, bad_page: rng.below(pages), rng }
  for _ in 0..250 {
    if trial.rng.chance(0.2) { trial.decay() }
    trial.act(trial.choose(night_length))
  }
}

// Any fields, with a checksum that's true, as if the memory had been written to do harm.
type Forged = List<records.Record> where it.size <= 8

test "records that make no sense together still give a log that can be used" (
  forged: Forged,
  fix: Fix,
) {
  var handheld = Handheld.new(0)
  for page, record in forged { handheld.nest_pages[page] = records.encode(record) }

  with NestMemory = edit handheld {
    var log = NestLog.restore()
    expect log.prepare().correction is :unneeded
    for nest in log.nests().list() { _ = log.apply(:retake(nest, fix)) }
    _ = log.apply(:add(fix, none))
    expect NestLog.restore().nests().list() == log.nests().list()
  }
}
