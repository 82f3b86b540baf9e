// A driver on a simulated handheld, with the loop that a program would run.

import nestfix { Driver, Fix, Nest, Outcome, Charge, Plan, milliamp_hour }
import /hardware { NestMemory, NestPage, OrbitMemory, Receiver, Uptime, nest_page_count }
import /simulator { Handheld, Place, idle_microamps }

pub const all_nest_pages: List<NestPage> = List.filled_by(nest_page_count, page => page)

const usual_nests: u32 = 20

pub unique data Rig {
  handheld: Handheld,
  driver: Driver,
  next_poll: Uptime? = 0s,
  lateness: Duration = 0s,
}

fn start_driver(edit handheld: Handheld, plan: Plan) -> Driver {
  with Receiver, OrbitMemory, NestMemory = edit handheld { Driver.new(plan) }
}

fn Rig.start(take handheld: Handheld, dawn: Uptime = 0s, nests: u32 = usual_nests) -> Rig {
  driver = start_driver(edit handheld, Plan { nests, dawn, idle_microamps })
  Rig { handheld, driver }
}

// Unless it's given a later dawn, a rig makes no background refreshes.
pub fn Rig.new(
  dawn: Uptime = 0s,
  nests: u32 = usual_nests,
  charge: Charge = 100 * milliamp_hour,
  seed: Int = 0,
) -> Rig {
  Rig.start(Handheld.new(charge, seed), dawn, nests)
}

// A new rig on a handheld whose power has been off, and may be cut again as the driver starts.
pub fn Rig.restarted(take handheld: Handheld, cut_after: Size? = none) -> Rig {
  handheld.lose_power(1s)
  if cut_after is some(bytes) { handheld.cut_power_after(bytes) }
  Rig.start(handheld)
}

// A rig that's asleep, with nest 1 in its log and the fresh orbit data which that press fetched.
pub fn Rig.after_first_nest() -> Rig {
  var rig = Rig.new()
  _ = rig.mark()
  rig.wait(2m)
  rig
}

// A rig that's asleep, with a blank nest memory and orbit data that lasts until its dawn at 1h.
pub fn Rig.after_first_refresh() -> Rig {
  var rig = Rig.new(dawn: 1h)
  rig.wait(2m)
  rig
}

pub fn Rig.poll(edit self) -> Outcome? { @poll_with(@handheld.charge()) }

pub fn Rig.poll_with(edit self, charge: Charge) -> Outcome? {
  now = @handheld.uptime()
  step = with Receiver, OrbitMemory, NestMemory = edit @handheld { @driver.poll(now, charge) }
  @next_poll = step.next_poll
  step.outcome
}

pub fn Rig.wait(edit self, duration: Duration) {
  end = @handheld.uptime() + duration
  while @next_poll is some(next) and next + @lateness <= end {
    @handheld.sleep_until(next + @lateness)
    expect @poll() is none
  }

  @handheld.sleep_until(end)
}

// Waits under a sky that's `open` and then `faded` in turn, counting from an uptime of 0, and
// leaves it open. No download ends unless it's open for 30 s at a time.
pub fn Rig.wait_while_fading(edit self, duration: Duration, open: Duration, faded: Duration) {
  for _ in 0..duration.seconds() {
    @handheld.cover = if @handheld.uptime() % (open + faded) < open { :open } else { :palms }
    @wait(1s)
  }

  @handheld.cover = :open
}

// Presses the button, and returns the outcome and how long it took.
pub fn Rig.mark(edit self) -> (Outcome, Duration) {
  pressed_at = @handheld.uptime()
  @begin_press()
  (@answer(), @handheld.uptime() - pressed_at)
}

// Marks a nest 200 m further north, and returns it as the log should have it.
pub fn Rig.mark_nest(edit self) -> Nest {
  @handheld.place.latitude += 18_000
  pressed_at = @handheld.time
  :marked(number, fix) = @mark().0 else panic("the nest wasn't saved")
  time = @driver.nest(number)?.time else panic("the nest has no time")
  expect is_at(fix, @handheld.place) and pressed_at - 2s <= time <= pressed_at + 2s
  Nest { number, fix, time }
}

pub fn Rig.mark_fair_nest(edit self) -> Nest {
  @handheld.cover = :palms
  nest = @mark_nest()
  expect nest.fix.quality == :fair
  @handheld.cover = :open
  nest
}

// Marks nests, and checks their numbers. The last has a fair fix, which a retake can replace.
pub fn Rig.mark_nests(edit self, count: Size, first_number: Int = 1) -> List<Nest> {
  nests = List.filled_by(count, at => if at < count - 1 { @mark_nest() } else { @mark_fair_nest() })
  expect nests.map(nest => nest.number) == List.filled_by(count, at => first_number + at)
  nests
}

pub fn Rig.retake(edit self, number: Int) -> Outcome {
  @begin_retake(number)
  @answer()
}

// Each of these three makes a poll due at once, which `wait` or `answer` will then make.
pub fn Rig.begin_press(edit self) {
  @driver.press(@handheld.uptime())
  @next_poll = @handheld.uptime()
}

pub fn Rig.begin_retake(edit self, number: Int) {
  @driver.retake(number, @handheld.uptime(), @handheld.charge())
  @next_poll = @handheld.uptime()
}

pub fn Rig.start_over(edit self) {
  @driver.start_over(@handheld.uptime())
  @next_poll = @handheld.uptime()
}

pub fn Rig.strike_out(edit self, number: Int) {
  with NestMemory = edit @handheld { @driver.strike_out(number) }
}

pub fn Rig.start_new_night(edit self) {
  with NestMemory = edit @handheld { @driver.start_new_night() }
}

pub fn Rig.log(self) -> List<Nest> { @driver.nests().list() }

pub fn Rig.answer(edit self) -> Outcome {
  loop {
    if @poll() is some(outcome) { return outcome }
    next = @next_poll else panic("the driver went to sleep on a press")
    @handheld.sleep_until(next + @lateness)
  }
}

// Starts a new driver after the outage, with the same plan and the same moment for dawn.
pub fn Rig.lose_power(edit self, outage: Duration) {
  plan = Plan { ..@driver.plan, dawn: max(@driver.plan.dawn - @handheld.uptime() - outage, 0s) }
  @handheld.lose_power(outage)
  @driver = start_driver(edit @handheld, plan)
  @next_poll = 0s
}

// Has every page of the nest memory give good reads and take writes again. Torn writes and power
// cuts aren't the nest memory's own faults, and stay as they are.
pub fn Rig.mend_nest_memory(edit self) {
  @handheld.stuck_nest_page = none
  @handheld.drops_nest_writes = false
  @handheld.unreadable_nest_pages = []
  @handheld.loose_nest_pages = []
  @handheld.nest_writes_until_loose = none
}

// True if the fix is within its own error of the place, on both axes.
pub fn is_at(fix: Fix, place: Place) -> Bool {
  max((fix.latitude - place.latitude).abs(), (fix.longitude - place.longitude).abs())
    <= fix.error_cm
}
