// Patrols a simulated beach from dusk to dawn, and prints what the driver does, and then the log.

import nestfix { Driver, Fix, Outcome, Plan, Verdict, milliamp_hour }
import /hardware { NestMemory, OrbitMemory, Receiver, Uptime }
import /simulator { Cover, Handheld }

type Event = press | start_over | retake(Int) | walk(Cover) | battery_falls_out

const night = 12h

const diary: List<(Duration, Event)> = [
  (50m, :press),
  (130m, :press),
  (130m + 4s, :start_over),
  (170m, :walk(:palms)),
  (175m, :press),
  (178m, :walk(:open)),
  (179m, :retake(3)),
  (185m, :walk(:forest)),
  (190m, :press),
  (215m, :walk(:open)),
  (240m, :press),
  (370m, :battery_falls_out),
  (380m, :press),
  (545m, :press),
  (700m, :press),
]

unique type Patrol { handheld: Handheld, driver: Driver, dawn: Moment, next_poll: Uptime? = 0s }

fn start_driver(edit handheld: Handheld, dawn: Moment) -> Driver {
  plan = Plan {
    nests: 20,
    dawn: handheld.uptime() + (dawn - handheld.time),
    idle_microamps: simulator.idle_microamps,
  }

  with Receiver, OrbitMemory, NestMemory = edit handheld { Driver.new(plan) }
}

// This is a handheld's main loop: sleep until the driver's next poll, or until something happens.
fn Patrol.run_until(edit self, time: Moment) {
  end = @handheld.uptime() + (time - @handheld.time)
  while @next_poll is some(wakeup) and wakeup < end {
    @handheld.sleep_until(wakeup)
    @poll()
  }

  @handheld.sleep_until(end)
}

fn Patrol.poll(edit self) {
  was_on = @driver.is_receiver_on()
  (now, charge) = (@handheld.uptime(), @handheld.charge())
  step = with Receiver, OrbitMemory, NestMemory = edit @handheld { @driver.poll(now, charge) }
  @next_poll = step.next_poll

  if step.outcome is some(outcome) {
    @say(describe(outcome))
  } else if was_on != @driver.is_receiver_on() and not @driver.is_marking() {
    @say(if was_on { "  back to sleep" } else { "  refreshing orbit data" })
  }
}

fn Patrol.handle(edit self, event: Event) {
  match event {
    :press => {
      @say("Button pressed")
      @handheld.place.latitude += 20_000
      @driver.press(@handheld.uptime())
      @next_poll = @handheld.uptime()
    }
    :start_over => {
      @say("The eggs are further up the beach. Starting over")
      @handheld.place.latitude += 900
      @driver.start_over(@handheld.uptime())
      @next_poll = @handheld.uptime()
    }
    :retake(number) => {
      @say("Retaking nest {number}")
      @driver.retake(number, @handheld.uptime(), @handheld.charge())
      @next_poll = @handheld.uptime()
    }
    :walk(cover) => {
      @say("Walking into the {cover}")
      @handheld.cover = cover
    }
    :battery_falls_out => {
      @say("The battery falls out")
      @handheld.lose_power(2m)
      @driver = start_driver(edit @handheld, @dawn)
      @next_poll = @handheld.uptime()
    }
  }
}

fn describe(outcome: Outcome) -> Text {
  match outcome {
    :marked(number, fix) => "Nest {number} at {describe_fix(fix)}"
    :not_saved(fix, problem) => "Write down {describe_fix(fix)}. It isn't saved, as {problem}"
    :retaken(fix, verdict) => "Retaken at {describe_fix(fix)}. {describe_verdict(verdict)}"
    :no_sky => "Too few satellites here. Step out from the trees"
    :timed_out => "The signals keep fading. Try again"
    :no_answer => "The receiver isn't answering"
    :out_of_charge => "The battery can't spare this retake"
  }
}

table describe_verdict(verdict: Verdict) -> Str {
  :too_far   => "This looks like another nest"
  :kept      => "That's no better"
  :not_saved => "That's better, but it couldn't be saved"
  :replaced  => "That replaces the old fix"
}

fn describe_fix(fix: Fix) -> Text {
  place = "{degrees(fix.latitude)}, {degrees(fix.longitude)}"
  meters = (F64(fix.error_cm) / 100.0).to_fixed(1)
  "{place} ±{meters} m ({fix.quality}, from {fix.positions} positions)"
}

fn degrees(angle: Int) -> Text { (F64(angle) / 1e7).to_fixed(6) }

fn local_time(time: Moment) -> Text {
  local = "{time - 6h}"  // Costa Rica is six hours behind UTC.
  local[11..19]
}

fn Patrol.say(self, message: Str) { Console.print("{local_time(@handheld.time)}  {message}") }

fn Patrol.print_log(self) {
  Console.print("\nThe night's log")
  for nest in @driver.nests() {
    time = nest.time.map(local_time) else "--:--:--"
    Console.print("{time}  Nest {nest.number} at {describe_fix(nest.fix)}")
  }
}

fn main() {
  battery = 30 * milliamp_hour
  var handheld = Handheld.new(battery)
  dusk = handheld.time
  driver = start_driver(edit handheld, dusk + night)

  var patrol = Patrol { handheld, driver, dawn: dusk + night }
  for (since_dusk, event) in diary {
    patrol.run_until(dusk + since_dusk)
    patrol.handle(event)
  }

  patrol.run_until(patrol.dawn)
  percent = 100 * patrol.handheld.charge() / battery
  patrol.say(
    "Dawn. The receiver was on for {patrol.handheld.powered_time}, and {percent}% of 30 mAh is left"
  )

  patrol.print_log()
}
