// Times the driver on the busiest night there can be, with the receiver on for all twelve hours.
// Its board can't allocate or panic, so this is also where that's proved of the driver.

import nestfix { Driver, Outcome, Plan, milliamp_hour }
import /hardware { NestMemory, NestPage, OrbitMemory, Receiver, Slot, Uptime }
import /simulated/reports

const charge = 1000 * milliamp_hour

type Board { waiting: List<u8>, taken: Size, pages: [[u8; 64]; 32], nest_pages: [[u8; 64]; 256] }
  where taken <= waiting.size

Board is Receiver {
  fn set_power(self, _is_on: Bool) {}
  fn write(self, _frame: [u8]) {}

  fn read(edit self, edit buffer: [u8]) -> Size {
    count = min(buffer.size, @waiting.size - @taken)
    buffer[..count].copy_from(@waiting[@taken..@taken + count])
    @taken += count
    count
  }
}

Board is OrbitMemory {
  fn read_page(self, slot: Slot) -> [u8; 64] { @pages[slot] }
  fn write_page(edit self, slot: Slot, page: [u8; 64]) { @pages[slot] = page }
}

Board is NestMemory {
  fn read_nest_page(self, page: NestPage) -> [u8; 64] { @nest_pages[page] }
  fn write_nest_page(edit self, page: NestPage, bytes: [u8; 64]) { @nest_pages[page] = bytes }
}

fn start(edit board: Board, plan: Plan) -> Driver {
  claim never allocates
  claim never panics

  with Receiver, OrbitMemory, NestMemory = edit board { Driver.new(plan) }
}

// Presses the button whenever it's free.
fn press_and_poll(edit driver: Driver, edit board: Board, now: Uptime) -> Outcome? {
  require now >= driver.latest_uptime

  claim never allocates
  claim never panics

  if not driver.is_marking() { driver.press(now) }
  step = with Receiver, OrbitMemory, NestMemory = edit board { driver.poll(now, charge) }

  step.outcome
}

// Retakes every tenth nest, with a start over, and then strikes it out. Starts a new night when the
// log is full.
fn tend_log(edit driver: Driver, edit board: Board, outcome: Outcome, now: Uptime) {
  require now >= driver.latest_uptime

  claim never allocates
  claim never panics

  with NestMemory = edit board {
    match outcome {
      :marked(number, _) => if number % 10 == 0 {
        driver.retake(number, now, charge)
        driver.start_over(now)
      }
      :retaken(_, _) => if driver.nests().last() is some(nest) { driver.strike_out(nest.number) }
      :not_saved(_, _) => driver.start_new_night()
      :no_sky | :timed_out | :no_answer | :out_of_charge => {}
    }
  }
}

fn reports_at(now: Uptime, stamp_ms: u32) -> List<u8> {
  seconds = u32(1_800_000_000 + now.seconds())
  reports.status(stamp_ms, seconds, 1, 0xffff_ffff, [40; 32])
    + reports.position(stamp_ms, 105_432_000, -835_024_000, 900, 12)
    + reports.orbit(u8(seconds % 32), seconds + 7200)
}

fn main() {
  var board = Board { waiting: [], taken: 0, pages: [[0; 64]; 32], nest_pages: [[0; 64]; 256] }
  plan = Plan { nests: 0, dawn: 0s, idle_microamps: 400 }
  var driver = start(edit board, plan)

  polls = 12h / 250ms
  var fixes = 0, powered_at = 0s
  started = Clock.monotonic()
  for tick in 0..polls {
    now = tick * 250ms
    if not driver.is_receiver_on() {
      powered_at = now
    } else if (now - powered_at) % 1s == 0s {
      board.waiting = reports_at(now, u32((now - powered_at).ms()))
      board.taken = 0
    }

    outcome = press_and_poll(edit driver, edit board, now) else continue
    fixes += Int(outcome is :marked(_, _) | :not_saved(_, _) | :retaken(_, _))
    tend_log(edit driver, edit board, outcome, now)
  }

  Console.print("{polls} polls gave {fixes} fixes in {Clock.monotonic() - started}")
}
