// Which orbit data is loaded when a status is late, or gives the wrong time.

import nestfix { Driver, Plan }
import /hardware { NestMemory, OrbitMemory, Receiver, Uptime }
import /simulated/reports
import ./board { Board }

// The satellites' time at an uptime, in seconds since 1970.
fn seconds_at(uptime: Duration) -> u32 { u32(1_800_000_000 + uptime.seconds()) }

// Each satellite's data expires as many hours after startup as its number.
fn board_with_orbits() -> Board {
  var pages = [[u8(0); 64]; 32]
  for satellite in 0..32 {
    pages[satellite].copy_from(reports.orbit(u8(satellite), seconds_at(satellite * 1h)))
  }

  Board { pages }
}

with Receiver, OrbitMemory, NestMemory = board_with_orbits()

fn new_driver() -> Driver { Driver.new(Plan { nests: 2, dawn: 0s, idle_microamps: 0 }) }

// Polls, and returns the satellites whose data that loaded.
fn loaded_by_poll(edit driver: Driver, now: Uptime) -> List<u8> {
  earlier = Receiver.write.calls.size
  _ = driver.poll(now, 0)
  written = Receiver.write.calls[earlier..].map(call => call.args.frame)
  written.filter(frame => frame.size == 64).map(frame => frame[2])
}

fn loaded_by_press(edit driver: Driver, now: Uptime) -> List<u8> {
  driver.press(now)
  loaded_by_poll(edit driver, now)
}

// The receiver says that it holds nothing, so the driver loads all that it takes to be good.
fn status(stamp: Duration, time: Duration) -> List<u8> {
  reports.status(u32(stamp.ms()), seconds_at(time), 2, 0, [40; 32])
}

// Marks a nest, with a status each second whose time is off by one of `errors`. Returns what was
// loaded after the last of them.
fn mark_nest(edit driver: Driver, pressed_at: Uptime, errors: [Duration]) -> List<u8> {
  var loaded = loaded_by_press(edit driver, pressed_at), now = pressed_at
  for error in errors {
    now += 1s
    Receiver.waiting = status(now - pressed_at, now + error)
    loaded = loaded_by_poll(edit driver, now)
  }

  Receiver.waiting = [100, 200, 300].flat_map(stamp => reports.position(u32(stamp), 1, 2, 100, 8))
  expect driver.poll(now, 0).outcome is some(:marked(_, _))
  loaded
}

test "a time from five hours back doesn't revive expired data, however often it's sent" {
  var driver = new_driver()
  expect mark_nest(edit driver, 0s, [0s]) == [1, 2, 3, 4]
  expect mark_nest(edit driver, 5h, List.filled(each(1, 2, 60), -5h)) == [6, 7, 8, 9]
  expect loaded_by_press(edit driver, 6h) == [7, 8, 9, 10]
}

test "a time that stands still can't hold the clock back a second at a time" {
  var driver = new_driver()
  for minute in 55..65 {
    _ = mark_nest(edit driver, minute * 1m, List.filled_by(60, at => (55 - minute) * 1m - at * 1s))
  }

  expect loaded_by_press(edit driver, 65m) == [2, 3, 4, 5]
}

test "one time from the future is forgotten at the next status, even in a later wakeup" {
  var driver = new_driver()
  error = each(5h, 24h * 365 * 70)
  expect mark_nest(edit driver, 0s, [0s, error, 0s]) == [1, 2, 3, 4]
  _ = mark_nest(edit driver, 10m, [error])
  expect mark_nest(edit driver, 20m, [0s]) == [1, 2, 3, 4]
}

test "if the first time is too early, two true ones correct it for good" {
  var driver = new_driver()
  expect mark_nest(edit driver, 5h, [-5h, 0s, 0s, -5h]) == [6, 7, 8, 9]
}

// The errors are in seconds, so they're up to nine hours either way.
data Visit { after_minutes: u8, errors: [i16; 3] }

type Visits = List<Visit> where it.size <= 6

test "after one true time, no false ones get expired data loaded" (visits: Visits) {
  var driver = new_driver(), now = 1s
  _ = mark_nest(edit driver, 0s, [0s])
  for visit in visits {
    pressed_at = now + Int(visit.after_minutes) * 1m
    loaded = mark_nest(edit driver, pressed_at, visit.errors.map(error => Int(error) * 1s))
    now = pressed_at + 3s
    expect loaded.all(satellite => Int(satellite) * 1h > now)
  }
}

test "a status that waited in the buffer is dated by its stamp" {
  // Satellite 1 has 290 s left at the stamp, and only 230 s when the status is read.
  var driver = new_driver()
  expect loaded_by_press(edit driver, 55m).is_empty()
  Receiver.waiting = status(10s, 55m + 10s)
  expect loaded_by_poll(edit driver, 55m + 70s) == [2, 3, 4]
}

test "a status whose stamp is in the future doesn't give the time" {
  var driver = new_driver()
  _ = loaded_by_press(edit driver, 0s)
  Receiver.waiting = status(1h, 1s)
  expect loaded_by_poll(edit driver, 1s).is_empty()
}

test "a time from the future doesn't restart the receiver in the middle of a press" {
  var driver = new_driver()
  _ = mark_nest(edit driver, 0s, [0s, 5h, 0s])
  expect Receiver.set_power.calls.map(call => call.args.is_on) == [false, true, false]
}
