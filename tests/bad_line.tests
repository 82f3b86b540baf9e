// Things on the serial line that the simulator never sends.

import nestfix { Driver, Plan }
import /hardware { NestMemory, OrbitMemory, Receiver }
import /simulated/reports
import ./board { Board }

with Receiver, OrbitMemory, NestMemory = Board {}

fn pressed_driver() -> Driver {
  var driver = Driver.new(Plan { nests: 1, dawn: 0s, idle_microamps: 0 })
  driver.press(0s)
  expect driver.poll(0s, 0).outcome is none
  driver
}

fn positions(stamps_ms: [u32]) -> List<u8> {
  stamps_ms.flat_map(stamp => reports.position(stamp, 1, 2, 100, 8))
}

test "a line that never falls silent doesn't hang a poll" {
  var driver = pressed_driver()
  Receiver.is_babbling = true
  expect driver.poll(5s, 0).outcome == :no_answer
}

test "positions that are left from the last time that the receiver was on aren't used" {
  // The false start would hold these back until their stamps were no longer in the future.
  Receiver.waiting = [0xa5, 0x12] + positions([1000, 2000])
  var driver = pressed_driver()
  Receiver.waiting = List.filled(64, 0)
  expect driver.poll(5s, 0).outcome == :no_answer
}

test "leftover positions aren't used, however many there are and however they're read" {
  // These are within one read, beyond the inbox, and beyond what one poll or two will read.
  Receiver.waiting = positions(List.filled(each(3, 30, 400, 900), u32(100)))
  Receiver.bytes_per_read = each(7, 21, 4096)
  var driver = pressed_driver()
  for now in [1s, 2s, 3s] { expect driver.poll(now, 0).outcome is none }

  // What arrives after them is used, and is all that's in the fix.
  Receiver.waiting = reports.position(3000, 500, 600, 100, 8)
  expect driver.poll(5s, 0).outcome is some(:marked(_, fix))
    and (fix.latitude, fix.longitude, fix.positions) == (500, 600, 1)
}

test "positions are only used if their stamps aren't in the future" {
  var driver = pressed_driver()
  Receiver.waiting = positions([4010, 5000, 0xffff_ffff])
  expect driver.poll(4s, 0).outcome is none
  Receiver.waiting = positions([1000, 2000, 3000])
  expect driver.poll(4s, 0).outcome is some(:marked(_, _))
}

test "stopping the driver turns the receiver off" {
  pressed_driver().stop()
  expect Receiver.set_power.calls.map(call => call.args.is_on) == [false, true, false]
}

test "a nest has no time if the receiver never gave one" {
  var driver = pressed_driver()
  Receiver.waiting = positions([1000, 2000, 3000])
  expect driver.poll(4s, 0).outcome is some(:marked(1, fix))
    and pressed_driver().nests().list() == [nestfix.Nest { number: 1, fix, time: none }]
}
