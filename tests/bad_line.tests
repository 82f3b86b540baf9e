// Things on the serial line that the simulator never sends.

import nestfix { Driver, Plan }
import /hardware { OrbitMemory, Receiver, Slot }
import /simulated/reports

shared type Board { waiting: List<u8> = [], is_babbling: Bool = false }

Board is Receiver {
  fn set_power(self, _is_on: Bool) {}
  fn write(self, _frame: [u8]) {}

  fn read(edit self, edit buffer: [u8]) -> Size {
    if @is_babbling { @waiting.extend([0xa5, 0x12, 0xa5, 0x10]) }

    count = min(buffer.size, @waiting.size)
    buffer[..count].copy_from(@waiting[..count])
    @waiting.remove_range(0, count)
    count
  }
}

Board is OrbitMemory {
  fn read_page(self, _slot: Slot) -> [u8; 64] { [0; 64] }
  fn write_page(self, _slot: Slot, _page: [u8; 64]) {}
}

with Receiver, OrbitMemory = Board {}

fn pressed_driver() -> Driver {
  var driver = Driver.new(Plan { nests: 1, dawn: 0s, idle_microamps: 0 })
  driver.press(0s)
  expect driver.poll(0s, 0).outcome is none
  driver
}

fn positions(stamps_ms: [u32]) -> List<u8> {
  stamps_ms.flat_map(stamp => reports.position(stamp, 1, 2, 100, 8))
}

test "a line that never falls silent doesn't hang a poll" {
  var driver = pressed_driver()
  Receiver.is_babbling = true
  expect driver.poll(5s, 0).outcome == :no_answer
}

test "positions that are left from the last time that the receiver was on aren't used" {
  // The false start would hold these back until their stamps were no longer in the future.
  Receiver.waiting = [0xa5, 0x12] + positions([1000, 2000])
  var driver = pressed_driver()
  Receiver.waiting = List.filled(64, 0)
  expect driver.poll(5s, 0).outcome == :no_answer
}

test "positions are only used if their stamps aren't in the future" {
  var driver = pressed_driver()
  Receiver.waiting = positions([4010, 5000, 0xffff_ffff])
  expect driver.poll(4s, 0).outcome is none
  Receiver.waiting = positions([1000, 2000, 3000])
  expect driver.poll(4s, 0).outcome is some(:marked(_))
}

test "stopping the driver turns the receiver off" {
  pressed_driver().stop()
  expect Receiver.set_power.calls.map(call => call.args.is_on) == [false, true, false]
}
