// What the driver needs from the handheld. The importing program provides these ports.

pub module

// The time since the handheld started. It has to keep counting while the processor sleeps, tick at
// least once a millisecond, and be right to 0.05%.
pub type Uptime = Duration where it >= 0s

// The receiver's power switch and serial line. None of these may wait for the receiver to answer.
pub port Receiver {
  // The receiver has to be ready for commands once this has turned it on. It has to forget its data
  // when it's turned off, even if it's turned straight on again.
  set_power(is_on: Bool)

  write(frame: [u8])

  // Moves bytes that have arrived to the front of `buffer`, and returns how many. It returns 0 only
  // if none are waiting.
  read(edit buffer: [u8]) -> Size
    guarded claim result <= buffer.size
}

pub type Slot = Int where 0 <= it < 32

// 2 KiB that survive a power loss, such as an EEPROM. The driver checks all that it reads, so a
// write may be torn or lost, and a read that goes wrong can return any bytes.
pub port OrbitMemory {
  read_page(slot: Slot) -> [u8; 64]
  write_page(slot: Slot, page: [u8; 64])
}

pub const nest_page_count = 256

pub type NestPage = Int where 0 <= it < nest_page_count

// 16 KiB more, for the log of nests, which may go wrong in the same ways. A write mustn't disturb
// other pages, and the driver reads each page back as soon as it has written it.
pub port NestMemory {
  read_nest_page(page: NestPage) -> [u8; 64]
  write_nest_page(page: NestPage, bytes: [u8; 64])
}
