// What the driver needs from the handheld. The importing program provides these ports.

pub module

// The receiver's power switch and serial line. None of these may wait for the receiver to answer.
pub port Receiver {
  // The receiver has to be ready for commands once this has turned it on.
  set_power(is_on: Bool)

  write(frame: [u8])

  // Moves bytes that have arrived to the front of `buffer`, and returns how many. It returns 0 only
  // if none are waiting.
  read(edit buffer: [u8]) -> Size
    guarded claim result <= buffer.size
}
