import codec
import /simulated/reports

// The checksums are from Python's zlib.
expect codec.hex(command(:warm_start)) == "a501c56aaee5"
expect codec.hex(command(:full_search)) == "a5027f3ba77c"

test "a status sorts the satellites by their signals" {
  var signals = [u8(0); 32]
  signals[0] = 1
  signals[1] = 31
  signals[31] = 32
  expect parse(reports.status(7000, 1_800_000_000, 2, 0b110, signals)) == :status(Status {
    stamp_ms: 7000,
    time: Moment.from_seconds(1_800_000_000),
    search: :full_search,
    held: 0b110,
    heard: 0x8000_0003,
    strong: 0x8000_0000,
  })
}

test "a receiver that has just started has no time and no search" {
  expect parse(reports.status(1000, 0, 0, 0, [0; 32])) is some(:status(status))
    and status.time is none
    and status.search is none
}

test "a position reads back" (sent: Position) {
  frame = reports.position(
    sent.stamp_ms,
    i32(sent.latitude),
    i32(sent.longitude),
    u16(sent.error_cm),
    u8(sent.satellites),
  )
  expect parse(frame) == :position(sent)
}

test "an orbit keeps its whole frame" (satellite: Satellite, expires: u32) {
  frame = reports.orbit(u8(satellite), expires)
  expect parse(frame) is some(:orbit(orbit))
    and orbit.satellite == satellite
    and orbit.expires.seconds() == expires
    and orbit.frame[..] == frame[..]
}

test "a field that's out of range is refused, even under a good checksum" {
  expect parse(reports.position(0, 900_000_001, 0, 100, 4)) is none
  expect parse(reports.position(0, 0, -1_800_000_001, 100, 4)) is none
  expect parse(reports.position(0, 0, 0, 0, 4)) is none
  expect parse(reports.position(0, 0, 0, 100, 3)) is none
  expect parse(reports.status(0, 0, 3, 0, [0; 32])) is none
  expect parse(reports.orbit(32, 0)) is none
  expect parse(reports.framed(0x12, [1, 2, 3])) is none
}

test "a report with any bit flipped, or cut short, is refused" {
  frame =
    each(reports.status(1, 2, 1, 3, [40; 32]), reports.position(1, 2, 3, 4, 5), reports.orbit(1, 2))
  for at in 0..frame.size {
    expect parse(frame[..at]) is none
    for bit in 0..8 {
      var damaged = copy frame
      damaged[at] ^= u8(1) << bit
      expect parse(damaged) is none
    }
  }
}
