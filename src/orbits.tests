import ../hardware { Slot }
import /simulated/reports

const dusk_seconds = 1_800_000_000
const dusk = Moment.from_seconds(dusk_seconds)

shared type Memory { pages: [[u8; 64]; 32] = [[0xff; 64]; 32], bytes_per_write: Size = 64 }

Memory is OrbitMemory {
  fn read_page(self, slot: Slot) -> [u8; 64] { @pages[slot] }

  fn write_page(edit self, slot: Slot, page: [u8; 64]) {
    @pages[slot][..@bytes_per_write].copy_from(page[..@bytes_per_write])
  }
}

with OrbitMemory = Memory {}

fn orbit_lasting(satellite: Satellite, life: Duration) -> Orbit {
  frame = reports.orbit(u8(satellite), u32(dusk_seconds + life.seconds()))
  some(:orbit(orbit)) = frames.parse(frame) else panic("the frame was just made")
  orbit
}

fn saved(lives: [Duration]) -> Orbits {
  var orbits = Orbits.restore()
  for satellite, life in lives { orbits.save(orbit_lasting(satellite, life)) }
  orbits
}

test "a blank memory has nothing to load" {
  var orbits = Orbits.restore()
  expect orbits.load(0, dusk).held == 0
  expect Receiver.write never called
}

test "what was saved is restored, and loaded byte for byte" {
  _ = saved([1h])
  var orbits = Orbits.restore()
  expect orbits.expiry(0) == dusk + 1h and orbits.expiry(1) is none
  expect orbits.load(0, dusk).held == 1
  expect Receiver.write.calls[0].args.frame == orbit_lasting(0, 1h).frame
}

test "data isn't loaded if it has expired, is about to, or lasts too long to be real" {
  var orbits = saved([-1s, 0s, 240s, 241s, 4h, 4h + 1s, 24h * 365 * 70])
  expect orbits.load(0, dusk).held == 0b001_1000
  expect Receiver.write.calls.size == 2
}

test "data that the receiver holds isn't loaded again" {
  var orbits = saved([1h, 1h])
  expect orbits.load(0b101, dusk).held == 0b111
  expect Receiver.write.calls.size == 1
}

test "a load says when the first of the data that it sent expires" {
  var orbits = saved([10m, 1m, 2h, 1h, 3h])
  expect orbits.load(0b1, dusk).first_expiry == dusk + 1h
  expect orbits.load(0b1_1101, dusk).first_expiry is none
}

test "data that decays after it's saved is forgotten" (at: u8, bit: u8) {
  var orbits = saved([1h])
  var page = OrbitMemory.read_page(0)
  page[at % 64] ^= u8(1) << (bit % 8)
  OrbitMemory.write_page(0, page)
  expect orbits.load(0, dusk).held == 0
  expect orbits.expiry(0) is none
}

test "a slot that turns out to have older data, or another satellite's, isn't loaded" {
  var orbits = saved([1h])
  OrbitMemory.write_page(0, each(orbit_lasting(0, -1h), orbit_lasting(1, 1h)).frame)
  expect orbits.load(0, dusk).held == 0
}

test "a torn write doesn't count as saved" with OrbitMemory = Memory { bytes_per_write: 40 } {
  expect saved([1h]).expiry(0) is none
}

test "the same data is only written once" {
  var orbits = saved([1h])
  orbits.save(orbit_lasting(0, 1h))
  expect OrbitMemory.write_page.calls.size == 1
}

test "the data lasts until too few satellites have any" {
  orbits = saved([34m, 3h, -1h, 64m, 64m, 100h])
  expect [1, 2, 3, 4, 5].map(count => orbits.lasts_for(count, dusk)) == [176m, 1h, 1h, 30m, 0s]
}
