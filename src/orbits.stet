// Saves each satellite's orbit data, tracks when it expires, and loads it into the receiver.

must only panic explicitly

import ../hardware { OrbitMemory, Receiver }
import ./frames { Orbit, Satellite, SatelliteSet, satellite_count }

// The receiver keeps its data until it's turned off, so that has to outlast a press, a refresh that
// follows it and a press that joins the refresh. With no start over, those take up to 213 s.
pub const load_margin = 4m

// No real data lasts longer. If some seems to, either it or our time is wrong.
const longest_life = 4h

// Only the expiry times are kept here. The data stays in the memory, in the slot that has its
// satellite's number, so a torn write can only lose the data that it was replacing.
pub type Orbits { expiries: [Moment?; satellite_count] }

pub fn Orbits.restore() -> Orbits {
  var orbits = Orbits { expiries: [none; satellite_count] }
  for satellite in 0..satellite_count { _ = orbits.read(satellite) }
  orbits
}

// Reads a slot, and corrects our record of it, so that a refresh will make up for any damage.
fn Orbits.read(edit self, satellite: Satellite) -> Orbit? {
  claim if result is some(orbit) {
    is_undamaged(orbit.frame) and orbit.expires.micros() == expiry_micros(orbit.frame)
  }

  page = OrbitMemory.read_page(satellite)
  if frames.parse(page) is some(:orbit(orbit)) and orbit.satellite == satellite {
    @expiries[satellite] = orbit.expires
    return orbit
  }

  @expiries[satellite] = none
  none
}

pub fn Orbits.save(edit self, orbit: Orbit) {
  // Most downloads repeat what's saved, and writing it again would only wear the memory.
  if @read(orbit.satellite) == orbit { return }

  OrbitMemory.write_page(orbit.satellite, orbit.frame)
  _ = @read(orbit.satellite)  // The write may not have worked.
}

pub fn Orbits.expiry(self, satellite: Satellite) -> Moment? { @expiries[satellite] }

// How much longer a satellite's data can be loaded, which is 0s if it can't be now.
fn Orbits.life_left(self, satellite: Satellite, time: Moment) -> Duration {
  expires = @expiries[satellite] else return 0s
  if load_margin < expires - time <= longest_life { expires - time - load_margin } else { 0s }
}

// The satellites whose data may be good to load. Until the time is known, any that's saved may be.
pub fn Orbits.maybe_loadable(self, time: Moment?) -> SatelliteSet {
  var found: SatelliteSet = 0
  for satellite in 0..satellite_count {
    if time is some(known) and @life_left(satellite, known) == 0s { continue }
    if @expiries[satellite] is not none { found |= frames.only(satellite) }
  }

  found
}

// Reads the slots that aren't `loadable`, since it may only have been their last read that was bad.
pub fn Orbits.read_others(edit self, loadable: SatelliteSet) {
  for satellite in 0..satellite_count {
    if (loadable & frames.only(satellite)) == 0 { _ = @read(satellite) }
  }
}

// How much longer there will be data to load for at least `count` satellites.
pub fn Orbits.lasts_for(self, count: Int, time: Moment) -> Duration {
  var lives = [0s; satellite_count]
  for satellite in 0..satellite_count { lives[satellite] = @life_left(satellite, time) }

  var longest = 0s
  for life in lives {
    if life > longest and lives.count(other => other >= life) >= count { longest = life }
  }

  longest
}

// What the receiver holds after a load, and when the first of the data that was sent expires.
pub data Loaded { held: SatelliteSet, first_expiry: Moment? = none }

// Loads the data that's good at `time` and that the receiver doesn't hold. Each frame is checked as
// it's sent, since it may have decayed since it was last read.
pub fn Orbits.load(edit self, held: SatelliteSet, time: Moment) -> Loaded {
  // Expired or damaged orbit data is never loaded, nor any that has under four minutes left.
  claim before Receiver.write(frame) {
    is_undamaged(frame) and expiry_micros(frame) > time.micros() + 240_000_000
  }

  claim every Receiver.write(frame) returned _ { lasts_until(frame, result.first_expiry) }
  claim if result.first_expiry is some(expires) { expires - time > 4m }

  var loaded = Loaded { held }
  for satellite in 0..satellite_count {
    if (held & frames.only(satellite)) != 0 or @life_left(satellite, time) == 0s { continue }
    orbit = @read(satellite) else continue
    if @life_left(satellite, time) == 0s { continue }

    Receiver.write(orbit.frame)
    loaded.held |= frames.only(satellite)
    loaded.first_expiry = min(loaded.first_expiry else orbit.expires, orbit.expires)
  }

  loaded
}

pub spec fn lasts_until(frame: [u8], time: Moment?) -> Bool {
  time is some(known) and known.micros() <= expiry_micros(frame)
}

// These two follow RECEIVER.md, and not the parser.
spec fn is_undamaged(frame: [u8]) -> Bool { frames.is_undamaged(frame, 0x12, 64) }

spec fn expiry_micros(frame: [u8]) -> Int { Int(frame.le32(3) else 0) * 1_000_000 }
