// The frames that cross the receiver's serial line. RECEIVER.md has their layouts.

must not panic

import crc

pub const satellite_count = 32
pub const satellites_for_position = 4
pub const sync_byte: u8 = 0xa5
pub const orbit_size = 64

const command_size = 6
const status_size = 51
const position_size = 21
const checksum_size = 4

// The weakest signal that orbit data can be downloaded from, in dB-Hz.
const strong_signal = 32

// Angles are in ten-millionths of a degree.
pub const degree = 10_000_000
pub type Latitude = Int where -90 * degree <= it <= 90 * degree
pub type Longitude = Int where -180 * degree <= it <= 180 * degree

pub type Satellite = Int where 0 <= it < satellite_count
pub type SatellitesUsed = Int where satellites_for_position <= it <= satellite_count
pub type ErrorCm = Int where 1 <= it <= 0xffff
pub type OrbitFrame = [u8; orbit_size]

// A frame gives a time as a u32 of seconds.
pub type SkyTime = Moment where 0 <= it.micros() <= 0xffff_ffff * 1_000_000

// A bit for each satellite.
pub type SatelliteSet = u32

pub fn only(satellite: Satellite) -> SatelliteSet { u32(1) << satellite }

pub table Search | code: u8 {
  warm_start     | 0x01
  full_search    | 0x02
}

pub table ReportKind | size: Size {
  status             | status_size
  position           | position_size
  orbit              | orbit_size
}

pub data Status {
  stamp_ms: u32,
  time: SkyTime?,
  search: Search?,
  held: SatelliteSet,  // The receiver has orbit data for these.
  heard: SatelliteSet,
  strong: SatelliteSet,  // These are heard well enough to download from.
}

pub data Position {
  stamp_ms: u32,
  latitude: Latitude,
  longitude: Longitude,
  error_cm: ErrorCm,
  satellites: SatellitesUsed,
}

// The whole frame is kept, so that the receiver's own checksum protects it until it's loaded again.
pub data Orbit { satellite: Satellite, expires: Moment, frame: OrbitFrame }

pub type Report = status(Status) | position(Position) | orbit(Orbit)

pub fn command(search: Search) -> [u8; command_size] {
  var frame: [u8; command_size] = [sync_byte, search.code, 0, 0, 0, 0]
  checksum = crc.crc32(0, frame[..2])
  frame.store_le32(2, checksum)
  frame
}

pub table report_kind(code: u8) -> ReportKind? {
  0x10 => :status
  0x11 => :position
  0x12 => :orbit
  else => none
}

// Returns none unless the bytes are exactly one undamaged report, with every field in range.
pub fn parse(frame: [u8]) -> Report? {
  // Stamps and times come from an undamaged frame of their kind, where RECEIVER.md puts them.
  claim if result is some(:position(position)) {
    is_undamaged(frame, 0x11, 21) and frame.le32(2) == position.stamp_ms
  }

  claim if result is some(:status(status)) {
    is_undamaged(frame, 0x10, 51)
      and frame.le32(2) == status.stamp_ms
      and Int(frame.load_le32(6)) * 1_000_000 == (status.time?.micros() else 0)
  }

  if frame.size < 2 or frame[0] != sync_byte { return none }
  kind = try report_kind(frame[1])
  if frame.size != kind.size { return none }

  end = frame.size - checksum_size
  if frame.load_le32(end) != crc.crc32(0, frame[..end]) { return none }

  match kind {
    :status => :status(try parse_status(frame))
    :position => :position(try parse_position(frame))
    :orbit => :orbit(try parse_orbit(frame))
  }
}

fn parse_status(frame: [u8]) -> Status? {
  require frame.size == status_size

  search: Search? = match frame[10] {
    0 => none
    1 => :warm_start
    2 => :full_search
    else => return none
  }

  var heard: SatelliteSet = 0, strong: SatelliteSet = 0
  for satellite in 0..satellite_count {
    signal = frame[15 + satellite]
    if signal > 0 { heard |= only(satellite) }
    if signal >= strong_signal { strong |= only(satellite) }
  }

  seconds = frame.load_le32(6)
  time: SkyTime? = if seconds == 0 { none } else { Moment.from_seconds(seconds) }
  Status { stamp_ms: frame.load_le32(2), time, search, held: frame.load_le32(11), heard, strong }
}

fn parse_position(frame: [u8]) -> Position? {
  require frame.size == position_size

  Position {
    stamp_ms: frame.load_le32(2),
    latitude: try Latitude.of(i32.wrap(frame.load_le32(6))),
    longitude: try Longitude.of(i32.wrap(frame.load_le32(10))),
    error_cm: try ErrorCm.of(frame.load_le16(14)),
    satellites: try SatellitesUsed.of(frame[16]),
  }
}

fn parse_orbit(bytes: [u8]) -> Orbit? {
  require bytes.size == orbit_size

  satellite = try Satellite.of(bytes[2])
  var frame = [u8(0); orbit_size]
  frame.copy_from(bytes)
  Orbit { satellite, expires: Moment.from_seconds(bytes.load_le32(3)), frame }
}

// This follows RECEIVER.md, and not the parser.
pub spec fn is_undamaged(frame: [u8], kind: u8, size: Int) -> Bool {
  frame.size == size
    and size >= 6
    and frame[0] == 0xa5
    and frame[1] == kind
    and frame.load_le32(size - 4) == crc.crc32_of(0, frame[..size - 4])
}
