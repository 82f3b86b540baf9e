// The receiver of RECEIVER.md, from when it's turned on until it's turned off.

import crc
import random
import ./reports
import ./sky { Cover }

// In ten-millionths of a degree.
pub data Place { latitude: Int, longitude: Int }

// The counts are seconds in a row.
type Channel {
  sought: Int = 0,
  tracked: Int = 0,
  strong: Int = 0,
  is_downloaded: Bool = false,
  expires: Moment? = none,
}

pub type Chip {
  started: Moment,
  seconds: Int,
  search: u8,
  knows_time: Bool,
  channels: [Channel; 32],
  measuring: Place,
}

pub fn Chip.new(started: Moment, place: Place) -> Chip {
  Chip {
    started,
    seconds: 0,
    search: 0,
    knows_time: false,
    channels: [Channel {}; 32],
    measuring: place,
  }
}

// Unlike the real receiver, this panics if it's given something that would do harm.
pub fn Chip.accept(edit self, frame: [u8], time: Moment) {
  end = frame.size - 4
  if frame[0] != 0xa5 or frame.le32(end) != crc.crc32(0, frame[..end]) {
    panic("the receiver was sent a damaged frame")
  }

  match (frame[1], frame.size) {
    (1 | 2, 6) => if @search != frame[1] {
      @search = frame[1]
      for edit channel in @channels { channel.sought = 0 }
    }
    (0x12, 64) => {
      expires = Moment.from_seconds(frame.load_le32(3))
      if expires <= time { panic("the receiver was sent expired orbit data") }
      @channels[frame[2]].expires = expires
    }
    else => panic("the receiver was sent an unknown frame")
  }
}

pub fn Chip.next_tick(self) -> Moment { @started + (@seconds + 1) * 1s }

// Finishes a second of work, and returns the reports on it.
pub fn Chip.tick(edit self, place: Place, cover: Cover, edit rng: random.Rng) -> List<u8> {
  time = @next_tick()
  @seconds += 1

  var output = List<u8>(), signals = [u8(0); 32], held = u32(0), used = u8(0)
  for satellite in 0..32 {
    edit channel = @channels[satellite]
    signal = sky.signal(satellite, time, cover)
    channel.listen(signal, @search)
    if channel.expires is some(expires) and channel.tracked > 1 {
      if expires <= time { panic("the receiver used orbit data that has expired") }
      used += 1
    }

    if channel.strong >= 30 and not channel.is_downloaded {
      expires = sky.expiry(satellite, time)
      channel.is_downloaded = true
      channel.expires = expires
      output.append(reports.orbit(u8(satellite), u32(expires.seconds())))
    }

    if channel.tracked > 0 { signals[satellite] = signal }
    if channel.tracked > 2 { @knows_time = true }
    if channel.expires is not none { held |= u32(1) << satellite }
  }

  if used >= 4 { output.append(@measure(used, cover, edit rng)) }
  @measuring = place

  reported_time = if @knows_time { u32(time.seconds()) } else { 0 }
  output + reports.status(u32(@seconds * 1000), reported_time, @search, held, signals)
}

fn Channel.listen(edit self, signal: u8, search: u8) {
  is_sought = search == 2 or (search == 1 and @expires is not none)
  @sought = if signal > 0 and is_sought { @sought + 1 } else { 0 }

  seconds_to_find = if search == 1 { 2 } else if signal >= 32 { 6 } else { 10 }
  @strong = if signal >= 32 and @tracked > 0 { @strong + 1 } else { 0 }
  @tracked = if signal > 0 and (@tracked > 0 or @sought >= seconds_to_find) {
    @tracked + 1
  } else {
    0
  }
}

// The position is where the handheld was as the second began.
fn Chip.measure(self, used: u8, cover: Cover, edit rng: random.Rng) -> List<u8> {
  error_cm = (if cover is :palms { 6000 } else { 2000 }) / Int(used)
  latitude = @measuring.latitude + rng.between(-error_cm / 2, error_cm / 2)
  longitude = @measuring.longitude + rng.between(-error_cm / 2, error_cm / 2)
  reports.position(u32((@seconds - 1) * 1000), i32(latitude), i32(longitude), u16(error_cm), used)
}
