// Which satellites are up, and how well they're heard.

// `palms` weakens every signal too much for a download, and `forest` hides all but two satellites.
// `only` hides those that have no bit in its mask, as a cliff would.
pub type Cover = open | palms | forest | only(u32)

// The satellites rise in turn, each twice a day, and ten are up at a time.
const period = 12h
const time_up = period / 32 * 10

fn since_rising(satellite: Int, time: Moment) -> Duration {
  (time - Moment.epoch() + period / 32 * (32 - satellite)) % period
}

// In dB-Hz.
pub fn signal(satellite: Int, time: Moment, cover: Cover) -> u8 {
  age = since_rising(satellite, time)
  if age >= time_up { return 0 }

  match cover {
    :open => 42
    :palms => 27
    :forest => if time_up * 2 / 5 <= age < time_up * 3 / 5 { 22 } else { 0 }
    :only(mask) => if ((mask >> satellite) & 1) == 1 { 42 } else { 0 }
  }
}

// New data is broadcast every two hours, and is good for four.
pub fn expiry(satellite: Int, time: Moment) -> Moment {
  min(time.round_down(2h) + 4h, time + (time_up - since_rising(satellite, time)))
}
