// Averages a few positions, and says how good the result is.

must not panic

import ./frames { Latitude, Longitude, Position, degree }

pub const max_positions = 10

// With fewer than this, one wild position could go unnoticed.
const min_positions = 3

pub type Quality = good | fair | poor

pub data Fix {
  latitude: Latitude,  // In ten-millionths of a degree, as is the longitude.
  longitude: Longitude,
  quality: Quality,
  error_cm: Int,    // The expected (RMS) distance from the true place.
  positions: Size,  // How many were averaged.
}

pub fn of(positions: [Position]) -> Fix {
  require 1 <= positions.size <= max_positions

  // The average is never north or south of all the positions.
  claim any each in positions { each.latitude <= result.latitude }
  claim any each in positions { each.latitude >= result.latitude }

  // Longitudes are measured from the first, so that those on either side of 180° don't average
  // to 0.
  origin = positions[0].longitude
  longitude = wrapped(origin + mean(positions, each => wrapped(each.longitude - origin)))
  latitude = mean(positions, each => each.latitude)

  error_cm = max(expected_error_cm(positions), scatter_cm(positions, latitude, longitude))
  quality = quality_of(error_cm, positions.size)
  Fix { latitude, longitude, quality, error_cm, positions: positions.size }
}

fn quality_of(error_cm: Int, count: Size) -> Quality {
  if count < min_positions or error_cm > 1000 { return :poor }
  if error_cm > 300 { :fair } else { :good }
}

// Half of each position's variance is shared with the others, so averaging only shrinks the rest.
fn expected_error_cm(positions: [Position]) -> Int {
  require 1 <= positions.size <= max_positions

  variance = mean(positions, each => each.error_cm * each.error_cm)
  ((variance + variance / positions.size) / 2).isqrt()
}

// Reflected signals can scatter positions more than the receiver expects.
fn scatter_cm(positions: [Position], latitude: Latitude, longitude: Longitude) -> Int {
  require 1 <= positions.size <= max_positions

  root_cm(mean(positions, each => square_of(each.latitude - latitude, each.longitude - longitude)))
}

pub fn distance_cm(a: Fix, b: Fix) -> Int {
  root_cm(square_of(a.latitude - b.latitude, a.longitude - b.longitude))
}

// The square of an angle on the ground. This takes a degree of longitude at its widest, so it errs
// high, by under 2% in Costa Rica.
fn square_of(north: Int, turn: Int) -> Int {
  require -180 * degree <= north <= 180 * degree

  east = wrapped(turn)
  north * north + east * east
}

fn root_cm(square: Int) -> Int {
  require square >= 0

  cm_per_degree = 11_132_000
  square.isqrt() * cm_per_degree / degree
}

// Weights each position by the inverse of its variance, and rounds to the nearest.
fn mean(positions: [Position], value: pure fn(Position) -> Int) -> Int {
  require 1 <= positions.size <= max_positions

  claim any each in positions { value(each) <= result }
  claim any each in positions { value(each) >= result }

  var sum = WeightedSum.of(value(positions[0]), weight_of(positions[0]))
  for at in 1..positions.size {
    invariant sum.weight <= at * max_weight
    invariant any each in positions { value(each) == sum.low }
    invariant any each in positions { value(each) == sum.high }

    sum = sum.plus(value(positions[at]), weight_of(positions[at]))
  }

  sum.mean()
}

const max_weight = 1 << 48

type Weight = Int where 1 <= it <= max_weight
type TotalWeight = Int where 1 <= it <= max_positions * max_weight

fn weight_of(position: Position) -> Weight { max_weight / (position.error_cm * position.error_cm) }

// `low` and `high` are the least and the greatest of the values that were added.
type WeightedSum { total: i128, weight: TotalWeight, low: Int, high: Int }
  claim @low * @weight <= @total <= @high * @weight

fn WeightedSum.of(value: Int, weight: Weight) -> WeightedSum {
  WeightedSum { total: i128(value) * weight, weight, low: value, high: value }
}

fn WeightedSum.plus(self, value: Int, weight: Weight) -> WeightedSum {
  require @weight + weight <= max_positions * max_weight

  WeightedSum {
    total: @total + i128(value) * weight,
    weight: @weight + weight,
    low: min(@low, value),
    high: max(@high, value),
  }
}

fn WeightedSum.mean(self) -> Int {
  claim @low <= result <= @high

  Int((@total + @weight / 2).floor_div(@weight))
}

fn wrapped(angle: Int) -> Longitude {
  turned = angle.floor_mod(360 * degree)
  if turned > 180 * degree { turned - 360 * degree } else { turned }
}
