import ./frames { ErrorCm }

fn at(latitude: Latitude, longitude: Longitude, error_cm: ErrorCm) -> Position {
  Position { stamp_ms: 0, latitude, longitude, error_cm, satellites: 6 }
}

test "a position that's twice as sure counts four times as much" {
  fix = of([at(0, -1000, 100), at(500, -1500, 200)])
  expect (fix.latitude, fix.longitude) == (100, -1100)
}

test "positions on both sides of 180 degrees average to a place between them" {
  fix = of([at(0, 1_799_999_990, 200), at(0, -1_799_999_970, 200)])
  expect fix.longitude == -1_799_999_990 and fix.error_cm == 173
}

test "averaging doesn't remove the error that positions share" {
  expect of([at(5, 5, 400); 1]).error_cm == 400
  expect of([at(5, 5, 400); 10]).error_cm == 296
}

test "positions that disagree are poor, however sure the receiver is" {
  fix = of([at(0, 0, 100), at(3000, 0, 100), at(6000, 0, 100)])
  expect fix.error_cm == 2726 and fix.quality == :poor
}

test "scatter counts the same in every direction, and across 180 degrees" {
  (north, east) = each((0, 3000), (1800, 2400), (-2400, 1800))
  fix = of([at(-north, -east, 100), at(0, 0, 100), at(north, east, 100)])
  expect fix.error_cm == 2726 and fix.quality == :poor

  edge = 1_800_000_000
  across = of([at(-north, edge - east, 100), at(0, edge, 100), at(north, east - edge, 100)])
  expect across.error_cm == 2726 and across.longitude == edge
}

test quality_of {
  300, 3  => :good
  301, 3  => :fair
  1000, 3 => :fair
  1001, 3 => :poor
  1, 2    => :poor
}

type Positions = List<Position> where 1 <= it.size <= max_positions

test "the latitude agrees with a plain mean in floats" (positions: Positions) {
  weights = positions.sum(each => 1.0 / F64(each.error_cm).powi(2))
  total = positions.sum(each => F64(each.latitude) / F64(each.error_cm).powi(2))

  // A whole-number weight is right to one part in 65,536.
  latitudes = positions.map(each => each.latitude).sorted()
  tolerance = 0.51 + F64(latitudes[latitudes.size - 1] - latitudes[0]) / 65_536.0
  expect (F64(of(positions).latitude) - total / weights).abs() <= tolerance
}

// Each is within about 360 m of one spot, and its error is up to 25.6 m.
data Nearby { north: i16, east: i16, vagueness: u8 }

type Cluster = List<Nearby> where 1 <= it.size <= max_positions

fn Nearby.error_cm(self) -> ErrorCm { (Int(@vagueness) + 1) * 10 }

fn plain_mean(cluster: [Nearby], value: pure fn(Nearby) -> F64) -> F64 {
  cluster.sum(each => value(each) / F64(each.error_cm()).powi(2))
    / cluster.sum(each => 1.0 / F64(each.error_cm()).powi(2))
}

test "the longitude and the error agree with plain floats" (cluster: Cluster) {
  fix = of(cluster.map(each => at(each.north, Int(each.east) - 835_024_000, each.error_cm())))
  (north, east) = (F64(fix.latitude), F64(fix.longitude + 835_024_000))
  expect (east - plain_mean(cluster, each => F64(each.east))).abs() <= 0.51

  square =
    plain_mean(cluster, each => (F64(each.north) - north).powi(2) + (F64(each.east) - east).powi(2))
  variance = plain_mean(cluster, each => F64(each.error_cm()).powi(2))
  expected = (variance / 2.0 + variance / 2.0 / F64(cluster.size)).sqrt()

  // Scatter is rounded down twice: to a unit of angle, which is 1.1132 cm, and to a centimeter.
  expect (F64(fix.error_cm) - max(expected, square.sqrt() * 1.1132)).abs() <= 2.12
}
