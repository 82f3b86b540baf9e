import ./frames { Latitude, Longitude }

fn fix(quality: Quality, error_cm: Int, latitude: Latitude = 0, longitude: Longitude = 0) -> Fix {
  Fix { latitude, longitude, quality, error_cm, positions: 3 }
}

test objection {
  fix(:fair, 500), fix(:fair, 499) => none
  fix(:fair, 500), fix(:fair, 500) => :kept
  fix(:fair, 500), fix(:fair, 501) => :kept
  fix(:poor, 100), fix(:fair, 900) => none
  fix(:fair, 900), fix(:poor, 100) => :kept
  fix(:fair, 301), fix(:good, 300) => none
  fix(:good, 300), fix(:fair, 301) => :kept
}

test "a fix is too far once it's over 30 m and both errors away, in any direction" {
  // 3,500 units of angle are 3,896 cm.
  (north, east) = each((3500, 0), (0, -3500), (-2100, 2800))
  fresh = fix(:good, 200, north, east)
  expect objection(fix(:fair, 696), fresh) is none
  expect objection(fix(:fair, 695), fresh) == :too_far
}

test "a fix that's too far and no better is too far" {
  expect objection(fix(:good, 100), fix(:fair, 900, 9000)) == :too_far
}

test "fixes on either side of 180 degrees are near each other" {
  expect objection(fix(:fair, 500, 0, 1_799_999_000), fix(:good, 200, 0, -1_799_999_000)) is none
}
