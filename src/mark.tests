import ./frames { ErrorCm, Latitude }

fn at(latitude: Latitude, error_cm: ErrorCm = 200) -> Position {
  Position { ..unused, latitude, error_cm }
}

test "only positions from between the press and its deadline count" {
  var mark = Mark.new(10s)
  for measured_at in [0s, 10s, 10s + 999us, 85s + 1us] { mark.offer(at(9000), measured_at) }
  expect mark.fix() is none

  mark.offer(at(100), 10s + 1ms)
  mark.offer(at(200), 85s)
  expect mark.fix()?.latitude == 150
}

test "three sharp positions are enough, and it takes ten vague ones" {
  (error_cm, needed) = each((200, 3), (900, 10))
  var mark = Mark.new(0s)
  for count in 1..=12 {
    mark.offer(at(0, error_cm), count * 1s)
    expect mark.has_enough() == (count >= needed)
  }
}
