const four_per_km = Pace { seconds: 240, per: :km }.speed()
const eight_per_mile = Pace { seconds: 480, per: :mi }.speed()

test "a distance becomes the nearest second" {
  expect four_per_km.seconds_for(800) == 192
  expect four_per_km.seconds_for(2) == 0 and four_per_km.seconds_for(3) == 1
  expect eight_per_mile.seconds_for(1609) == 480
  expect eight_per_mile.seconds_for(42_195) == 12_585
}

test "a time becomes the nearest meter" {
  expect four_per_km.meters_in(120) == 500
  expect four_per_km.meters_in(1) == 4
  expect eight_per_mile.meters_in(4800) == 16_093
}

test "a half is rounded up" {
  expect Pace { seconds: 250, per: :km }.speed().seconds_for(10) == 3
  expect Pace { seconds: 400, per: :km }.speed().meters_in(1) == 3
}

test "a speed isn't rounded to a pace first" {
  half = Speed { meters: 21_098, seconds: 5580 }
  expect half.seconds_for(21_098) == 5580 and half.meters_in(5580) == 21_098
}

test "the largest lengths convert at the most extreme paces" {
  expect Pace { seconds: 3599, per: :km }.speed().seconds_for(max_amount) == 3_598_999_996
  expect Pace { seconds: 1, per: :mi }.speed().meters_in(max_amount) == 1_609_343_998_391
}

test "only an estimate is marked" {
  expect Figure.exact(59).time_text() == "0:59"
  expect Figure.exact(3599).time_text() == "59:59"
  expect Figure.estimated(3605).time_text() == "~1:00:05"
  expect Figure.exact(800).distance_text() == "800 m"
  expect Figure.estimated(12_500).distance_text() == "~12,500 m"
  expect Figure.unknown.time_text() == "?" and Figure.unknown.distance_text() == "?"
}
