import big

fn time_in(race: Race, results: List<(Race, Amount)>) -> RaceTime? {
  race_time(Map.of_pairs(results), race)
}

fn predicted(seconds: Amount) -> RaceTime { RaceTime { seconds, is_predicted: true } }

test "a result is used as it is, and with none there's no time" {
  expect time_in(5000, [(4999, 900), (5000, 1200)])
    == RaceTime { seconds: 1200, is_predicted: false }
  expect time_in(5000, []) is none
}

test "the time in a race with no result is predicted" {
  expect time_in(5000, [(10_000, 3000)]) == predicted(1439)
}

test "a prediction comes from the result that's nearest in meters, or the longer on a tie" {
  var results: List<(Race, Amount)> = [(3000, 660), (7000, 1800)]
  if each(true, false) { results.reverse() }
  expect time_in(5000, results) == predicted(1260)
  expect time_in(4999, results) == predicted(1134)
}

test "the furthest races can be predicted from the most extreme results" {
  expect time_in(100_000, [(400, 480)]) == predicted(167_131)
  expect time_in(400, [(100_000, 9000)]) == predicted(26)
}

fn power(number: Int, exponent: Size) -> big.Integer { big.Integer.from_int(number).pow(exponent) }

type SecondsPerKm = Int where 90 < it <= 1200

// 1.06 is 53/50, so the 50th powers can be compared exactly, with no floats.
test "a prediction is the nearest second to the formula's time" (
  known: Race,
  pace: SecondsPerKm,
  wanted: Race,
) {
  seconds = known * pace / 1000
  time = predict(known, seconds, wanted)
  doubled = power(2 * seconds, 50).mul(power(wanted, 53))
  expect power(2 * time - 1, 50).mul(power(known, 53)).compare(doubled) <= 0
  expect power(2 * time + 1, 50).mul(power(known, 53)).compare(doubled) > 0
}
