fn length(number: Str, unit: Str = "") -> Length {
  token = Token { kind: :number, text: number, words: Span { start: 0, end: 0 } }
  Quantity.of(token, unit_named(unit)).length()
}

fn refusal(number: Str, unit: Str = "") -> Text {
  _ = length(number, unit) catch mistake { return mistake.message }
  ""
}

test "distances are read in meters" {
  expect length("800", "m") == :meters(800) and length("1,200", "m") == :meters(1200)
  expect length("1.5", "km") == :meters(1500) and length("42.195", "k") == :meters(42_195)
  expect length("1", "mi") == :meters(1609) and length("3", "miles") == :meters(4828)
}

test "times are read in seconds" {
  expect length("90", "s") == :seconds(90) and length("1.5", "min") == :seconds(90)
  expect length("1:30") == :seconds(90) and length("1:30", "min") == :seconds(90)
  expect length("1.25", "h") == :seconds(4500) and length("1:15:00") == :seconds(4500)
}

test "a length that a watch couldn't follow is refused, and isn't rounded" {
  expect refusal("10.5", "s").contains("whole") and refusal("1.33", "min").contains("whole")
  expect refusal("0", "m").contains("at least") and refusal("0:00").contains("at least")
  expect refusal("1.0005", "km").contains("decimals")
    and refusal("1.2.3", "km").contains("decimals")
  expect refusal("800").contains("needs a unit") and refusal("1:30", "h").contains("no unit")
  expect refusal(each("1:5", "1:60", "1:00:00:00", "1.5:00")).contains("Write a time")
}

test "a huge number is refused" {
  expect length("999999999", "m") == :meters(max_amount)
  expect refusal(each("1000000000", "9".repeat(30)), each("m", "mi", "h")).contains("too large")
  expect refusal("999999999", "h").contains("too large")
  expect refusal(each("999999999:00", "9223372036854775807:00")).contains("Write a time")
}
