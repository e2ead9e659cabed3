import ./measure { clock_text }

fn length(number: Str, unit: Str = "") -> Length {
  token = Token { kind: :number, text: number, words: Span { start: 0, end: 0 } }
  Quantity.of(token, unit_named(unit)).length()
}

fn refusal(number: Str, unit: Str = "") -> Text {
  _ = length(number, unit) catch mistake { return mistake.message }
  ""
}

test "distances are read in meters" {
  expect length("800", "m") == :meters(800) and length("1,200", "m") == :meters(1200)
  expect length("1.5", "km") == :meters(1500) and length("42.195", "k") == :meters(42_195)
  expect length("1", "mi") == :meters(1609) and length("3", "miles") == :meters(4828)
}

test "times are read in seconds" {
  expect length("90", "s") == :seconds(90) and length("1.5", "min") == :seconds(90)
  expect length("1:30") == :seconds(90) and length("1:30", "min") == :seconds(90)
  expect length("1.25", "h") == :seconds(4500) and length("1:15:00") == :seconds(4500)
}

test "every spelling of a unit has its size" {
  expect length("7", each("m", "meter", "meters", "metre", "metres")) == :meters(7)
  expect length("7", each("k", "km")) == :meters(7000)
  expect length("1000", each("mi", "mile", "miles")) == :meters(1_609_344)
  expect length("7", each("s", "sec", "secs", "second", "seconds")) == :seconds(7)
  expect length("7", each("min", "mins", "minute", "minutes")) == :seconds(420)
  expect length("7", each("h", "hr", "hour", "hours")) == :seconds(25_200)
}

test "any length reads back as it was written" (amount: Amount) {
  expect length("{amount}", "m") == :meters(amount)
  expect length("{amount}", "s") == :seconds(amount)
  if amount < 100_000 {
    expect length(amount.with_commas(), "m") == :meters(amount)
  } else {
    expect refusal(amount.with_commas(), "m").contains("comma")
  }

  expect length("{amount / 1000}.{(amount % 1000).zero_pad(3)}", "km") == :meters(amount)
  expect length("{amount / 60}:{(amount % 60).zero_pad(2)}") == :seconds(amount)
  expect length(clock_text(amount)) == :seconds(amount)
}

test "a length that a watch couldn't follow is refused, and isn't rounded" {
  expect refusal("10.5", "s").contains("whole") and refusal("1.33", "min").contains("whole")
  expect refusal("0", "m").contains("at least") and refusal("0:00").contains("at least")
  expect refusal("1.0005", "km").contains("decimals")
    and refusal("1.2.3", "km").contains("decimals")
  expect refusal("800").contains("needs a unit") and refusal("1:30", "h").contains("no unit")
  expect refusal(each("1:5", "1:60", "1:00:00:00", "1.5:00")).contains("Write a time")
}

test "a huge number is refused" {
  expect length("999999999", "m") == :meters(max_amount)
  expect refusal(each("1000000000", "9".repeat(30)), each("m", "mi", "h")).contains("too large")
  expect refusal("999999999", "h").contains("too large")
  expect refusal(each("999999999:00", "9223372036854775807:00")).contains("Write a time")
}
