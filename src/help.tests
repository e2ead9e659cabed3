import ./shorthand { parse }

test "every example is good shorthand" {
  for example in examples { expect parse(example.0).mistakes.is_empty() }
}
