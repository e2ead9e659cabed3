import ./shorthand { parse }

test "every example in the help is good shorthand" {
  for example in examples { expect parse(example.0).mistakes.is_empty() }
}
