// The text has to have just this one mistake.
fn expect_mistake(text: Str, words: Str, message: Str) {
  mistakes = Roster.parse(text).mistakes
  expect mistakes.size == 1
  expect text[mistakes[0].words.start..mistakes[0].words.end] == words
  expect mistakes[0].message.contains(message)
}

test "each line has a runner and their paces" {
  roster = Roster.parse("# The club\nAnn: easy 5:40/km, hard 4:05/km\n\nZoë 2: jog 9:05/mi\nCy:")
  expect roster.mistakes.is_empty()
  expect roster.runners.map(runner => runner.name).join("|") == "Ann|Zoë 2|Cy"
  expect roster.runners[0].paces.get(:hard) == Pace { seconds: 245, per: :km }
  expect roster.runners[1].paces.get(:easy) == Pace { seconds: 545, per: :mi }
  expect roster.find("ZOË 2") == 1 and roster.find("Zoe") is none
}

test "a mistake points at its words" {
  expect_mistake("Ann", "Ann", "a name and a colon")
  expect_mistake(": easy 5:40/km", ":", "a name and a colon")
  expect_mistake("Ann easy 5:40/km", "Ann easy 5", "a name and a colon")
  expect_mistake("A/B: easy 5:40/km", "A/B", "slash")
  expect_mistake("Ann:\nann: easy 5:40/km", "ann", "has this name")
  expect_mistake("Ann: fast 3:00/km", "fast", "Expected walk")
  expect_mistake("Ann: rest 3:00/km", "rest", "no pace")
  expect_mistake("Ann: easy 5:40/km, jog 6:00/km", "jog", "already")
  expect_mistake("Ann: easy 5:40/km hard 4:00/km", "hard", "comma")
}

test "a pace needs minutes, seconds and a unit" {
  expect_mistake(each("Ann: easy 5:40", "Ann: easy 5:40/m"), "5:40", "Expected a pace")
  pace = each("5", "5.40", "0:00", "60:00")
  expect_mistake("Ann: easy {pace}/km", pace, "Expected a pace")
}

test "a pace that's wrong is left out, and the others are kept" {
  runner = Roster.parse("Ann: easy 5:4/km, hard 4:00/km").runners[0]
  expect runner.paces.keys() == [Effort.hard]
}

test "any text is read, and each mistake is within it" (name: Text, paces: Text) {
  text = "{name}:{paces}"
  for mistake in Roster.parse(text).mistakes {
    expect text.slice(mistake.words.start, mistake.words.end) is not none
  }
}
