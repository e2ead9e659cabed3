import ./checks { expect_roster_mistake }
import ./measure { clock_text }
import ./samples { Groups, each_with_odd_commas }

test "each line has a runner and their paces" {
  roster = Roster.parse("# The club\nAnn: easy 5:40/km, hard 4:05/km\n\nZoë 2: jog 9:05/mi\nCy:")
  expect roster.mistakes.is_empty()
  expect roster.runners.map(runner => runner.name).join("|") == "Ann|Zoë 2|Cy"
  expect roster.runners[0].paces.get(:hard) == Pace { seconds: 245, per: :km }
  expect roster.runners[1].paces.get(:easy) == Pace { seconds: 545, per: :mi }
  expect roster.find("ZOË 2") == 1 and roster.find("Zoe") is none
}

test "a mistake in the runners points at its words" {
  expect_roster_mistake("Ann", "Ann", "a name and a colon")
  expect_roster_mistake(": easy 5:40/km", ":", "a name and a colon")
  expect_roster_mistake("Ann easy 5:40/km", "Ann easy 5", "a name and a colon")
  expect_roster_mistake("A/B: easy 5:40/km", "A/B", "slash")
  expect_roster_mistake("Ann:\nann: easy 5:40/km", "ann", "has this name")
  expect_roster_mistake("Ann: fast 3:00/km", "fast", "Expected walk")
  expect_roster_mistake("Ann: rest 3:00/km", "rest", "no pace")
  expect_roster_mistake("Ann: easy 5:40/km, jog 6:00/km", "jog", "already")
  expect_roster_mistake("Ann: easy 5:40/km hard 4:00/km", "hard", "comma")
  expect_roster_mistake(
    "Ann: easy 5:40/km, Ben: 5k in 25:00 # new",
    "Ben: 5k in 25:00",
    "their own",
  )
}

test "a pace needs minutes, seconds and a unit" {
  expect_roster_mistake(each("Ann: easy 5:40", "Ann: easy 5:40/m"), "5:40", "Expected a pace")
  pace = each("5", "5.40", "0:00", "60:00")
  expect_roster_mistake("Ann: easy {pace}/km", pace, "Expected a pace")
}

test "a pace that's wrong is left out, and the others are kept" {
  runner = Roster.parse("Ann: easy 5:4/km, hard 4:00/km").runners[0]
  expect runner.paces.keys() == [Effort.hard]
}

fn results(line: Str) -> List<(Int, Int)> {
  Roster.parse(line).runners[0].results.map((race, seconds) => (Int(race), Int(seconds)))
}

test "a line can have results among its paces" {
  line = "Ann: 5K in 20:00, easy 5:40/km, half in 1:33:00, 400 m in 62 s, Marathon in 3.5 h"
  expect Roster.parse(line).mistakes.is_empty() and Roster.parse(line).runners[0].paces.size == 1
  expect results(line) == [(5000, 1200), (21_098, 5580), (400, 62), (42_195, 12_600)]
}

test "a result can come straight after a name that ends in a digit" {
  expect results("Group 2:10k in 40:00") == [(10_000, 2400)]
  expect results("Group 2:10,000 m in 40:00") == [(10_000, 2400)]
  expect_roster_mistake("Group 2:7,5 km in 32:00", "7,5", "comma")
  expect_roster_mistake("Ann 10k in 40:00", "Ann 10k in 40", "a name and a colon")
}

test colon_ends_name {
  "Ann", "5k"                          => true
  "Group 2", " 5:40/km"                => true
  "", " easy 5:40/km"                  => false
  "Ann easy 5", "40/km"                => false
  "Group 2", "5k in 20:00"             => true
  "Group 2", "5k 20:00"                => false
  "Group 2", "1,500 km in"             => true
  "Group 2", "10,000 m in 40:00, oops" => true
  "Group 2", "10,000 m in 40:00 oops"  => false
  "Ann 5k in 20", "30,800 m in 2:30"   => false
}

test "a race is from 400 m to 100 km" {
  expect results("Di: 400 m in 1:00, 100 km in 9 h") == [(400, 60), (100_000, 32_400)]
  race = each("399 m", "100.001 km")
  expect_roster_mistake("Di: {race} in 1:00", race, "from 400 m to 100 km")
}

test "a result that's unfinished or runs on is left out" {
  (result, words, advice) = each(
    ("5k", "5k", "5k in 20:00"),
    ("5k 20:00", "5k", "5k in 20:00"),
    ("5000 in 20:00", "5000", "5k in 20:00"),
    ("20 min in 5k", "20", "5k in 20:00"),
    ("5k in", "in", "Expected a time"),
    ("5k in 20", "20", "Expected a time"),
    ("half in 1 h 35 min", "35", "comma"),
  )

  expect_roster_mistake("Di: {result}", words, advice)
  expect results("Di: {result}, mile in 6:00") == [(1609, 360)]
}

test "a decimal comma's number is all that's underlined" {
  expect_roster_mistake("Ann: 7,5 km in 32:00, 5k in 20:00", "7,5", "comma")
}

test "no piece of a number with a misplaced comma is a result or a pace" (groups: Groups) {
  number = each_with_odd_commas(groups) else return
  for entry in ["N km in 32:00", "N m in 5:00", "N in 32:00", "10k in N min", "easy N/km"] {
    line = "Di: mile in 6:00,{entry.replace("N", number)}, 5k in 20:00"
    expect_roster_mistake(line, number, "comma")
    expect results(line) == [(1609, 360), (5000, 1200)]
    expect Roster.parse(line).runners[0].paces.is_empty()
  }
}

test "a race in meters has no point" {
  number = each("1.500", "10.000", "800.0", "1,500.0")
  line = "Di: {number} m in 4:00, mile in 6:00"
  expect_roster_mistake(line, number, "no point")
  expect results(line) == [(1609, 360)]
}

test "a result's pace is from 1:30/km to 20:00/km" {
  expect results("Di: 1k in 1:30, 2k in 40:00") == [(1000, 90), (2000, 2400)]
  expect_roster_mistake("Di: 1k in 1:29", "1k in 1:29", "faster")
  expect_roster_mistake("Di: 2k in 40:01", "2k in 40:01", "slower")
}

test "only the first good result at a distance counts" {
  line = "Di: half in 1:35, 5k in 20:00, 5000 m in 19:00"
  expect Roster.parse(line).mistakes.size == 2 and results(line) == [(5000, 1200)]
  expect results("Di: half in 1:35, half in 1:35:00") == [(21_098, 5700)]
  second = "{each("1 mi", "1 mile", "1609 m")} in 5:00"
  expect_roster_mistake("Di: mile in 6:00, {second}", second, "already has a result")
}

type SecondsPerKm = Int where 91 <= it <= 1200
type Meters = Int where 400 <= it < 100_000
type Runs = List<(Meters, SecondsPerKm)> where 1 <= it.size <= 4

test "a line is read the same without the spaces after its times, even if it lacks its colon" (
  runs: Runs,
) {
  (name, has_thousands) = (each("Ann: ", "Ann:", "Ann "), each(false, true))
  entries = runs.map(((meters, pace)) => {
    distance = if has_thousands { meters.with_commas() } else { "{meters}" }
    "{distance} m in {clock_text(meters * pace / 1000)}"
  })

  first = "{name}3k in {each("12:00", "12:30")}{each(",", ",800 m in 2:30,")}"
  spaced = Roster.parse("{first.replace(",", ", ")}{entries.join(", ")}")
  close = Roster.parse("{first}{entries.join(",")}")
  expect close.runners == spaced.runners
  expect close.mistakes.map(found => found.message) == spaced.mistakes.map(found => found.message)
}

const sample_entries: List<Text> = [
  "easy 5:40/km",
  "hard 6:30/mi",
  "tempo 4:35/km",
  "5k in 20:00",
  "half in 1:33:00",
  "1,500 m in 5 min",
  "walk 9:00/km (or so, uphill)",
  "oops",
  "7,5 km in 32:00",
]

type Entry = Int where 0 <= it < sample_entries.size
type Entries = List<Entry> where it.size <= 4

fn written(choices: [Entry]) -> Text { choices.map(choice => sample_entries[choice]).join(", ") }

test "a runner has just the entries that end before a second name, however it's joined on" (
  ours: Entries,
  last: Entry,
  theirs: Entries,
) {
  joint = each("", " ", ",", ", ", " (with Cy, ")
  name = each("Ben: ", "Ben:", "Zoë : ", "Group 2: ", "sprint 3:00/km: ", ": ")
  first = "Ann: {written(ours + [last])}"
  roster = Roster.parse("{first}{joint}{name}{written(theirs)}\nDi: 5k in 30:00 # note: hilly")

  kept = if joint.starts_with(",") { first } else { "Ann: {written(ours)}" }
  alone = Roster.parse("{kept}\nDi: 5k in 30:00")
  expect roster.runners == alone.runners
  expect roster.mistakes.size == alone.mistakes.size + 1
  expect roster.mistakes.last()?.message.contains("a line of their own") == true
}

test "the slips in a runner's line that README.md warns of are read as it says" {
  expect results("Di: 7, 5 km in 32:00") == [(5000, 1920)]
  expect results("Di: half in 1 h, 35 min") == [(21_098, 3600)]
  expect results("Di: 5k in 19:58,4") == [(5000, 1198)]
  ann = Roster.parse("Ann: 10k in 42:00, Group 2:5k in 25:00, easy 6:00/km").runners[0]
  expect ann.paces.keys() == [Effort.easy] and ann.results.size == 1
}

test "any text is read as runners, and each mistake is within it" (name: Text, paces: Text) {
  text = "{name}:{paces}"
  for mistake in Roster.parse(text).mistakes {
    expect text.slice(mistake.words.start, mistake.words.end) is not none
  }
}
