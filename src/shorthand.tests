import ./checks { expect_workout_mistake }
import ./measure { clock_text }
import ./samples { Groups, each_with_odd_commas }
import ./workout { unfold }

// Returns the steps that the text unfolds into, in shorthand of the plainest kind.
fn outline(text: Str) -> Text {
  unfold(parse(text).items)
    .map(step => match step.length.value {
      :meters(meters) => "{meters}m {step.effort.name}"
      :seconds(seconds) => "{clock_text(seconds)} {step.effort.name}"
    })
    .join(", ")
}

fn expect_steps(text: Str, steps: Str) {
  expect parse(text).mistakes.is_empty()
  expect outline(text) == steps
}

test "the line in SPEC.md unfolds into four rounds" {
  expect_steps(
    "4 x (800 m hard, 2 min easy)",
    List.filled(4, Text("800m hard, 2:00 easy")).join(", "),
  )
}

test "steps are separated by commas or lines, and comments are skipped" {
  expect_steps(
    "# Tuesday\n10 min jog, 1 km tempo,\r\n\n1:30 rest # drink",
    "10:00 easy, 1000m tempo, 1:30 rest",
  )
  expect_steps("", "")
}

test "spaces and capitals don't matter" {
  expect_steps(
    each("2x400M Hard", "2 × 400 m hard", "\u{feff}2*(400m hard)"),
    "400m hard, 400m hard",
  )
}

test "a recovery that's marked between belongs to the brackets that it's in" {
  expect_steps("2 x (800 m hard, 2 min easy between repeats)", "800m hard, 2:00 easy, 800m hard")
  expect_steps(
    "2 x (2 x 10 s sprint, 50 m walk between, 1 min rest between)",
    "0:10 sprint, 0:10 sprint, 50m walk, 1:00 rest, 0:10 sprint, 0:10 sprint",
  )
  expect_steps(
    "2 x (2 x (200 m hard, 30 s rest between), 3 min easy between)",
    "200m hard, 0:30 rest, 200m hard, 3:00 easy, 200m hard, 0:30 rest, 200m hard",
  )
}

test "a mistake in a workout points at its words" {
  expect_workout_mistake("1 km easy\n800 m hrad", "hrad", "Expected rest")
  expect_workout_mistake("800 hard", "800", "needs a unit")
  expect_workout_mistake("warm up", "warm", "Expected a length")
  expect_workout_mistake("1 km easy,, 1 km hard", ",", "Expected a length")
  expect_workout_mistake("800 m hard 2 min easy", "2", "Expected a comma")
  expect_workout_mistake("800 m hard)", ")", "wasn't opened")
  expect_workout_mistake("2 x (800 m hard\n1 km easy", "(", "isn't closed")
  expect_workout_mistake("2 x (800 m hrad)", "hrad", "Expected rest")
  expect_workout_mistake("200 m rest", "200 m rest", "standing still")
  expect_workout_mistake("0 x 1 km hard", "0", "from 1 to")
  expect_workout_mistake("1.5 x 1 km hard", "1.5", "whole times")
}

test "a comma that can't be between thousands is a mistake" {
  expect_workout_mistake("0,400 km hard", "0,400", "comma")
  expect_workout_mistake("1200,800 m hard", "1200,800", "comma")
  expect_workout_mistake("0,004 x 1 km hard", "0,004", "comma")
}

test "a length only has a comma if it's in meters and under 100,000" {
  for (number, unit, advice) in [
    ("400,800", "m", "400-800 m"),
    ("200,400,800", "m", "400-800 m"),
    ("200,400,600,800", "m", "400-800 m"),
    ("100,000", "m", "leave out the comma"),
    ("1,500", "km", "1.5 with a point"),
    ("1,200", "s", "with none"),
  ] {
    expect_workout_mistake("{number} {unit} hard", number, advice)
    expect outline("{number} {unit} hard") == ""
  }

  expect_steps("99,999 m easy", "99999m easy")
  expect_steps("100000 m easy", "100000m easy")
  expect_steps("1,200-800 m hard", "1200m hard, 800m hard")
}

// Returns a number that has commas, its value, and whether that's how the value is written.
fn each_number_with_commas() -> (Text, Int, Bool) {
  number = each("0", "00", "000", "01", "1", "12", "99", "012", "100", "1200")
    + each(",000", ",400", ",999", ",040,400", ",40", ",4000")
  value = number.replace(",", "").to_int() else panic("it has only digits")
  (number, value, value.with_commas() == number)
}

test "a count with commas is read exactly when that's how its number is written" {
  (number, _, is_well_written) = each_number_with_commas()
  expect parse("{number} x 1 m hard").mistakes.is_empty() == is_well_written
}

test "a length with commas is read exactly when it's well written, in meters and under 100,000" {
  (number, value, is_well_written) = each_number_with_commas()
  unit = each("m", "metres", "km", "mi", "s", "min", "h")
  is_allowed = is_well_written and unit is "m" | "metres" and value < 100_000
  for lengths in [
    "{number} {unit}",
    "1-{number} {unit}",
    "{number}-{value} {unit}",
    "{number} to {2 * value} {unit} by {value}",
    "{value} to {2 * value} {unit} by {number}",
    "1 to {number} {unit} by {value - 1}",
  ] {
    text = "{lengths} hard"
    expect parse(text).mistakes.is_empty() == is_allowed
    if is_allowed { expect outline(text) == outline(text.replace(",", "")) }
  }

  // Meters take no point, and nothing else takes a comma.
  expect not parse("{number}.0 {unit} hard").mistakes.is_empty()
}

// N stands for a number, in each place where a workout can have one.
const number_places: List<Text> = [
  "N m hard",
  "N km hard",
  "N min easy",
  "N hard",
  "N x 400 m hard",
  "2 x N mi hard",
  "N x (400 m hard, 1 min rest)",
  "N-2 km hard",
  "1-N-2 km (hard, 1 min rest)",
  "1-N s hard",
  "N to 9 km by 1 hard",
  "1 to N km by 1 hard",
  "1 to 9 km by N hard",
  "1 km @ N km pace",
  "1 km hard at N/km",
  "1 km hard in N min",
  "1 km hard in N:00",
]

test "a misplaced comma between digits is the mistake, and no piece of its number is read" (
  groups: Groups,
) {
  number = each_with_odd_commas(groups) else return
  for place in number_places {
    text = "1 km easy,{place.replace("N", number)}, 2 km easy"
    expect_workout_mistake(text, if place.has(':') { "{number}:00" } else { number }, "comma")
    expect outline(text) == "1000m easy, 2000m easy"
  }
}

type Whole = Int where 1 <= it <= 999
type Thousandths = Int where 0 <= it <= 999

test "wherever a number is in meters, it has no point, and in km it may" (
  whole: Whole,
  thousandths: Thousandths,
) {
  decimals = each("0", "000", "000.000", "5", thousandths.zero_pad(3))
  (number, m) = ("{whole}.{decimals}", each("m", "metres"))
  for part in [
    "{number} {m} hard",
    "5 x {number}{m} @ 5k pace",
    "{number}-2000 {m} hard",
    "1 km-{number}-1:30-2000 {m}-3 km (hard, 1 min rest)",
    "{number} to 2000 {m} by 1 hard",
    "1 to {number} {m} by 1 hard",
    "1 km to 3000 {m} by {number} hard",
    "1 to 3 km by {number} {m} hard",
    "1 km @ {number} {m} pace",
  ] {
    text = "1 km easy, {part}, 2 km easy"
    expect_workout_mistake(text, number, "no point")
    expect outline(text) == "1000m easy, 2000m easy"
  }

  expect_steps(
    "{whole}.{thousandths.zero_pad(3)}-100 km-400 {m} hard",
    "{1000 * whole + thousandths}m hard, 100000m hard, 400m hard",
  )
}

type LapSeconds = Int where 36 <= it <= 480
type Meters = Int where 1 <= it < 100_000

test "whatever follows the comma after a time is read as it is after a space" (
  seconds: LapSeconds,
  meters: Meters,
) {
  time = each(clock_text(seconds), "0:0{clock_text(seconds)}")
  number = each("{meters}", meters.with_commas())
  for next in ["{number} m easy", "{number} x 1 s hard", "{number}-400 m hard", "{time} rest"] {
    expect_steps("400 m in {time},{next}", outline("400 m hard, {next}"))
  }
}

test "a recovery between repeats needs a repeat, and has to follow some work" {
  expect_workout_mistake(
    "4 x 800 m hard, 2 min easy between",
    "2 min easy between",
    "Put this in a repeat",
  )
  expect_workout_mistake("2 x (1 min easy between, 1 km hard)", "1 km hard", "Put this before")
  expect_workout_mistake("2 x (1 min easy between)", "2 x (1 min easy between)", "no work")
  expect_workout_mistake("2 x ()", "2 x ()", "no work")
}

test "what's whole is still read while the rest is typed" {
  expect outline("2 x (800 m hard, 2 mi") == "800m hard, 800m hard"
  expect outline("1 x (800 m hard, 2 min easy betw") == "800m hard, 2:00 easy"
  expect outline("1 km easy, 2 y (1 s hard, 2 s hard), 2 km easy") == "1000m easy, 2000m easy"
  expect outline("2 x (1 km hard\n1 km easy") == "1000m hard, 1000m hard, 1000m easy"
}

test "very deep nesting is a mistake, and doesn't overflow the stack" {
  expect_steps("{"1 x (".repeat(50)}1 s hard{")".repeat(50)}", "0:01 hard")
  expect parse("1 x (".repeat(100_000)).mistakes.any(found => found.message.contains("too deeply"))
}

test "a ladder lists its rungs, or gives a range" {
  expect_steps(
    each("400-800-1200 m hard", "400 to 1200 m by 400 hard", "400 m to 1.2 km by 400 m hard"),
    "400m hard, 800m hard, 1200m hard",
  )
  expect_steps("1-2-1 min tempo", "1:00 tempo, 2:00 tempo, 1:00 tempo")
  expect_steps("0:30 to 1:00 by 15 s hard", "0:30 hard, 0:45 hard, 1:00 hard")
  expect_steps("400-800 m-1-2 km hard", "400m hard, 800m hard, 1000m hard, 2000m hard")
  expect_steps("1 to 3 mi by 1 steady", "1609m steady, 3219m steady, 4828m steady")
}

test "a time such as 1:00 can be a rung beside any unit" {
  expect_steps("1:00-90 s hard", "1:00 hard, 1:30 hard")
  expect_steps("30 s to 90 s by 0:30 hard", "0:30 hard, 1:00 hard, 1:30 hard")
}

test "lengths that can stand alone mean the same in a ladder" {
  lengths = ["1:30", "1:30 min", "1:05:00", "45 s", "2 min", "400 m", "1 km", "1 mi"]
  (first, second, third) = (each(lengths), each(lengths), each(lengths))
  expect_steps(
    "{first}-{second}-{third} hard",
    outline("{first} hard, {second} hard, {third} hard"),
  )
}

test "lengths that can stand alone mean the same in a range" {
  first = each("1:00", "60 s", "1 min")
  last = each("3:00", "180 s", "3 min")
  rise = each("1:00", "60 s", "1 min")
  expect_steps("{first} to {last} by {rise} hard", "1:00 hard, 2:00 hard, 3:00 hard")
}

test "beside hours, 1:30 isn't taken for a minute and a half" {
  expect not parse(each("1:30-2 h easy", "1:00 to 2 h by 0:30 easy")).mistakes.is_empty()
  expect_steps("1:30:00-2 h easy", "1:30:00 easy, 2:00:00 easy")
}

test "a rung that's over ten times the number with its unit needs a unit of its own" {
  expect_workout_mistake("400-800-1k hard", "800", "its own unit")
  expect_workout_mistake("30-60-2 min hard", "60", "its own unit")
  expect_workout_mistake("11-5-1 min hard", "11", "its own unit")
  expect_workout_mistake("400-800-1200-1 mi hard", "1200", "its own unit")
  for ladder in ["400-800-1k", "30-60-2 min", "11-5-1 min", "400-800-1200-1 mi"] {
    expect outline("{ladder} hard") == ""
  }

  expect_steps("400-800 m-1k hard", "400m hard, 800m hard, 1000m hard")
  expect_steps("10-5-1 min hard", "10:00 hard, 5:00 hard, 1:00 hard")
  expect_steps("30-60 s-2 min hard", "0:30 hard, 1:00 hard, 2:00 hard")
  expect_steps("1600-800-100 m hard", "1600m hard, 800m hard, 100m hard")
}

const rung_numbers: List<Int> = [1, 2, 10, 11, 20, 21, 110, 111]
const rung_units: List<Text> = ["m", "km", "mi", "s", "min", "h"]

type RungNumber = Int where 0 <= it < rung_numbers.size
type RungUnit = Int where 0 <= it < rung_units.size
type Rungs = List<(RungNumber, RungUnit?)> where it.size <= 4

test "a ladder is read as its rungs are alone, unless one breaks the rule of ten times" (
  earlier: Rungs,
  last: (RungNumber, RungUnit),
) {
  rungs = earlier + [(last.0, some(last.1))]
  var written = List<Text>(), alone = List<Text>(), is_slip = false
  for index, (number, own_unit) in rungs {
    some((giver, some(unit))) =
      rungs[index..].first_where(rung => rung.1 is not none) else panic("the last rung has a unit")
    length = "{rung_numbers[number]} {rung_units[unit]}"
    written.push(if own_unit is none { "{rung_numbers[number]}" } else { length })
    alone.push("{length} hard")
    if rung_units[unit] is not "m" | "s" and rung_numbers[number] > 10 * rung_numbers[giver] {
      is_slip = true
    }
  }

  text = "{written.join("-")} hard"
  expect parse(text).mistakes.map(found => found.message.contains("its own unit"))
    == if is_slip { [true] } else { [] }
  expect outline(text) == if is_slip { "" } else { outline(alone.join(", ")) }
}

test "a rung shares a large unit up to ten times its number, however the two are written" {
  (most, too_many, giver) = each(("10", "10.05", "1"), ("15", "16", "1.5"), ("2.5", "3", "0.25"))
  unit = each("k", "km", "mi", "min", "h")
  expect_steps("{most}-{giver} {unit} hard", outline("{most} {unit} hard, {giver} {unit} hard"))
  expect_workout_mistake("{too_many}-{giver} {unit} hard", too_many, "its own unit")
  expect_workout_mistake(
    "2 x ({too_many}-1:00:00-{giver} {unit} (hard, easy))",
    too_many,
    "its own unit",
  )
  expect_workout_mistake("{too_many} to {giver} {unit} by 1 hard", too_many, "its own unit")
}

test "1:30 min counts as a minute and a half, and a rung such as 30:00 takes no unit" {
  expect_steps("15-1:30 min hard", "15:00 hard, 1:30 hard")
  expect_workout_mistake("16-1:30 min hard", "16", "its own unit")
  expect_steps("30:00-2 min hard", "30:00 hard, 2:00 hard")
}

test "a range's rise takes the unit that's just before it" {
  expect_steps("1000 m to 2 km by 1 hard", "1000m hard, 2000m hard")
}

test "a count can have a comma, and a range can have as many as 10,000 rungs" {
  expect unfold(parse(each("10,000 x 1 m hard", "1 to 10,000 m by 1 hard")).items).size == 10_000
}

test "in a ladder's brackets, an effort with no length takes the rung's" {
  expect_steps("200-400 m (hard, 1 min rest between)", "200m hard, 1:00 rest, 400m hard")
  expect_steps("200-400 m (hard, easy between)", "200m hard, 200m easy, 400m hard")
  expect_steps("200-400 m (2 x hard)", "200m hard, 200m hard, 400m hard, 400m hard")
}

test "in a ladder's brackets, a repeat's recovery with no length takes the rung's" {
  expect_steps(
    "200-400 m (2 x (1 min hard, easy between))",
    "1:00 hard, 200m easy, 1:00 hard, 1:00 hard, 400m easy, 1:00 hard",
  )
}

test "a ladder is accepted exactly when its last rung would be run" {
  parts = ["easy", "1 s easy", "2 x easy", "1-2 s easy", "2 x (1 s easy, easy between)"]
  inner = "{each("1 x", "2 x", "1-2 s")} ({each(parts)}, {each(parts)}{each("", " between")})"
  body = each(inner, "1 s hard, {inner} between")

  // With a sprint to take the rungs, the outer ladder is sound whatever follows.
  with_sprint = "200-400 m (sprint, {body})"
  is_run = parse(with_sprint).mistakes.is_empty() and outline(with_sprint).contains("400m easy")
  expect parse("200-400 m ({body})").mistakes.is_empty() == is_run
}

test "ladders and repeats nest in each other" {
  expect_steps(
    "2 x (1-2 km tempo, 1 min walk between)",
    "1000m tempo, 2000m tempo, 1:00 walk, 1000m tempo, 2000m tempo",
  )
  expect_steps(
    "1-2 km (10-20 s sprint, easy)",
    "0:10 sprint, 0:20 sprint, 1000m easy, 0:10 sprint, 0:20 sprint, 2000m easy",
  )
}

test "a ladder that can't be climbed is a mistake" {
  expect_workout_mistake("400 to 1000 m by 400 hard", "400 to 1000 m by 400", "don't land")
  expect_workout_mistake("800 to 400 m by 400 hard", "800 to 400 m by 400", "doesn't grow")
  expect_workout_mistake("400 to 800 m by 0 hard", "400 to 800 m by 0", "doesn't grow")
  expect_workout_mistake("0 to 800 m by 400 hard", "0", "at least")
  expect_workout_mistake("1 min to 1 km by 1 hard", "1 min to 1 km by 1", "mixes")
  expect_workout_mistake("1 to 3 m by 1 s hard", "1 to 3 m by 1 s", "mixes")
  expect_workout_mistake("400 to 800 m hard", "hard", "how it grows")
  expect_workout_mistake("1 to 10001 m by 1 hard", "1 to 10001 m by 1", "over 10,000 rungs")
  expect_workout_mistake("400-800 m (1 min hard)", "400-800 m (1 min hard)", "Leave a length out")
  expect_workout_mistake("400-800 m (hard, rest)", "rest", "standing still")
  expect_workout_mistake("1 min-400 m rest", "rest", "standing still")
  expect_workout_mistake("2 x hard", "hard", "Expected a length")
}

const vocabulary: List<Text> = [
  "2", "400", "1:30", "0.5", "999999999", " x ", "(", ")", ", ", " m ", " min ", " mi ", "-",
  " to ", " by ", "hard", "rest", " between", "\n", "#", "é", "3 x (", "1-2 km (", "1 s easy",
  "@", " at ", " in ", "/km", "5k", " pace", " @ 4:00/km", " @ half pace", "400 m in 90 s",
]

test "any jumble of words is read and unfolded, and each mistake is within it" (choices: List<u8>) {
  text = choices.map(choice => vocabulary[choice % vocabulary.size]).join("")
  reading = parse(text)
  _ = unfold(reading.items)
  for mistake in reading.mistakes {
    expect text.slice(mistake.words.start, mistake.words.end) is some(words)
      and not words.is_empty()
  }
}

test "any text at all is read and unfolded" (text: Text) { _ = unfold(parse(text).items) }

// An export relies on this, since it's only refused if a mistake is found.
test "if a text has no mistake, each effort in it is a leg's, and so is each target" (
  choices: List<u8>,
  at: u8,
) {
  whole = "1 km easy, 2 x (1-2 km (hard, 9 s rest between), 2 x 1 s easy)\n1 to 2 m by 1 hard"
  split = at % (whole.size + 1)
  typed = choices.first_items(3).map(choice => vocabulary[choice % vocabulary.size]).join("")
  text = "{whole[..split]}{typed}{whole[split..]}"
  reading = parse(text)
  if not reading.mistakes.is_empty() { return }

  code = text.lines().map(line => line.cut('#').0).join("\n")
  legs = legs_of(reading.items)
  expect legs.count(
    leg => leg.target is none or effort_count(text[leg.words.start..leg.words.end]) > 0
  ) == effort_count(code)
  expect legs.count(leg => leg.target is not none)
    == code.count("@") + code.count(" at ") + code.count(" in ")
}

fn effort_count(text: Str) -> Int { text.count("easy") + text.count("hard") + text.count("rest") }

fn legs_of(items: [Item]) -> List<Leg> {
  items.flat_map(item => match item {
    :leg(leg) => List.filled(1, leg)
    :repeat(repeat) => legs_of(repeat.work) + legs_of(repeat.between)
  })
}

test "wherever a target is typed, it's either a leg's or there's a mistake" {
  whole = "1 km easy, 2 x (1-2 km (hard, 9 s rest between), 2 x 400 m easy between repeats)"
  (split, target) = (each(0..=whole.size), each("@ 4:00/km", "at 5k pace", "in 4:00"))
  reading = parse("{whole[..split]} {target} {whole[split..]}")
  if not reading.mistakes.is_empty() { return }
  expect legs_of(reading.items).filter_map(leg => leg.target?.typed.lower_ascii()) == [Text(target)]
}

const strays: List<Text> = [
  "x",
  "4",
  "4x",
  "2,5",
  "1,200",
  "1:30",
  "400 m",
  "easy",
  "-",
  ":",
  "é",
  "()",
  "(a, b)",
  "(2 x (1 s easy, 2 s easy))",
]

type Stray = Int where 0 <= it < strays.size
type Strays = List<Stray> where 1 <= it.size <= 4

test "whatever stray text follows an item, it's left out exactly when a target comes in its part" (
  choices: Strays,
) {
  stray = choices.map(choice => strays[choice]).join(" ")
  item = each("400 m hard", "400 m @ 4:00/km", "2 x (400 m hard, 9 s rest)", "400-800 m hard")
  (before, after) = each(("1 km easy, ", ", 2 km easy"), ("2 x (1 km easy, ", "), 2 km easy"))
  for target in ["@ 5k pace", "at 4:00/km", "in 90 s", "(so, @ 5k pace)"] {
    text = "{before}{item} {stray} {target}{after}"
    expect parse(text).mistakes.size == 1
      and outline(text) == outline(before.trim_suffix(", ") + after)
  }

  // This target is the next step's.
  next = ", 3 km @ 5k pace{after}"
  expect outline("{before}{item} {stray}{next}") == outline("{before}{item}{next}")
}

test "the shorthand in README.md is read as it says" {
  expect outline("15 min easy, 1.5 km tempo, 1:30 rest") == "15:00 easy, 1500m tempo, 1:30 rest"
  expect unfold(parse("2 x (3 x (200 m hard, 30 s rest between), 3 min easy between)").items).size
    == 11
  expect_steps(
    "400 to 1200 m by 400 (hard, 2 min easy between)",
    "400m hard, 2:00 easy, 800m hard, 2:00 easy, 1200m hard",
  )
  expect_steps("2.30 min easy", "2:18 easy")
  expect outline("7, 5 km easy") == "5000m easy"
}
