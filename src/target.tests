import ./plan { Plan }
import ./samples { ann, cy, flo, hal, plan_for }
import ./wording

// Returns each step's effort, distance and time, and its target's pace if it has one.
fn outline(plan: Plan) -> List<Text> {
  plan.steps.map(paced => {
    figures = "{paced.meters.distance_text()} {paced.seconds.time_text()}"
    pace = if paced.target_pace is some(shown) { " at {shown.text()}" } else { "" }
    "{paced.step.effort.name} {figures}{pace}"
  })
}

fn expect_plan(runner: Str, text: Str, steps: List<Text>, totals: Str) {
  plan = plan_for(runner, text)
  expect plan.mistakes.is_empty() and wording.missing_paces(plan) is none
  expect outline(plan) == steps
  expect wording.totals(plan).starts_with(totals)
}

// The part has to be the only mistake between two good steps, and to be left out.
fn expect_left_out(part: Str, advice: Str) {
  plan = plan_for(ann, "1 km easy, {part}, 2 km easy")
  expect plan.mistakes.map(found => found.message.contains(advice)) == [true]
  expect wording.totals(plan) == "~17:00, 3,000 m, 2 steps"
}

test "a written pace is for everyone, keeps its unit, and needs no pace for the effort" {
  expect_plan(
    each(ann, hal, cy),
    "1 km tempo at 4:20/km, 10 min @ 7:00/mi",
    ["tempo 1,000 m ~4:20 at 4:20/km", "hard ~2,299 m 10:00 at 7:00/mi"],
    "~14:20, ~3,299 m",
  )
}

test "a step with no target still needs its effort's pace" {
  expect plan_for(hal, "1 km hard @ 4:00/km, 1 km hard").missing_paces() == [Effort.hard]
}

test "a written pace works on a ladder's rungs" {
  expect_plan(
    hal,
    each("1-2 km @ 4:00/km", "1 to 2 km by 1 at 4:00/km", "1-2km(@4:00/km)", "1-2 km (at 4:00/km)"),
    ["hard 1,000 m ~4:00 at 4:00/km", "hard 2,000 m ~8:00 at 4:00/km"],
    "~12:00, 3,000 m",
  )
}

test "a pace that's unfinished loses its step" {
  expect_left_out("400 m hard @ {each("4:00", "4:00/", "4:00/m")}", "5:40/km")
}

test "a second target, or one on a rest, loses its step" {
  expect_left_out("400 m @ 4:00/km at 4:10/km", "just one")
  expect_left_out(each("1 min rest @ 6:00/km", "1-2 min rest at 6:00/km"), "Leave out its target")
}

test "a target that's out of place loses its step or repeat, which isn't run at another pace" {
  part = each(
    "4 x (400 m hard, 1 min rest)",
    "2 x 400-800 m (hard, easy)",
    "400 m easy jog",
    "400 m hard)",
  )

  expect_left_out("{part} @ 4:00/km", "right after an effort")
  expect_left_out("400 m hard (at 4:00/km)", "right after an effort")

  plan = plan_for(flo, "2 x (1 km hard, 2 min easy between{each("", " repeats")} @ 6:00/km)")
  expect plan.mistakes.size == 1 and wording.totals(plan) == "~8:10, 2,000 m, 2 steps"
}

test "a step is kept if the comma before the next is missing, but not if a target follows" {
  expect outline(plan_for(ann, "1 km easy 400 m hard")) == ["easy 1,000 m ~5:40"]
  expect_left_out("1 km easy 400 m @ 4:00/km", "Expected a comma")
}

test "a written pace is from 1:30/km to 20:00/km, in either unit" {
  for pace in ["1:30/km", "20:00/km", "2:25/mi", "32:11/mi"] {
    expect plan_for(ann, "1 km @ {pace}").mistakes.is_empty()
  }

  expect_left_out("1 km @ {each("1:29/km", "2:24/mi")}", "faster than 1:30/km")
  expect_left_out("1 km @ {each("20:01/km", "32:12/mi")}", "slower than 20:00/km")
}

test "a step with a time to meet has no estimate" {
  expect_plan(
    cy,
    "1 km tempo at 4:20/km, 10 min @ 7:00/mi, 400 m in 90 s",
    [
      "tempo 1,000 m ~4:20 at 4:20/km",
      "hard ~2,299 m 10:00 at 7:00/mi",
      "hard 400 m 1:30 at 3:45/km",
    ],
    "~15:50, ~3,699 m",
  )

  (runner, pace) = each((ann, "3:45/km"), (hal, "6:02/mi"), (cy, "3:45/km"))
  steps = List.filled(8, "hard 400 m 1:30 at {pace}")
  expect_plan(runner, "8 x 400 m in {each("1:30", "90 s", "1.5 min")}", steps, "12:00, 3,200 m")
}

test "the pace for a time to meet is in the unit of the runner's first pace, or else in km" {
  (paces, shown) = each(
    ("hard 6:00/mi, easy 6:00/km", "6:02/mi"),
    ("hard 4:00/km, easy 9:00/mi", "3:45/km"),
    ("", "3:45/km"),
  )

  expect outline(plan_for("Di: {paces}", "400 m in 90 s")) == ["hard 400 m 1:30 at {shown}"]
}

test "a ladder's recovery can have a time to meet, if it has its own distance" {
  expect outline(plan_for(ann, "1-2 km (hard, 200 m easy in 1:10 between)"))[1]
    == "easy 200 m 1:10 at 5:50/km"
}

test "a time to meet can't be on a step that's timed or takes a rung" {
  expect_left_out(
    each("5 min hard in 90 s", "400-800 m in 90 s", "400-800 m (2 x hard in 90 s)"),
    "400 m in 90 s",
  )
}

test "a time to meet can't be unfinished, a second target, on a rest or after a bracket" {
  expect_left_out("400 m in {each("", "90", "90 m", "hard")}", "Expected a time")
  expect_left_out(each("400 m @ 4:00/km in 90 s", "400 m in 90 s @ 4:00/km"), "just one")
  expect_left_out("1 min rest in 90 s", "Leave out its target")
  expect_left_out("4 x (400 m hard) in 90 s", "right after an effort")
}

test "a time to meet has to come to a pace from 1:30/km to 20:00/km" {
  expect plan_for(ann, each("400 m in 36 s", "400 m in 8 min")).mistakes.is_empty()
  expect_left_out(each("400 m in 35 s", "999999999 m in 1 s"), "faster than 1:30/km")
  expect_left_out("400 m in {each("8:01", "9 min", "999999999 s")}", "slower than 20:00/km")
}

test "a race pace is the chosen runner's, and is marked if it's predicted" {
  (runner, work, total) = each(
    (flo, "~1:36 at 4:00/km", "~17:06"),
    (hal, "~1:55 at ~7:43/mi", "~19:00"),
    (cy, "? at ?", "?"),
  )

  text = "6 x (400 m @ 5k pace, 90 s rest between)"
  steps = List.filled_by(11, i => if i % 2 == 0 { "hard 400 m {work}" } else { "rest 0 m 1:30" })
  expect_plan(runner, text, steps, "{total}, 2,400 m, 11 steps")
  expect plan_for(runner, text).needs_result() == (runner == cy)
}

test "each race is predicted from its own nearest result, and isn't rounded to a pace first" {
  expect_plan(
    flo,
    "200 m @ 800 m pace, 400 m @ mile pace, 10 km @ 10k pace, 30 min @ marathon pace",
    [
      "sprint 200 m ~0:43 at ~3:35/km",
      "hard 400 m ~1:30 at ~3:44/km",
      "hard 10,000 m ~41:42 at ~4:10/km",
      "steady ~6,528 m 30:00 at ~4:36/km",
    ],
    "~1:13:55, ~17,128 m",
  )

  expect_plan(flo, "21,098 m @ half pace", ["tempo 21,098 m ~1:33:00 at 4:24/km"], "~1:33:00")
}

test "a race pace gives its step an effort, if none is written" {
  races = ["400 m", "1499 m", "1500 m", "10k", "10,001 m", "half", "21,099 m", "100k"]
  plan = plan_for(flo, races.map(race => "1 km @ {race} pace").join(", "))
  expect plan.steps.map(paced => paced.step.effort)
    == [Effort.sprint, :sprint, :hard, :hard, :tempo, :tempo, :steady, :steady]
  expect outline(plan_for(flo, "1 km easy at 5k pace")) == ["easy 1,000 m ~4:00 at 4:00/km"]
}

test "a race pace works on a ladder's rungs" {
  work = ["400 m ~1:36", "800 m ~3:12", "1,200 m ~4:48"].map(step => "hard {step} at 4:00/km")
  expect_plan(flo, "400-800-1200 m @ 5k pace", work, "~9:36")
  expect_plan(
    flo,
    "400-800-1200 m (@ 5k pace, 2 min easy @ 6:00/km between)",
    [work[0], "easy ~333 m 2:00 at 6:00/km", work[1], "easy ~333 m 2:00 at 6:00/km", work[2]],
    "~13:36, ~3,066 m",
  )
}

test "a race pace that's unfinished, out of range or out of place is left out" {
  expect_left_out(
    "400 m hard @ {each("5k", "half", "", "pace", "5 pace", "9 s pace")}",
    "@ 5k pace",
  )
  expect_left_out("400 m @ {each("200 m", "399 m", "101k")} pace", "from 400 m to 100 km")
  expect_left_out("400 m @ 100,000 m pace", "leave out the comma")
  expect_left_out("4 x (400 m hard, 1 min rest) @ 5k pace", "right after an effort")
}

test "the longest steps can be estimated at the most extreme race paces" {
  expect outline(plan_for("Slow: 400 m in 8 min", "999999999 m @ 100k pace"))
    == ["steady 999,999,999 m ~464252:46:38 at ~27:51/km"]
  expect outline(plan_for("Fast: 100k in 2:30:00", "999999999 s @ 400 m pace"))
    == ["sprint ~15,384,615,369 m 277777:46:39 at ~1:05/km"]
}
