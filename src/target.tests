import ./plan { Plan }
import ./samples { plan_for }
import ./wording

// Returns each step's effort, distance and time, and its target's pace if it has one.
fn outline(plan: Plan) -> List<Text> {
  plan.steps.map(paced => {
    figures = "{paced.meters.distance_text()} {paced.seconds.time_text()}"
    pace = if paced.target_pace is some(shown) { " at {shown.text()}" } else { "" }
    "{paced.step.effort.name} {figures}{pace}"
  })
}

fn expect_plan(name: Str, text: Str, steps: List<Text>, totals: Str) {
  plan = plan_for(name, text)
  expect plan.mistakes.is_empty() and wording.missing_paces(plan) is none
  expect outline(plan) == steps
  expect wording.totals(plan).starts_with(totals)
}

// The part has to be the only mistake between two good steps, and to be left out.
fn expect_left_out(part: Str, advice: Str) {
  plan = plan_for("Ann", "1 km easy, {part}, 2 km easy")
  expect plan.mistakes.map(found => found.message.contains(advice)) == [true]
  expect wording.totals(plan) == "~17:00, 3,000 m, 2 steps"
}

test "a written pace is for everyone, keeps its unit, and needs no pace for the effort" {
  expect_plan(
    each("Ann", "Ben", "Cy"),
    "1 km tempo at 4:20/km, 10 min @ 7:00/mi",
    ["tempo 1,000 m ~4:20 at 4:20/km", "hard ~2,299 m 10:00 at 7:00/mi"],
    "~14:20, ~3,299 m",
  )
}

test "a step with no target still needs its effort's pace" {
  expect plan_for("Ben", "1 km hard @ 4:00/km, 1 km hard").missing_paces() == [Effort.hard]
}

test "a pace works on a ladder's rungs" {
  expect_plan(
    "Ben",
    each("1-2 km @ 4:00/km", "1 to 2 km by 1 at 4:00/km", "1-2km(@4:00/km)", "1-2 km (at 4:00/km)"),
    ["hard 1,000 m ~4:00 at 4:00/km", "hard 2,000 m ~8:00 at 4:00/km"],
    "~12:00, 3,000 m",
  )
}

test "a pace that's unfinished loses its step" {
  expect_left_out("400 m hard @ {each("4:00", "4:00/", "4:00/m")}", "5:40/km")
}

test "so does a second target, or one on a rest" {
  expect_left_out("400 m @ 4:00/km at 4:10/km", "just one")
  expect_left_out(each("1 min rest @ 6:00/km", "1-2 min rest at 6:00/km"), "Leave out its target")
}

test "a target that's out of place loses its step or repeat, which isn't run at another pace" {
  part = each(
    "4 x (400 m hard, 1 min rest)",
    "2 x 400-800 m (hard, easy)",
    "400 m easy jog",
    "400 m hard)",
  )

  expect_left_out("{part} @ 4:00/km", "right after an effort")
  expect_left_out("400 m hard (at 4:00/km)", "right after an effort")

  plan = plan_for("Ann", "2 x (1 km hard, 2 min easy between{each("", " repeats")} @ 6:00/km)")
  expect plan.mistakes.size == 1 and wording.totals(plan) == "~8:10, 2,000 m, 2 steps"
}

test "a step is kept if it's only the comma before the next that's missing" {
  expect outline(plan_for("Ann", "1 km easy 400 m @ 4:00/km")) == ["easy 1,000 m ~5:40"]
}

test "a written pace is from 1:30/km to 20:00/km, in either unit" {
  for pace in ["1:30/km", "20:00/km", "2:25/mi", "32:11/mi"] {
    expect plan_for("Ann", "1 km @ {pace}").mistakes.is_empty()
  }

  expect_left_out("1 km @ {each("1:29/km", "2:24/mi")}", "faster than 1:30/km")
  expect_left_out("1 km @ {each("20:01/km", "32:12/mi")}", "slower than 20:00/km")
}

test "a step with a time to meet has no estimate" {
  expect_plan(
    "Cy",
    "1 km tempo at 4:20/km, 10 min @ 7:00/mi, 400 m in 90 s",
    [
      "tempo 1,000 m ~4:20 at 4:20/km",
      "hard ~2,299 m 10:00 at 7:00/mi",
      "hard 400 m 1:30 at 3:45/km",
    ],
    "~15:50, ~3,699 m",
  )

  (name, pace) = each(("Ann", "3:45/km"), ("Ben", "6:02/mi"), ("Cy", "3:45/km"))
  steps = List.filled(8, "hard 400 m 1:30 at {pace}")
  expect_plan(name, "8 x 400 m in {each("1:30", "90 s", "1.5 min")}", steps, "12:00, 3,200 m")
}

test "its pace is in the unit of the runner's first, or else in km" {
  (paces, shown) = each(
    ("hard 6:00/mi, easy 6:00/km", "6:02/mi"),
    ("hard 4:00/km, easy 9:00/mi", "3:45/km"),
    ("", "3:45/km"),
  )

  expect outline(plan_for("Di", "400 m in 90 s", "Di: {paces}")) == ["hard 400 m 1:30 at {shown}"]
}

test "a ladder's recovery can have a time, if it has its own distance" {
  expect outline(plan_for("Ann", "1-2 km (hard, 200 m easy in 1:10 between)"))[1]
    == "easy 200 m 1:10 at 5:50/km"
}

test "a time can't be on a step that's timed or takes a rung" {
  expect_left_out(
    each("5 min hard in 90 s", "400-800 m in 90 s", "400-800 m (2 x hard in 90 s)"),
    "400 m in 90 s",
  )
}

test "nor can it be unfinished, a second target, on a rest or after a bracket" {
  expect_left_out("400 m in {each("", "90", "90 m", "hard")}", "Expected a time")
  expect_left_out(each("400 m @ 4:00/km in 90 s", "400 m in 90 s @ 4:00/km"), "just one")
  expect_left_out("1 min rest in 90 s", "Leave out its target")
  expect_left_out("4 x (400 m hard) in 90 s", "right after an effort")
}

test "a time has to come to a pace from 1:30/km to 20:00/km" {
  expect plan_for("Ann", each("400 m in 36 s", "400 m in 8 min")).mistakes.is_empty()
  expect_left_out(each("400 m in 35 s", "999999999 m in 1 s"), "faster than 1:30/km")
  expect_left_out("400 m in {each("8:01", "9 min", "999999999 s")}", "slower than 20:00/km")
}
