import ./plan { Plan }
import ./samples { plan_for }
import ./wording

// Returns each step's effort, distance and time, and its target's pace if it has one.
fn outline(plan: Plan) -> List<Text> {
  plan.steps.map(paced => {
    figures = "{paced.meters.distance_text()} {paced.seconds.time_text()}"
    pace = if paced.target_pace is some(shown) { " at {shown.text()}" } else { "" }
    "{paced.step.effort.name} {figures}{pace}"
  })
}

fn expect_plan(name: Str, text: Str, steps: List<Text>, totals: Str) {
  plan = plan_for(name, text)
  expect plan.mistakes.is_empty() and wording.missing_paces(plan) is none
  expect outline(plan) == steps
  expect wording.totals(plan).starts_with(totals)
}

// The part has to be the only mistake between two good steps, and to be left out.
fn expect_left_out(part: Str, advice: Str) {
  plan = plan_for("Ann", "1 km easy, {part}, 2 km easy")
  expect plan.mistakes.map(found => found.message.contains(advice)) == [true]
  expect wording.totals(plan) == "~17:00, 3,000 m, 2 steps"
}

test "a written pace is for everyone, keeps its unit, and needs no pace for the effort" {
  expect_plan(
    each("Ann", "Ben", "Cy"),
    "1 km tempo at 4:20/km, 10 min @ 7:00/mi",
    ["tempo 1,000 m ~4:20 at 4:20/km", "hard ~2,299 m 10:00 at 7:00/mi"],
    "~14:20, ~3,299 m",
  )
}

test "a step with no target still needs its effort's pace" {
  expect plan_for("Ben", "1 km hard @ 4:00/km, 1 km hard").missing_paces() == [Effort.hard]
}

test "a pace works on a ladder's rungs" {
  expect_plan(
    "Ben",
    each("1-2 km @ 4:00/km", "1 to 2 km by 1 at 4:00/km", "1-2km(@4:00/km)", "1-2 km (at 4:00/km)"),
    ["hard 1,000 m ~4:00 at 4:00/km", "hard 2,000 m ~8:00 at 4:00/km"],
    "~12:00, 3,000 m",
  )
}

test "a pace that's unfinished loses its step" {
  expect_left_out("400 m hard @ {each("4:00", "4:00/", "4:00/m")}", "5:40/km")
}

test "so does a second target, or one on a rest" {
  expect_left_out("400 m @ 4:00/km at 4:10/km", "just one")
  expect_left_out(each("1 min rest @ 6:00/km", "1-2 min rest at 6:00/km"), "Leave out its target")
}

test "a target that's out of place loses its step or repeat, which isn't run at another pace" {
  part = each(
    "4 x (400 m hard, 1 min rest)",
    "2 x 400-800 m (hard, easy)",
    "400 m easy jog",
    "400 m hard)",
  )

  expect_left_out("{part} @ 4:00/km", "right after an effort")
  expect_left_out("400 m hard (at 4:00/km)", "right after an effort")

  plan = plan_for("Ann", "2 x (1 km hard, 2 min easy between{each("", " repeats")} @ 6:00/km)")
  expect plan.mistakes.size == 1 and wording.totals(plan) == "~8:10, 2,000 m, 2 steps"
}

test "a step is kept if it's only the comma before the next that's missing" {
  expect outline(plan_for("Ann", "1 km easy 400 m @ 4:00/km")) == ["easy 1,000 m ~5:40"]
}

test "a written pace is from 1:30/km to 20:00/km, in either unit" {
  for pace in ["1:30/km", "20:00/km", "2:25/mi", "32:11/mi"] {
    expect plan_for("Ann", "1 km @ {pace}").mistakes.is_empty()
  }

  expect_left_out("1 km @ {each("1:29/km", "2:24/mi")}", "faster than 1:30/km")
  expect_left_out("1 km @ {each("20:01/km", "32:12/mi")}", "slower than 20:00/km")
}
