import ./samples { eve, plan_for }

fn totals(text: Str) -> Text {
  plan = plan_for(eve, text)
  "{plan.seconds.time_text()} {plan.meters.distance_text()}"
}

test "the line in SPEC.md adds up, with and without its last recovery" {
  // Each 800 m takes 192 s, and each 2 min covers 333 m.
  expect totals("4 x (800 m hard, 2 min easy)") == "~20:48 ~4,532 m"
  expect totals("4 x (800 m hard, 2 min easy between)") == "~18:48 ~4,199 m"
}

test "a total is exact if all of its steps are" {
  expect totals("") == "0:00 0 m"
  expect totals("1 km easy, 2 min rest") == "~8:00 1,000 m"
  expect totals("6 min easy, 2 min rest") == "8:00 ~1,000 m"
}

test "a total adds up the rounded steps, so it agrees with the list" {
  expect totals("3 x 2 min easy") == "6:00 ~999 m"
}

test "a pace that's missing isn't guessed" {
  expect totals("1 km easy, 100 m sprint") == "? 1,100 m"
  expect plan_for(eve, "1 km easy, 1 min rest, 2 x 9 s sprint").missing_paces() == [Effort.sprint]
}

test "a workout overflows at the first step that doesn't fit" {
  expect plan_for(eve, "25 x (400 m hard, 1 min rest)").overflow() is none
  expect plan_for(eve, "3 x (400 m hard, 1 min rest between)", limit: 5).overflow() is none
  expect plan_for(eve, "3 x (400 m hard, 1 min rest)", limit: 5).overflow() == 5
}

test "a workout that's too long to unfold still overflows, and has no totals" {
  expect totals("10000 x 1 s rest") == "2:46:40 0 m"
  expect totals("10001 x 1 s rest") == "? ?"
  expect plan_for(eve, "10000 x 1 s rest", limit: max_steps).overflow() is none
  expect plan_for(eve, "99999 x 99999 x 1 s rest", limit: max_steps).overflow() == max_steps
}

// A model that writes random shorthand, and works out its steps by copying lists.
type Few = Int where 1 <= it <= 3

type Sketch =
  | distance(Few)
  | time(Few)
  | pace_target(Few)
  | race_target(Few)
  | time_target(Few)
  | repeat(Few, Sketch, Sketch?)
  | ladder(Few, Sketch?)
  | both(Sketch, Sketch)

// A step's seconds and meters.
type Expected = List<(Int, Int)>

fn write(sketch: Sketch) -> (Text, Expected) {
  match sketch {
    :distance(km) => ("{km} km easy", [(km * 360, km * 1000)])
    :time(minutes) => ("{minutes} min hard", [(minutes * 60, minutes * 250)])
    :pace_target(minutes) => ("{minutes} min easy @ 5:00/km", [(minutes * 60, minutes * 200)])
    :race_target(km) => ("{km} km hard at 5k pace", [(km * 250, km * 1000)])
    :time_target(km) => ("{km} km in 7 min", [(420, km * 1000)])
    :repeat(count, work, recovery) => {
      (text, steps) = write(work)
      (recovery_text, recovery_steps) = write_recovery(recovery)
      ("{count} x ({text}{recovery_text})", List.filled(count, steps).join(recovery_steps))
    }
    :ladder(rises, recovery) => {
      (recovery_text, recovery_steps) = write_recovery(recovery)
      rungs: List<Expected> = List.filled_by(rises + 1, i => [((i + 1) * 120, (i + 1) * 500)])
      ("500 to {500 + rises * 500} m by 500 (hard{recovery_text})", rungs.join(recovery_steps))
    }
    :both(first, second) => {
      (first_text, first_steps) = write(first)
      (second_text, second_steps) = write(second)
      ("{first_text}, {second_text}", first_steps + second_steps)
    }
  }
}

fn write_recovery(recovery: Sketch?) -> (Text, Expected) {
  (text, steps) = write(recovery else return ("", []))
  (", 1 x ({text}) between", steps)
}

test "shorthand comes to the same steps and totals as in a plain model" (
  sketch: Sketch,
  limit: StepLimit,
) {
  (text, steps) = write(sketch)
  plan = plan_for(eve, text, limit)
  expect plan.mistakes.is_empty()
  expect plan.steps.map(paced => (paced.seconds.amount() else -1, paced.meters.amount() else -1))
    == steps.first_items(max_steps + 1)
  expect (plan.overflow() is none) == (steps.size <= limit)
  if steps.size <= max_steps {
    expect plan.seconds.amount() == steps.sum(step => step.0)
    expect plan.meters.amount() == steps.sum(step => step.1)
  }
}
