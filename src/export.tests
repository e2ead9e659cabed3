import ./samples { ann, cy, eve, flo, hal, plan_for }

test "the export numbers every step, and adds them up" {
  plan = plan_for(eve, "2 x (800 m hard, 2 min easy between)\n30 s rest", limit: 4)
  expect sequence(plan, "tuesday") == """
    tuesday, for Eve

    Step  Effort  Until  Distance   Time     Pace  Round
       1  hard    800 m     800 m  ~3:12  4:00/km  1/2
       2  easy     2:00    ~333 m   2:00  6:00/km  1/2
       3  hard    800 m     800 m  ~3:12  4:00/km  2/2
       4  rest     0:30       0 m   0:30
          Total          ~1,933 m  ~8:54

    ~ Estimated from the runner's pace.

    """
}

test "a watch can follow a step that has no pace" {
  expect sequence(plan_for(eve, "100 m sprint"), "")
    .ends_with("? There's no sprint pace for Eve.\n")
}

test "a workout that a watch couldn't follow isn't exported" {
  expect sequence(plan_for(eve, "1 km easy, 800 m hrad"), "") fails :has_mistakes
  expect sequence(plan_for(eve, "2 x (1 km easy"), "") fails :has_mistakes
  expect sequence(plan_for(eve, "51 x 1 km easy"), "") fails :overflows
  expect sequence(plan_for(eve, "99999 x 1 km easy", limit: 10_000), "") fails :overflows
  expect sequence(plan_for(eve, "# to do"), "") fails :is_empty
}

test "a step's target gives its pace, and is exported as it was typed" {
  text = "1 km easy\n2 x (1 km tempo AT  4:20/Km, 2 min @\t10:00/mi between) # @ 9:00/km"
  expect sequence(plan_for(cy, text), "tuesday") == """
    tuesday, for Cy

    Step  Effort    Until  Distance    Time      Pace  Round  Target
       1  easy    1,000 m   1,000 m   ~6:00   6:00/km
       2  tempo   1,000 m   1,000 m   ~4:20   4:20/km  1/2    AT  4:20/Km
       3  hard       2:00    ~322 m    2:00  10:00/mi  1/2    @ 10:00/mi
       4  tempo   1,000 m   1,000 m   ~4:20   4:20/km  2/2    AT  4:20/Km
          Total            ~3,322 m  ~16:40

    ~ Estimated from the runner's pace.

    """
}

test "the export of a workout with no targets has no column for them" {
  expect sequence(plan_for(ann, "1 km easy"), "tuesday") == """
    tuesday, for Ann

    Step  Effort    Until  Distance   Time     Pace  Round
       1  easy    1,000 m   1,000 m  ~5:40  5:40/km
          Total             1,000 m  ~5:40

    ~ Estimated from the runner's pace.

    """
}

const six_400s = "6 x (400 m @ 5k pace, 90 s rest between)"

test "a predicted pace is marked and explained" {
  text = sequence(plan_for(hal, six_400s), "tuesday")
  expect text.lines()[2..5].join("\n") == """
    Step  Effort  Until  Distance    Time      Pace  Round  Target
       1  hard    400 m     400 m   ~1:55  ~7:43/mi  1/6    @ 5k pace
       2  rest     1:30       0 m    1:30            1/6
    """
  expect text.lines()[14..].join("\n") == """
          Total           2,400 m  ~19:00

    ~ Estimated from the runner's pace.
    A pace with ~ is predicted from Hal's result at the nearest distance.
    """
}

test "a pace from a result isn't marked or explained as a prediction" {
  text = sequence(plan_for(flo, six_400s), "tuesday")
  expect text.lines()[3] == "   1  hard    400 m     400 m   ~1:36  4:00/km  1/6    @ 5k pace"
  expect not text.contains("predicted")
}

test "a race pace needs a result, but no other target does" {
  expect sequence(plan_for(cy, each(six_400s, "9 min @ 5k pace")), "") fails :needs_result
  text = sequence(plan_for(cy, "1 km tempo at 4:20/km, 400 m in 90 s, 100 m sprint"), "")
  expect text.contains("1:30  3:45/km") and text.ends_with("? There's no sprint pace for Cy.\n")
}
