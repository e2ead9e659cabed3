import ./samples { plan_for_ann }

test "the export numbers every step, and adds them up" {
  plan = plan_for_ann("2 x (800 m hard, 2 min easy between)\n30 s rest", limit: 4)
  expect sequence(plan, "tuesday") == """
    tuesday, for Ann

    Step  Effort  Until  Distance   Time     Pace  Round
       1  hard    800 m     800 m  ~3:12  4:00/km  1/2
       2  easy     2:00    ~333 m   2:00  6:00/km  1/2
       3  hard    800 m     800 m  ~3:12  4:00/km  2/2
       4  rest     0:30       0 m   0:30
          Total          ~1,933 m  ~8:54

    ~ Estimated from the runner's pace.

    """
}

test "a watch can follow a step that has no pace" {
  expect sequence(plan_for_ann("100 m sprint"), "").ends_with("? There's no sprint pace for Ann.\n")
}

test "a workout that a watch couldn't follow isn't exported" {
  expect sequence(plan_for_ann("1 km easy, 800 m hrad"), "") fails :has_mistakes
  expect sequence(plan_for_ann("2 x (1 km easy"), "") fails :has_mistakes
  expect sequence(plan_for_ann("51 x 1 km easy"), "") fails :overflows
  expect sequence(plan_for_ann("99999 x 1 km easy", limit: 10_000), "") fails :overflows
  expect sequence(plan_for_ann("# to do"), "") fails :is_empty
}
