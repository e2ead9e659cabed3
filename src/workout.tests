const nowhere = Span { start: 0, end: 0 }

fn meters(amount: Amount) -> WrittenLength {
  WrittenLength { value: :meters(amount), words: nowhere }
}

fn leg(effort: Effort, length: WrittenLength?) -> Item {
  :leg(Leg { effort, length, words: nowhere })
}

fn repeat(take rounds: Rounds, take work: List<Item>, take between: List<Item> = []) -> Item {
  :repeat(Repeat { rounds, work, between, words: nowhere })
}

fn outline(item: Item) -> Text {
  unfold([item])
    .map(step => match step.length.value {
      :meters(amount) | :seconds(amount) => "{amount} {step.effort.name}"
    })
    .join(", ")
}

test "a recovery between repeats is left off after the last one" {
  hard = leg(:hard, meters(800))
  easy = leg(:easy, meters(200))
  expect outline(repeat(:times(2), [hard], [easy])) == "800 hard, 200 easy, 800 hard"
  expect outline(repeat(:times(1), [hard], [easy])) == "800 hard"
  expect outline(repeat(:times(2), [hard, easy])) == "800 hard, 200 easy, 800 hard, 200 easy"
}

test "each level of a nested repeat leaves off its own recovery" {
  set = repeat(:times(2), [leg(:hard, meters(400))], [leg(:easy, meters(100))])
  sets = repeat(:times(2), [set], [leg(:walk, meters(50))])
  expect outline(sets) == "400 hard, 100 easy, 400 hard, 50 walk, 400 hard, 100 easy, 400 hard"
  expect unfold([sets]).map(step => step.round?.number else 0) == [1, 1, 2, 1, 1, 1, 2]
}

test "a leg with no length takes the rung's, even inside a repeat" {
  twice = repeat(:times(2), [leg(:hard, none)])
  expect outline(repeat(:ladder([meters(200), meters(400)]), [twice], [leg(:easy, none)]))
    == "200 hard, 200 hard, 200 easy, 400 hard, 400 hard"
}

test "unfolding stops one step after the most that it handles" {
  hard = leg(:hard, meters(1))
  expect unfold([repeat(:times(max_steps), [hard])]).size == max_steps
  billion = repeat(:times(999_999_999), [hard])
  expect unfold([repeat(:times(999_999_999), [billion]), hard]).size == max_steps + 1
}
