import ./plan { StepLimit }
import ./samples { plan_for_ann }

// The caret is at the end of the text.
fn drawn(text: Str, columns: Int, limit: StepLimit = 50) -> List<Text> {
  plan = plan_for_ann(text, limit)
  var frame = Frame.new((columns, 2 + rows_below_bars))
  draw(edit frame, plan, caret.words_at(plan.items, text.size))
  frame.text().lines().map(line => Text(line))
}

test "a bar is as wide as its step is long, and the lit ones are marked" {
  expect drawn("8 min easy, 2 x 1 km hard, 2 min rest\n4 min sprint", 22).join("\n") == """
            ▄▄▄▄▄▄▄▄  ████
    ▄▄▄▄▄▄▄▄████████▁▁████
                      ▲▲▲▲
    ╵0:00       ╵~12:00
    """
}

test "the steps that overflow are marked" {
  expect drawn("4 x 1 min hard\n", 8, limit: 3)[2] == "      !!"
  expect drawn("4 x (1 min hard)", 8, limit: 3)[2] == "▲▲▲▲▲▲!▲"
}

test "a short sprint in a long run can still be seen" {
  expect drawn("1 h easy, 5 s sprint, 1 h easy", 21)[0] == "          █"
}

test "with more steps than columns, a bar shows the hardest of its steps" {
  expect drawn("9 x 1 min easy, 1 min sprint, 10 x 1 min easy", 5)[0] == "  █"
}

test "steps of unknown time are drawn" { expect drawn("3 x 100 m sprint", 9)[0] == "███" }

test "a longer step is never drawn narrower" (times: List<u32>, spare_columns: u8) {
  widths = bar_widths(times.map(time => Size(time)), times.size + spare_columns)
  for i, time in times {
    for j, other in times {
      if time <= other { expect widths[i] <= widths[j] }
    }
  }
}
