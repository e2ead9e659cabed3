import ./plan { StepLimit }
import ./samples { eve, plan_for }

// The caret is at the end of the text.
fn drawn(text: Str, columns: Int, limit: StepLimit = 50) -> List<Text> {
  plan = plan_for(eve, text, limit)
  var frame = Frame.new((columns, 2 + rows_below_bars))
  draw(edit frame, plan, caret.words_at(plan.items, text.size))
  frame.text().lines().map(line => Text(line))
}

test "a bar is as wide as its step is long, and the lit ones are marked" {
  expect drawn("8 min easy, 2 x 1 km hard, 2 min rest\n4 min sprint", 22).join("\n") == """
            ▄▄▄▄▄▄▄▄  ████
    ▄▄▄▄▄▄▄▄████████▁▁████
                      ▲▲▲▲
    ╵0:00       ╵~12:00
    """
}

test "the steps that overflow are marked under their bars" {
  expect drawn("4 x 1 min hard\n", 8, limit: 3)[2] == "      !!"
  expect drawn("4 x (1 min hard)", 8, limit: 3)[2] == "▲▲▲▲▲▲!▲"
}

test "a short sprint in a long run can still be seen" {
  expect drawn("1 h easy, 5 s sprint, 1 h easy", 21)[0] == "          █"
}

test "with more steps than columns, a bar shows the hardest of its steps" {
  expect drawn("9 x 1 min easy, 1 min sprint, 10 x 1 min easy", 5)[0] == "  █"
}

test "a bar of several steps is as wide as they're long together" {
  // There are two steps to a bar, and the bars take 2, 2, 2, 2, 2 and 10 min.
  text = "10 x 1 min easy, 1 min sprint, 9 min easy\n"
  expect drawn(text, 10)[0] == "     █████"
}

test "the time under a bar is that of all the steps before it" {
  expect drawn("40 x 1 min easy\n", 20)[3] == "╵0:00    ╵18:00"
}

test "the bars that aren't lit are dimmed" {
  plan = plan_for(eve, "1 min sprint, 2 min sprint")
  var frame = Frame.new((3, 1 + rows_below_bars))
  draw(edit frame, plan, plan.steps[0].step.words)
  expect frame.runs()[0].filter(run => run.style.dim).map(run => run.text).join("") == "██"
}

test "a bar is lit if any of its steps is, even one that isn't the hardest" {
  expect drawn("8 x 1 min hard, 1 min sprint, 1 min easy", 5)[2] == "    ▲"
  expect drawn("4 x (1 min sprint, 1 min easy", 4)[2] == "▲▲▲▲"
}

test "a bar overflows if any of its steps does, even one that isn't the first" {
  expect drawn("12 x 1 min easy\n", 4, limit: each(6, 7, 8))[2] == "  !!"
  expect drawn("12 x 1 min easy\n", 4, limit: each(9, 10, 11))[2] == "   !"
  expect drawn("12 x 1 min easy\n", 4, limit: 12)[2] == ""
}

test "at any width, the marks under the bars are those of their steps" {
  (columns, limit, lit) = (each(1..=7), each(1..=7), each(0..7))
  plan = plan_for(eve, List.filled(7, Text("9 m sprint")).join(","), limit)
  var frame = Frame.new((columns, 1 + rows_below_bars))
  draw(edit frame, plan, plan.steps[lit].step.words)

  // Eve has no sprint pace, so each bar is a column wide.
  group_size = (7 + columns - 1) / columns
  var marks = List.filled(7, Text(" "))
  for step in limit..7 { marks[step / group_size] = "!" }
  marks[lit / group_size] = "▲"
  if limit < 7 { marks[limit / group_size] = "!" }
  expect frame.text().lines()[1] == marks.join("").trim_end()
}

test "a harder effort is drawn taller" {
  expect drawn("1 s rest, 1 s walk, 1 s easy, 1 s steady, 1 s tempo, 1 s hard, 1 s sprint", 7)[..2]
      .join("\n")
    == "    ▂▄█\n▁▂▄▇███"
}

test "steps of unknown time are drawn" { expect drawn("3 x 100 m sprint", 9)[0] == "███" }

test "a longer step is never drawn narrower" (times: List<u32>, spare_columns: u8) {
  widths = bar_widths(times.map(time => Size(time)), times.size + spare_columns)
  for i, time in times {
    for j, other in times {
      if time <= other { expect widths[i] <= widths[j] }
    }
  }
}
