// Text that's easy to misread. It's either read as it was meant, or shown as a mistake and left
// out.
import server/scenarios { HostProcess, read_file, write_file }
import /src/checks { has_words }
import /src/keys { ctrl_e, ctrl_r, ctrl_s, ctrl_u, tab }
import /src/samples { ann, ann_and_ben, intervals }
import ./harness { press, screen, start, with_files }

with scenarios

fn shows_mistake(editor: HostProcess) -> Bool {
  screen(editor).contains("Line 1: ") or screen(editor).contains("has a mistake")
}

// Exports the intervals for Ann. Each step has to have these figures, which are its time and pace.
fn expect_intervals(editor: HostProcess, figures: Str, total: Str) {
  press(editor, ctrl_e, "Exported 5 steps")
  exported = read_file("exports/w-Ann.steps")
  for round in 1..=5 {
    expect has_words(exported, "hard 1,000 m 1,000 m {figures} {round}/5")
  }

  expect has_words(exported, "Total 5,000 m {total}")
}

// The workout has to be exported with these totals and this many steps, and show no mistake.
fn expect_exported(workout: Str, totals: Str, steps: Str) {
  with_files(workout, ann, () => {
    editor = start("w.txt")
    press(editor, ctrl_e, "Exported {steps}")
    expect screen(editor).contains("Ann: {totals}, {steps}") and not shows_mistake(editor)
  })
}

// The workout has to show this mistake and these totals, and mustn't be exported.
fn expect_refused(workout: Str, message: Str, totals: Str) {
  with_files(workout, ann, () => {
    editor = start("w.txt")
    press(editor, ctrl_e, "Not exported, because it has a mistake.")
    expect screen(editor).contains("Line 1: {message}") and screen(editor).contains("Ann: {totals}")
    expect read_file("exports/w-Ann.steps") is none
  })
}

test "400-800-1k is shown as a mistake, is left out of the totals, and isn't exported" {
  with_files("1 km easy", ann_and_ben, () => {
    editor = start("new.txt")
    press(editor, "1 km easy, 400-800-1k hard, 2 km easy", "Ann: ~17:00, 3,000 m, 2 steps")
    press(editor, ctrl_e, "Not exported, because it has a mistake.")
    expect screen(editor).contains("Line 1: ") and read_file("exports/new-Ann.steps") is none
    press(editor, "{ctrl_u}400-800 m-1k hard", "Ann: ~9:54, 2,200 m, 3 steps")
    press(editor, ctrl_e, "Exported 3 steps")
  })
}

test "a step, a ladder or a repeat with a decimal comma is left out whole" {
  part = each("1,5 km hard", "1-1,5-2 km hard", "2,5 min easy", "2,5 x 400 m hard")
  expect_refused("{part}, 1 km easy", "A comma", "~5:40, 1,000 m, 1 step")
}

test "a thousands comma in meters isn't a mistake" {
  expect_exported("1,200 m hard", "~5:24, 1,200 m", "1 step")
}

test "a comma after a time separates two steps" {
  (workout, totals, steps) = each(
    ("4 x (400 m in 1:30,200 m easy between)", "~9:24, 2,200 m", "7 steps"),
    ("400 m in 1:30,1,200 m easy", "~8:18, 1,600 m", "2 steps"),
  )

  expect_exported(workout, totals, steps)
}

test "a number of meters with a point is a mistake, and is left out" {
  workout = each(
    "5 x 1.000 m @ 5k pace",
    "400.0 m hard",
    "1.000-2000 m hard",
    "1000 to 3000 m by 1.000 hard",
  )

  expect_refused(workout, "Meters take no point.", "0:00, 0 m, 0 steps")
}

test "kilometers keep their decimals" {
  with_files("5 x 1.000 km @ 5k pace", ann, () => {
    editor = start("w.txt")
    expect_intervals(editor, "~4:00 4:00/km", "~20:00")
  })
}

test "a word processor's en dashes and no-break space make a ladder" {
  expect_exported("400\u{2013}800\u{2013}1200\u{a0}m hard", "~10:48, 2,400 m", "3 steps")
}

test "a line can have 199 nested repeats" {
  expect_exported("{"1 x ".repeat(199)}1 km easy\n2 km easy", "~17:00, 3,000 m", "2 steps")
}

test "a line with 200 nested repeats is a mistake, and the next line is still listed" {
  workout = "{"1 x ".repeat(200)}1 km easy\n2 km easy"
  expect_refused(workout, "These repeats are nested too deeply.", "~11:20, 2,000 m, 1 step")
}

test "a time to meet in two units is a mistake, and its step is listed with the first" {
  expect_refused("400 m in 1 min 30 s", "Expected a comma.", "1:00, 400 m, 1 step")
}

test "a step with a wrong target is shown as a mistake, is left out, and isn't exported" {
  part = each(
    "400 m hard @ 5k",
    "400 m hard @ 4:00",
    "400 m @ 200 m pace",
    "400 m @ 4:00/km in 90 s",
    "1 min rest @ 6:00/km",
    "4 x (400 m hard, 1 min rest) @ 5k pace",
    "5 min hard in 90 s",
    "400-800 m in 90 s",
    "400 m in 35 s",
    "400 m in 9 min",
  )

  with_files("1 km easy, {part}, 2 km easy", ann, () => {
    editor = start("w.txt")
    press(editor, ctrl_e, "Not exported, because it has a mistake.")
    expect screen(editor).contains("Ann: ~17:00, 3,000 m, 2 steps")
    expect screen(editor).contains("Line 1: ") and read_file("exports/w-Ann.steps") is none
  })
}

test "a step or a repeat is left out if a stray number comes before its target" {
  (part, message) = each(
    ("400 m hard x 4 @ 5k pace", "Put a target"),
    ("400 m hard 4x @ 5k pace", "Expected a comma."),
    ("400 m hard x 4 in 90 s", "Put a target"),
    ("4 x (400 m hard) 2 @ 5k pace", "Expected a comma."),
  )

  (rest, totals) = each(("", "0:00, 0 m, 0 steps"), (", 1 km easy", "~5:40, 1,000 m, 1 step"))
  expect_refused("{part}{rest}", message, totals)
}

test "a step is still listed if stray text follows it, but no target does" {
  expect_refused("400 m hard x 4", "Expected a comma.", "~1:48, 400 m, 1 step")
}

test "a comma after a time separates two results" {
  with_files(intervals, "Ann: 10k in 45:00, 5k in 20:00,800 m in 2:30", () => {
    editor = start("w.txt")
    expect_intervals(editor, "~4:00 4:00/km", "~20:00")
    expect not shows_mistake(editor)
    press(editor, "{ctrl_u}800 m @ 800 m pace", "Ann: ~2:30, 800 m, 1 step")
  })
}

test "a result with a decimal comma is left out, and isn't taken for another race" {
  with_files(intervals, "Ann: 7,5 km in 32:00, 5k in 20:00", () => {
    editor = start("w.txt")
    expect_intervals(editor, "~4:00 4:00/km", "~20:00")
    press(editor, ctrl_r, "Line 1: A comma")
  })
}

test "a runner whose only result has a decimal comma needs a result, until that's a point" {
  with_files(intervals, "Ann: 2,4 km in 10:30", () => {
    editor = start("w.txt")
    press(editor, ctrl_e, "Not exported, because the runner needs a race result.")
    expect screen(editor).contains("Ann needs a result")
    expect read_file("exports/w-Ann.steps") is none

    write_file("runners.txt", "Ann: 2.4 km in 10:30")
    expect_intervals(editor, "~4:34 ~4:34/km", "~22:50")
  })
}

test "a runner who's appended to Ann's line gives her no result" {
  joined = "Ann: easy 5:40/km, 10k in 42:00, hard 4:05/kmBen: easy 6:00/km, 5k in 25:00"
  with_files(intervals, joined, () => {
    editor = start("w.txt")
    expect_intervals(editor, "~4:02 ~4:02/km", "~20:10")
    press(editor, "{tab}{ctrl_r}", "Line 1: Each runner needs a line of their own.")
    expect screen(editor).contains("Ann: ~20:10")
    press(editor, ctrl_s, "There are no changes to save.")
    expect read_file("runners.txt") == joined
  })
}

test "a runner who's appended to Ann's line gives her no pace" {
  with_files("1 km easy", "Ann: 10k in 42:00, Ben: 5k in 25:00, easy 6:00/km", () => {
    editor = start("w.txt")
    expect screen(editor).contains("Ann: ?, 1,000 m")
  })
}

test "a runner's entry with a second colon is left out, and a colon in a comment is fine" {
  runners = "Ann: 10k in 42:00 Ben: 5k in 25:00\nCy: 5k in 30:00 # note: hilly"
  with_files(intervals, runners, () => {
    editor = start("w.txt")
    expect screen(editor).contains("Ann needs a result")
    press(editor, tab, "Cy: ~30:00")

    // The caret is on the second line, so a mistake there would be the one that's explained.
    press(editor, ctrl_r, "Line 1: Each runner needs a line of their own.")
  })
}

test "a pace counts though stray text follows it, but a result doesn't" {
  runners = "Ann: easy 5:40/km hard 4:30/km, 5k in 20:00 x"
  with_files("1 km easy, 1 km hard, 1 km @ 5k pace", runners, () => {
    shown = screen(start("w.txt")).replace("▶", " ")
    for row in ["1 easy 1,000 m ~5:40", "2 hard 1,000 m ?", "3 hard 1,000 m ?"] {
      expect has_words(shown, row)
    }

    expect shown.contains("Ann needs a result")
  })
}

test "a line with a mistake near its colon only makes a runner if its name is sound" {
  (runners, totals, message) = each(
    ("Group 2:10000 m in 4:00, easy 6:00/km", "Group 2: ~6:00", "This is faster than 1:30/km."),
    ("Group 2:10,000 m in 4:00, easy 6:00/km", "nobody: ?", "Begin with a name and a colon"),
    ("A\\B: easy 5:00/km\nCy: easy 6:00/km", "Cy: ~6:00", "A name can't have a slash."),
  )

  with_files("1 km easy", runners, () => {
    editor = start("w.txt")
    expect screen(editor).contains("{totals}, 1,000 m")
    press(editor, ctrl_r, "Line 1: {message}")
  })
}
