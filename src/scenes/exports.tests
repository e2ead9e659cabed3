// What Ctrl-E writes, which file it goes to, and when it's refused.
import server/scenarios { read_file, write_file }
import /src/checks { has_words }
import /src/keys { ctrl_e, ctrl_q, tab }
import /src/samples { ann, ann_and_ben, cy, eve, flo, gus, hal }
import ./harness { exit_code, press, screen, start, with_files }

with scenarios

// Exports the workout at this path in an editor of its own, and returns what that then shows.
fn export_from(path: Str, shorthand: Str) -> Text {
  write_file(path, shorthand)
  editor = start(path)
  press(editor, ctrl_e, "xported")
  shown = screen(editor)
  expect exit_code(editor, ctrl_q) == 0
  shown
}

fn expect_export(name: Str, title: Str, totals: Str) {
  expect read_file("exports/{name}-Ann.steps") is some(text)
    and text.starts_with("{title}, for Ann\n")
    and has_words(text, "Total {totals}")
}

test "each runner's export has a file of its own, with the text as it is on the screen" {
  with_files("1 km easy", "{eve}\n{gus}", () => {
    editor = start("w.txt")
    press(editor, ", 1 mi hard{ctrl_e}", "Exported 2 steps to exports/w-Eve.steps")
    press(editor, "{tab}{ctrl_e}", "Exported 2 steps to exports/w-Gus.steps")
    expect read_file("exports/w-Eve.steps") is some(hers) and hers.contains("~6:26")
    expect read_file("exports/w-Gus.steps") is some(his) and his.contains("~6:00")
  })
}

test "each runner sees and exports their own race pace, and one with no results can't export" {
  with_files("6 x (400 m @ 5k pace, 90 s rest between)", "{flo}\n{hal}\n{cy}", () => {
    editor = start("w.txt")
    press(editor, "", "Flo: ~17:06, 2,400 m, 11 steps")
    press(editor, ctrl_e, "Exported 11 steps")
    expect has_words(read_file("exports/w-Flo.steps"), "~1:36 4:00/km 1/6 @ 5k pace")

    press(editor, tab, "Hal: ~19:00, 2,400 m, 11 steps")
    expect has_words(screen(editor), "hard 400 m ~1:55 ~7:43/mi 1/6")
    expect not screen(editor).contains("no hard pace") and not screen(editor).contains("needs")
    press(editor, ctrl_e, "Exported 11 steps")
    expect has_words(read_file("exports/w-Hal.steps"), "~1:55 ~7:43/mi 1/6 @ 5k pace")

    press(editor, tab, "Cy: ?, 2,400 m, 11 steps")
    press(editor, ctrl_e, "Not exported, because the runner needs a race result.")
    expect has_words(screen(editor), "hard 400 m ? ? 1/6")
    expect screen(editor).contains("Cy needs a result")
    expect read_file("exports/w-Cy.steps") is none
  })
}

test "a mistake in the runners doesn't stop an export" {
  with_files("1 km easy", "Ann: easy 5:40\noops", () => {
    editor = start("w.txt")
    press(editor, ctrl_e, "Exported 1 step to exports/w-Ann.steps")
    expect_export("w", "w", "1,000 m ?")
  })
}

test "results that are mistakes are left out, and don't stop an export" {
  (race, figures) = each(("5k", "~4:00 4:00/km"), ("half", "~4:22 ~4:22/km"))
  with_files("1 km @ {race} pace", "Di: half in 1:35, 5k in 20:00, 5000 m in 19:00", () => {
    editor = start("w.txt")
    press(editor, ctrl_e, "Exported 1 step")
    expect has_words(screen(editor), figures)
    expect has_words(read_file("exports/w-Di.steps"), "{figures} @ {race} pace")
  })
}

test "an export that's refused or fails says so" {
  with_files("1 km easy", ann_and_ben, () => {
    write_file("exports", "a file is in the way")
    editor = start("w.txt --limit 1")
    press(editor, ctrl_e, "Not exported: ")
    press(editor, ", 1 km hard{ctrl_e}", "Not exported, because it's too long for the watch.")
  })
}

test "a workout in another folder is exported with that folder's name, and rescued without" {
  with_files("1 km easy", ann_and_ben, () => {
    write_file("plans/friday.txt", "1 km easy")
    editor = start("plans/friday.txt")
    press(editor, ", 1 s rest{ctrl_e}", "Exported 2 steps to exports/plans-friday-Ann.steps")
    editor.signal(:term)
    _ = editor.wait_for_exit(10s)
    expect read_file("unsaved/1-friday.txt") == "1 km easy, 1 s rest"
  })
}

test "each week's tuesday has an export of its own, which week1-tuesday.txt can't replace" {
  with_files(none, ann, () => {
    _ = export_from("week1/tuesday.txt", "1 km easy")
    _ = export_from("week2/tuesday.txt", "2 km hard")
    _ = export_from("./tuesday.txt", "4 km easy")
    expect export_from("week1-tuesday.txt", "3 km easy").contains("Not exported")
    expect_export("week1-tuesday", "week1/tuesday", "1,000 m ~5:40")
    expect_export("week2-tuesday", "week2/tuesday", "2,000 m ~9:00")
    expect_export("tuesday", "tuesday", "4,000 m ~22:40")
  })
}

// Each is a path, and what its export calls the workout. Their hyphens are made to collide.
const workout_paths: List<(Text, Text)> = [
  ("a.txt", "a"),
  ("./a.txt", "a"),
  ("w/../a.txt", "a"),
  ("w/a.txt", "w/a"),
  ("./w//a.txt", "w/a"),
  ("x/w/a.txt", "w/a"),
  ("w/x/a.txt", "x/a"),
  ("w.txt/a", "w.txt/a"),
  ("w-a.txt", "w-a"),
  ("w/a-a.txt", "w/a-a"),
  ("w-a/a.txt", "w-a/a"),
]

test "an export only replaces one whose workout has the same name and innermost folder" {
  with_files(none, ann, () => {
    write_file("w/a.txt", "")
    ((first_path, first), (second_path, second)) = (each(workout_paths), each(workout_paths))
    (first_file, second_file) = (first.replace("/", "-"), second.replace("/", "-"))
    _ = export_from(first_path, "111 m easy")
    is_refused = export_from(second_path, "222 m easy").contains("Not exported")
    expect is_refused == (first != second and first_file == second_file)
    if first != second { expect_export(first_file, first, "111 m") }
    if not is_refused { expect_export(second_file, second, "222 m") }
  })
}
