// What Tab, Shift-Tab, Ctrl-R and Ctrl-E do about a change to the runners' file.
import sim
import server/scenarios { HostProcess, main_host, read_file, remove_file, write_file }
import /src/checks { has_words, squeezed }
import /src/keys {
  backspace, ctrl_e, ctrl_o, ctrl_q, ctrl_r, ctrl_s, ctrl_z, escape, home, shift_tab, tab,
}
import /src/samples { ann, ann_and_ben, ben, intervals }
import ./harness { bottom_line, exit_code, press, screen, start, tap, with_files }

with scenarios

// Returns the text that's being edited, with a space wherever a line ends or wraps.
fn text_shown(process: HostProcess) -> Text {
  rows = screen(process).lines().filter(line => line.contains("││"))
  squeezed(rows.map(row => row.split_text("│").get(1) else "").join(" "))
}

fn shows_keys(process: HostProcess) -> Bool { bottom_line(process).starts_with("Tab next runner") }

test "Ctrl-E picks up a new result, and exports what the screen then shows" {
  with_files(intervals, ann_and_ben, () => {
    (name, option) = each(("runners.txt", ""), ("club.txt", " --runners club.txt"))
    write_file(name, ann_and_ben)
    editor = start("w.txt{option}")
    theirs = ann_and_ben.replace("20:00", "19:00")
    write_file(name, theirs)
    press(editor, ctrl_e, "Ann: ~19:00")
    expect bottom_line(editor) == "Runners updated. Exported 5 steps to exports/w-Ann.steps"
    exported = read_file("exports/w-Ann.steps")
    for round in 1..=5 {
      row = "1,000 m ~3:48 3:48/km {round}/5"
      expect has_words(exported, row) and has_words(screen(editor), row)
    }

    expect has_words(exported, "Total 5,000 m ~19:00")
    expect exit_code(editor, ctrl_q) == 0 and read_file(name) == theirs
  })
}

test "Tab picks up what a second editor saved, and only says so once" {
  with_files(intervals, ann_and_ben, () => {
    (first, second) = (start("w.txt"), start("thursday.txt"))
    press(second, "{ctrl_r}{backspace.repeat(4)}4:00{ctrl_s}", "Saved.")
    press(first, tab, "Ben: ~24:00")
    expect has_words(screen(first), "1,000 m ~4:48") and bottom_line(first) == "Runners updated."
    press(first, tab, "Ann: ~20:00")
    expect shows_keys(first)

    // An editor's own save is no news to it.
    press(second, tab, "Ben: 0:00")
    expect shows_keys(second)
  })
}

test "what Ctrl-R picks up isn't unsaved, keeps the chosen runner, and can be edited and saved" {
  with_files(intervals, ann_and_ben, () => {
    editor = start("w.txt")
    press(editor, tab, "Ben: ~25:00")
    theirs = "Cy: 5k in 30:00\n{ann_and_ben}"
    write_file("runners.txt", theirs)
    press(editor, ctrl_r, "Runners updated.")
    expect text_shown(editor) == theirs.replace("\n", " ")
    expect screen(editor).contains("Ben: ~25:00") and not screen(editor).contains("(unsaved)")
    press(editor, ", hard 4:30/km{ctrl_s}", "Saved.")
    expect not screen(editor).contains("omething else changed")
    expect read_file("runners.txt") == "{theirs}, hard 4:30/km"
  })
}

test "a runners' file that appears is picked up" {
  with_files(intervals, none, () => {
    editor = start("w.txt")
    expect screen(editor).contains("Example: ?")
    write_file("runners.txt", ann_and_ben)
    press(editor, ctrl_r, "Ann: ~20:00")
    expect text_shown(editor) == "{ann} {ben}" and bottom_line(editor) == "Runners updated."
  })
}

test "a mistake that's picked up is like any other in the runners" {
  with_files(intervals, ann_and_ben, () => {
    editor = start("w.txt")
    write_file("runners.txt", ann_and_ben.replace("20:00", "20"))
    press(editor, ctrl_e, "Runners updated. Not exported")
    expect screen(editor).contains("The list of runners has a mistake.")
    expect screen(editor).contains("Ann needs a result")
    expect read_file("exports/w-Ann.steps") is none
  })
}

test "the runners are kept while their file is missing or isn't text" {
  with_files(intervals, ann_and_ben, () => {
    editor = start("w.txt")
    remove_file("runners.txt")
    press(editor, tab, "Ben: ~25:00")
    expect shows_keys(editor) and read_file("runners.txt") is none
    write_file("runners.txt", [u8(0xff)])
    press(editor, ctrl_e, "Exported")
    expect bottom_line(editor) == "Can't read the runners. Exported 5 steps to exports/w-Ben.steps"
    expect has_words(read_file("exports/w-Ben.steps"), "~5:00 5:00/km")
  })
}

test "the runners are kept while their file can't be read, and its change is picked up later" {
  with_files(intervals, ann_and_ben, () => {
    editor = start("w.txt")
    write_file("runners.txt", ann_and_ben.replace("20:00", "19:00"))
    main_host().edit_disk(disk => { disk.denied = ["runners.txt"] })
    press(editor, tab, "Ben: ~25:00")
    expect bottom_line(editor) == "Can't read the runners."
    main_host().edit_disk(disk => { disk.denied = [] })
    press(editor, tab, "Ann: ~19:00")
  })
}

test "the workout's own file isn't picked up, and its caret stays" {
  with_files(intervals, ann_and_ben, () => {
    editor = start("w.txt")
    tap(editor, home)
    write_file("w.txt", "1 km easy")
    write_file("runners.txt", ann_and_ben.replace("25:00", "24:00"))
    press(editor, shift_tab, "Ben: ~24:00, 5,000 m, 5 steps")
    press(editor, "1", "│15 x 1 km @ 5k pace")
  })
}

test "no key picks up the runners or exports while the editor asks whether to save" {
  with_files(intervals, ann, () => {
    editor = start("w.txt")
    press(editor, " {ctrl_q}", "Save your changes?")
    asking = screen(editor)
    write_file("runners.txt", ann.replace("20:00", "19:00"))
    for key in [tab, ctrl_r, ctrl_e] {
      tap(editor, key)
      expect screen(editor) == asking and asking.contains("Ann: ~20:00")
    }

    expect read_file("exports/w-Ann.steps") is none
    tap(editor, escape)
    press(editor, ctrl_e, "Ann: ~19:00")
    expect bottom_line(editor) == "Runners updated. Exported 5 steps to exports/w-Ann.steps"
  })
}

test "unsaved runners are kept, and the bottom line says that they weren't updated" {
  with_files(intervals, ann_and_ben, () => {
    editor = start("w.txt")
    press(editor, "{ctrl_r} #mine", "#mine")
    theirs = ann_and_ben.replace("20:00", "19:00")
    write_file("runners.txt", theirs)
    press(editor, ctrl_e, "Exported")
    expect bottom_line(editor)
      == "Runners not updated: unsaved changes. Exported 5 steps to exports/w-Ann.steps"
    expect screen(editor).contains("#mine") and screen(editor).contains("Ann: ~20:00")
    expect has_words(read_file("exports/w-Ann.steps"), "Total 5,000 m ~20:00")
    press(editor, "{ctrl_o}{ctrl_s}", "Not saved: something else changed runners.txt.")
    expect read_file("runners.txt") == theirs

    // Once they're undone, there's nothing to lose, and no warning is left behind.
    press(editor, "{ctrl_z.repeat(6)}{ctrl_e}", "Runners updated. Exported")
    press(editor, " #again{ctrl_s}", "Saved.")
    expect read_file("runners.txt") == "{theirs} #again"
  })
}

test "Ctrl-Z and Ctrl-S don't put the old runners over a change that was picked up" {
  with_files(intervals, ann_and_ben, () => {
    editor = start("w.txt")
    press(editor, "{ctrl_r} #mine{ctrl_s}", "Saved.")
    write_file("runners.txt", ben)
    press(editor, tab, "Runners updated.")
    press(editor, "{ctrl_z}{ctrl_s}", "There are no changes to save.")
    expect read_file("runners.txt") == ben
  })
}

test "an export matches the screen, wherever in it the runners' file changes" {
  with_files(intervals, ann_and_ben, () => {
    editor = start("w.txt")
    write_file("runners.txt", ann_and_ben.replace("20:00", "19:00"))
    _ = sim.pause_at_file_operation(
      each(1..=15),
      1m,
      () => press(editor, ctrl_e, "Runners updated. Exported"),
      _ => write_file("runners.txt", ann_and_ben.replace("20:00", "18:00")),
    )

    total = if screen(editor).contains("Ann: ~19:00") { "~19:00" } else { "~18:00" }
    expect screen(editor).contains("Ann: {total}")
    expect has_words(read_file("exports/w-Ann.steps"), "Total 5,000 m {total}")
    press(editor, ctrl_r, "Ann: ~18:00")
  })
}
