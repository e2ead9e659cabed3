// Ctrl-S and "save and quit". conflicts.tests has the saves that meet someone else's change.
import sim
import server/scenarios { main_host, read_file, remove_file, write_file }
import /src/keys { ctrl_o, ctrl_q, ctrl_r, ctrl_s, enter }
import /src/samples { ann, ann_and_ben }
import ./harness { exit_code, press, start, tap, with_files }

with scenarios

test "a workout is opened, edited and saved" {
  with_files("1 km easy", ann_and_ben, () => {
    editor = start("w.txt")
    press(editor, ctrl_s, "no changes to save")
    press(editor, ", 1 km hard", "Ann: ~10:10, 2,000 m")
    press(editor, ctrl_s, "Saved.")
    expect exit_code(editor, ctrl_q) == 0
    expect read_file("w.txt") == "1 km easy, 1 km hard"
  })
}

test "a runner who's added is saved" {
  with_files("1 km easy", ann_and_ben, () => {
    editor = start("w.txt")
    press(editor, "{ctrl_r}{enter}Cy: easy 7:00/km{ctrl_s}", "Saved.")
    expect read_file("runners.txt") == "{ann_and_ben}\nCy: easy 7:00/km"
  })
}

test "Ctrl-S brings back a file that was removed, though its text is unchanged" {
  with_files("1 km easy", ann_and_ben, () => {
    (name, text) = each(("w.txt", "1 km easy"), ("runners.txt", ann_and_ben))
    editor = start("w.txt")
    remove_file(name)
    press(editor, ctrl_s, "Saved.")
    expect read_file(name) == text
  })
}

test "Ctrl-S doesn't make a file that never existed, while its text is unchanged" {
  with_files(none, none, () => {
    press(start("new.txt"), ctrl_s, "There are no changes to save.")
    expect read_file("new.txt") is none and read_file("runners.txt") is none
  })
}

test "Ctrl-S doesn't replace a removed file that someone else puts back as the save begins" {
  with_files("1 km easy", ann_and_ben, () => {
    editor = start("w.txt")
    remove_file("w.txt")

    // The save looks for the file in its first operation, and is far from its rename by the fifth.
    _ = sim.pause_at_file_operation(
      each(1..=5),
      1m,
      () => press(editor, ctrl_s, "There are no changes to save."),
      _ => write_file("w.txt", "theirs"),
    )

    tap(editor, "#{ctrl_o}")
    expect read_file("w.txt") == "theirs"
  })
}

test "Ctrl-S doesn't make a removed folder again, and saves once it's back" {
  with_files(none, ann, () => {
    write_file("week1/w.txt", "1 km easy")
    editor = start("week1/w.txt")
    press(editor, ", 1 km hard", "2 steps")
    remove_file("week1/w.txt")
    main_host().edit_disk(disk => { _ = disk.folders.swap_remove("week1") })
    press(editor, ctrl_s, "Not saved")
    main_host().edit_disk(disk => {
      expect not disk.is_folder("week1")
      disk.folders["week1"] = true
    })

    press(editor, ctrl_s, "Saved.")
    expect read_file("week1/w.txt") == "1 km easy, 1 km hard"
  })
}

test "save and quit doesn't quit if the save fails" {
  with_files("1 km easy", ann_and_ben, () => {
    editor = start("no-folder/new.txt")
    press(editor, "1 km easy{ctrl_q}", "Save your changes?")
    press(editor, ctrl_s, "Not saved")
    expect editor.wait_for_exit(1s) is none
  })
}

test "save and quit doesn't quit if one file is refused, even though the other is saved" {
  with_files("1 km easy", ann_and_ben, () => {
    editor = start("w.txt")
    press(editor, ", 1 s rest{ctrl_r} #slower{ctrl_q}", "Save your changes?")
    write_file("runners.txt", "Cy:")
    press(editor, ctrl_s, "something else changed runners.txt")
    expect editor.wait_for_exit(1s) is none
    expect read_file("w.txt") == "1 km easy, 1 s rest" and read_file("runners.txt") == "Cy:"
  })
}

test "save and quit doesn't quit if it can't bring back a removed file" {
  with_files("#".repeat(2000), ann_and_ben, () => {
    editor = start("w.txt")
    remove_file("w.txt")
    main_host().edit_disk(disk => { disk.max_file_size = 1000 })
    press(editor, "{ctrl_r} #slower{ctrl_q}", "Save your changes?")
    press(editor, ctrl_s, "Not saved")
    expect editor.wait_for_exit(1s) is none and read_file("runners.txt") == "{ann_and_ben} #slower"
  })
}
