// Scenes of starting the editor, typing in it and quitting. scenes/ has those on other subjects.
import server/scenarios { read_file, remove_file, run_command, write_file }
import ./checks { has_words }
import ./keys { ctrl_c, ctrl_d, ctrl_q, ctrl_r, ctrl_s }
import ./samples { ann_and_ben }
import ./scenes/harness { exit_code, press, screen, start, with_files }

with scenarios

test "a first run needs no files, and makes none that weren't edited" {
  with_files("1 km easy", ann_and_ben, () => {
    editor = start("new.txt --runners club.txt --limit 2")
    press(editor, "3 x 1 km easy", "Example: ~18:00")
    press(editor, ctrl_s, "step 3 overflows")
    expect exit_code(editor, ctrl_q) == 0
    expect read_file("new.txt") == "3 x 1 km easy" and read_file("club.txt") is none
  })
}

test "the watch holds 50 steps unless --limit is given" {
  with_files("1 km easy", ann_and_ben, () => {
    press(start("new.txt"), "51 x 1 km easy", "step 51 overflows the watch, which holds 50.")
  })
}

test "the editor says why it can't start" {
  with_files("1 km easy", ann_and_ben, () => {
    write_file("photo.jpg", [u8(0xff), 0xd8])
    expect run_command("photo.jpg").stderr.contains("photo.jpg")
    expect run_command("w.txt --limit 0").exit_code == 2
    no_terminal = run_command("w.txt")
    expect no_terminal.exit_code == 1 and no_terminal.stderr.contains("can't use the terminal")
  })
}

test "a race pace follows a result as it's typed, without a save" {
  with_files("5 km @ 5k pace", "Ed: 3k in 11:00, 7k in 30:00", () => {
    editor = start("w.txt")
    expect has_words(screen(editor), "5,000 m ~21:00 ~4:12/km")
    press(editor, "{ctrl_r}, 5k in 19:00", "Ed: ~19:00")
    expect has_words(screen(editor), "5,000 m ~19:00 3:48/km")
  })
}

test "quitting asks about unsaved changes" {
  with_files("1 km easy", ann_and_ben, () => {
    (answer, saved) = each((ctrl_s, "1 km easy, 1 s rest"), (ctrl_d, "1 km easy"))
    editor = start("w.txt")
    press(editor, ", 1 s rest{each(ctrl_q, ctrl_c)}", "Save your changes?")
    expect exit_code(editor, answer) == 0 and read_file("w.txt") == saved
  })
}

test "quitting doesn't ask about a file that was removed" {
  with_files("1 km easy", ann_and_ben, () => {
    editor = start("w.txt")
    remove_file("w.txt")
    expect exit_code(editor, ctrl_q) == 0 and read_file("w.txt") is none
  })
}

test "Ctrl-C exits with 130, as an interrupted program does" {
  with_files("1 km easy", ann_and_ben, () => { expect exit_code(start("w.txt"), ctrl_c) == 130 })
}
