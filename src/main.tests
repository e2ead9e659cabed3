// Scenes of starting the editor, typing in it and quitting. scenes/ has those on other subjects.
import server/scenarios { read_file, remove_file, run_command, write_file }
import ./checks { has_words }
import ./keys { ctrl_c, ctrl_d, ctrl_e, ctrl_q, ctrl_r, ctrl_s, enter, tab, up }
import ./samples { ann, ann_and_ben }
import ./scenes/harness { exit_code, press, screen, start, tap, with_files }

with scenarios

test "the first workout in README.md goes from no files to Ann's export" {
  with_files(none, none, () => {
    editor = start("tuesday.txt")
    press(editor, "{ctrl_r}{ann}{ctrl_r}{tab}", "Ann: 0:00")
    tap(editor, "10 min easy{enter}3 x (800 m hard, 2 min easy between){enter}10 min easy{up}")
    press(editor, ctrl_s, "Saved.")
    press(editor, ctrl_e, "Exported 7 steps to exports/tuesday-Ann.steps")
    expect screen(editor).count("▶hard") == 3 and screen(editor).count("▶") == 3
    expect screen(editor).contains("Ann: ~34:48, ~6,636 m, 7 steps")
    expect exit_code(editor, ctrl_q) == 0
    expect read_file("exports/tuesday-Ann.steps") == """
      tuesday, for Ann

      Step  Effort  Until  Distance    Time     Pace  Round
         1  easy    10:00  ~1,765 m   10:00  5:40/km
         2  hard    800 m     800 m   ~3:36  4:30/km  1/3
         3  easy     2:00    ~353 m    2:00  5:40/km  1/3
         4  hard    800 m     800 m   ~3:36  4:30/km  2/3
         5  easy     2:00    ~353 m    2:00  5:40/km  2/3
         6  hard    800 m     800 m   ~3:36  4:30/km  3/3
         7  easy    10:00  ~1,765 m   10:00  5:40/km
            Total          ~6,636 m  ~34:48

      ~ Estimated from the runner's pace.

      """
  })
}

test "a first run needs no files, and makes none that weren't edited" {
  with_files("1 km easy", ann_and_ben, () => {
    editor = start("new.txt --runners club.txt --limit 2")
    press(editor, "3 x 1 km easy", "Example: ~18:00")
    press(editor, ctrl_s, "step 3 overflows")
    expect exit_code(editor, ctrl_q) == 0
    expect read_file("new.txt") == "3 x 1 km easy" and read_file("club.txt") is none
  })
}

test "the watch holds 50 steps unless --limit is given" {
  with_files("1 km easy", ann_and_ben, () => {
    press(start("new.txt"), "51 x 1 km easy", "step 51 overflows the watch, which holds 50.")
  })
}

test "the editor says why it can't start" {
  with_files("1 km easy", ann_and_ben, () => {
    write_file("photo.jpg", [u8(0xff), 0xd8])
    expect run_command("photo.jpg").stderr.contains("photo.jpg")
    expect run_command("w.txt --limit 0").exit_code == 2
    no_terminal = run_command("w.txt")
    expect no_terminal.exit_code == 1 and no_terminal.stderr.contains("can't use the terminal")
  })
}

test "a race pace follows a result as it's typed, without a save" {
  with_files("5 km @ 5k pace", "Ed: 3k in 11:00, 7k in 30:00", () => {
    editor = start("w.txt")
    expect has_words(screen(editor), "5,000 m ~21:00 ~4:12/km")
    press(editor, "{ctrl_r}, 5k in 19:00", "Ed: ~19:00")
    expect has_words(screen(editor), "5,000 m ~19:00 3:48/km")
  })
}

test "quitting asks about unsaved changes" {
  with_files("1 km easy", ann_and_ben, () => {
    (answer, saved) = each((ctrl_s, "1 km easy, 1 s rest"), (ctrl_d, "1 km easy"))
    editor = start("w.txt")
    press(editor, ", 1 s rest{each(ctrl_q, ctrl_c)}", "Save your changes?")
    expect exit_code(editor, answer) == 0 and read_file("w.txt") == saved
  })
}

test "quitting doesn't ask about a file that was removed" {
  with_files("1 km easy", ann_and_ben, () => {
    editor = start("w.txt")
    remove_file("w.txt")
    expect exit_code(editor, ctrl_q) == 0 and read_file("w.txt") is none
  })
}

test "Ctrl-C exits with 130, as an interrupted program does" {
  with_files("1 km easy", ann_and_ben, () => { expect exit_code(start("w.txt"), ctrl_c) == 130 })
}
