// These tests run the real main on a simulated machine with a terminal.
import sim
import server/scenarios {
  HostProcess, main_host, read_file, read_file_bytes, remove_file, run_command, write_file,
}
import ./checks { has_words, squeezed }
import ./keys {
  backspace, ctrl_c, ctrl_d, ctrl_e, ctrl_o, ctrl_q, ctrl_r, ctrl_s, ctrl_z, enter, home, shift_tab,
  tab, up,
}
import ./samples { ann, ann_and_ben, ben, intervals }
import ./scenes/harness { bottom_line, exit_code, press, screen, start, tap, with_files }

with scenarios

test "a first run needs no files, and makes none that weren't edited" {
  with_files("1 km easy", ann_and_ben, () => {
    editor = start("new.txt --runners club.txt --limit 2")
    press(editor, "3 x 1 km easy", "Example: ~18:00")
    press(editor, ctrl_s, "step 3 overflows")
    expect exit_code(editor, ctrl_q) == 0
    expect read_file("new.txt") == "3 x 1 km easy" and read_file("club.txt") is none
  })
}

test "quitting doesn't ask about a file that was removed" {
  with_files("1 km easy", ann_and_ben, () => {
    editor = start("w.txt")
    remove_file("w.txt")
    expect exit_code(editor, ctrl_q) == 0 and read_file("w.txt") is none
  })
}

test "the watch holds 50 steps unless --limit is given" {
  with_files("1 km easy", ann_and_ben, () => {
    press(start("new.txt"), "51 x 1 km easy", "step 51 overflows the watch, which holds 50.")
  })
}

test "the runner who's chosen at the start stays chosen when another is added above" {
  with_files("1 km easy", ann_and_ben, () => {
    editor = start("w.txt")
    press(editor, "{ctrl_r}{up}{home}Al: easy 9:00/km{enter}{ctrl_e}", "Exported")
    expect screen(editor).contains("exports/w-Ann.steps")
  })
}

test "whoever is chosen stays chosen, wherever a runner is added" {
  with_files("1 km easy", "Ann:\nBen:\n", () => {
    (tabs, place) = (each(0..=2), each(0..=2))
    chosen = ["Ann", "Ben", "Ann"][tabs]
    editor = start("w.txt")
    press(editor, "{tab.repeat(tabs)}{ctrl_r}{up.repeat(place)}Al:{enter}{ctrl_e}", "Exported")
    expect screen(editor).contains("exports/w-{chosen}.steps")
  })
}

test "quitting asks about unsaved changes" {
  with_files("1 km easy", ann_and_ben, () => {
    (answer, saved) = each((ctrl_s, "1 km easy, 1 s rest"), (ctrl_d, "1 km easy"))
    editor = start("w.txt")
    press(editor, ", 1 s rest{each(ctrl_q, ctrl_c)}", "Save your changes?")
    expect exit_code(editor, answer) == 0 and read_file("w.txt") == saved
  })
}

test "Ctrl-C isn't a success" {
  with_files("1 km easy", ann_and_ben, () => { expect exit_code(start("w.txt"), ctrl_c) == 130 })
}

test "a race pace follows a result as it's typed, without a save" {
  with_files("5 km @ 5k pace", "Ed: 3k in 11:00, 7k in 30:00", () => {
    editor = start("w.txt")
    expect has_words(screen(editor), "5,000 m ~21:00 ~4:12/km")
    press(editor, "{ctrl_r}, 5k in 19:00", "Ed: ~19:00")
    expect has_words(screen(editor), "5,000 m ~19:00 3:48/km")
  })
}

// Returns the text that's being edited, with a space wherever a line ends or wraps.
fn text_shown(process: HostProcess) -> Text {
  rows = screen(process).lines().filter(line => line.contains("││"))
  squeezed(rows.map(row => row.split_text("│").get(1) else "").join(" "))
}

fn shows_keys(process: HostProcess) -> Bool { bottom_line(process).starts_with("Tab next runner") }

test "Ctrl-E picks up a new result, and exports what the screen then shows" {
  with_files(intervals, ann_and_ben, () => {
    (name, option) = each(("runners.txt", ""), ("club.txt", " --runners club.txt"))
    write_file(name, ann_and_ben)
    editor = start("w.txt{option}")
    theirs = ann_and_ben.replace("20:00", "19:00")
    write_file(name, theirs)
    press(editor, ctrl_e, "Ann: ~19:00")
    expect bottom_line(editor) == "Runners updated. Exported 5 steps to exports/w-Ann.steps"
    exported = read_file("exports/w-Ann.steps")
    for round in 1..=5 {
      row = "1,000 m ~3:48 3:48/km {round}/5"
      expect has_words(exported, row) and has_words(screen(editor), row)
    }

    expect has_words(exported, "Total 5,000 m ~19:00")
    expect exit_code(editor, ctrl_q) == 0 and read_file(name) == theirs
  })
}

test "Tab picks up what a second editor saved, and only says so once" {
  with_files(intervals, ann_and_ben, () => {
    (first, second) = (start("w.txt"), start("thursday.txt"))
    press(second, "{ctrl_r}{backspace.repeat(4)}4:00{ctrl_s}", "Saved.")
    press(first, tab, "Ben: ~24:00")
    expect has_words(screen(first), "1,000 m ~4:48") and bottom_line(first) == "Runners updated."
    press(first, tab, "Ann: ~20:00")
    expect shows_keys(first)

    // An editor's own save is no news to it.
    press(second, tab, "Ben: 0:00")
    expect shows_keys(second)
  })
}

test "what Ctrl-R picks up isn't unsaved, keeps the chosen runner, and can be edited and saved" {
  with_files(intervals, ann_and_ben, () => {
    editor = start("w.txt")
    press(editor, tab, "Ben: ~25:00")
    theirs = "Cy: 5k in 30:00\n{ann_and_ben}"
    write_file("runners.txt", theirs)
    press(editor, ctrl_r, "Runners updated.")
    expect text_shown(editor) == theirs.replace("\n", " ")
    expect screen(editor).contains("Ben: ~25:00") and not screen(editor).contains("(unsaved)")
    press(editor, ", hard 4:30/km{ctrl_s}", "Saved.")
    expect not screen(editor).contains("omething else changed")
    expect read_file("runners.txt") == "{theirs}, hard 4:30/km"
  })
}

test "the Ctrl-E that finds the chosen runner gone writes nothing, and the next is for the first" {
  with_files(intervals, ann_and_ben, () => {
    editor = start("w.txt")
    press(editor, tab, "Ben: ~25:00")
    write_file("runners.txt", each(ann, ann_and_ben.replace("Ben:", "Ben")))
    press(editor, ctrl_e, "Ann: ~20:00")
    expect bottom_line(editor) == "Runners updated. Not exported, because Ben is gone."
    expect read_file("exports/w-Ann.steps") is none and read_file("exports/w-Ben.steps") is none
    press(editor, ctrl_e, "Exported 5 steps to exports/w-Ann.steps")
    expect has_words(read_file("exports/w-Ann.steps"), "Total 5,000 m ~20:00")
  })
}

test "a stand-in is only exported for once they've been on the screen" {
  with_files(intervals, ann_and_ben, () => {
    (theirs, told) = each(
      ("ANN: 5k in 19:00", "Exported 5 steps to exports/w-ANN.steps"),
      (ann_and_ben, "Exported 5 steps to exports/w-Ben.steps"),
      ("Cy: 5k in 30:00\n{ann}", "Not exported, because Ben is gone."),
      ("Cy: 5k in 30:00", "Not exported, because Ann is gone."),
      ("", "Not exported, because Ann is gone."),
    )

    editor = start("w.txt")
    press(editor, tab, "Ben: ~25:00")
    write_file("runners.txt", ann)
    press(editor, ctrl_r, "Ann: ~20:00")
    write_file("runners.txt", theirs)
    press(editor, ctrl_e, "Runners updated. {told}")
    expect read_file("exports/w-Cy.steps") is none
  })
}

test "with no runners at the start, nobody can be gone, and the first to come stays chosen" {
  with_files(intervals, "", () => {
    editor = start("w.txt")
    for theirs in [ann, "{ben}\n{ann}"] {
      write_file("runners.txt", theirs)
      tap(editor, ctrl_e)
      expect bottom_line(editor) == "Runners updated. Exported 5 steps to exports/w-Ann.steps"
    }
  })
}

test "a runners' file that appears is picked up" {
  with_files(intervals, none, () => {
    editor = start("w.txt")
    expect screen(editor).contains("Example: ?")
    write_file("runners.txt", ann_and_ben)
    press(editor, ctrl_r, "Ann: ~20:00")
    expect text_shown(editor) == "{ann} {ben}" and bottom_line(editor) == "Runners updated."
  })
}

test "a mistake that's picked up is like any other in the runners" {
  with_files(intervals, ann_and_ben, () => {
    editor = start("w.txt")
    write_file("runners.txt", ann_and_ben.replace("20:00", "20"))
    press(editor, ctrl_e, "Runners updated. Not exported")
    expect screen(editor).contains("The list of runners has a mistake.")
    expect screen(editor).contains("Ann needs a result")
    expect read_file("exports/w-Ann.steps") is none
  })
}

test "the runners are kept while their file is missing or isn't text" {
  with_files(intervals, ann_and_ben, () => {
    editor = start("w.txt")
    remove_file("runners.txt")
    press(editor, tab, "Ben: ~25:00")
    expect shows_keys(editor) and read_file("runners.txt") is none
    write_file("runners.txt", [u8(0xff)])
    press(editor, ctrl_e, "Exported")
    expect bottom_line(editor) == "Can't read the runners. Exported 5 steps to exports/w-Ben.steps"
    expect has_words(read_file("exports/w-Ben.steps"), "~5:00 5:00/km")
  })
}

test "they're kept while it can't be read, and its change is picked up once it can" {
  with_files(intervals, ann_and_ben, () => {
    editor = start("w.txt")
    write_file("runners.txt", ann_and_ben.replace("20:00", "19:00"))
    main_host().edit_disk(disk => { disk.denied = ["runners.txt"] })
    press(editor, tab, "Ben: ~25:00")
    expect bottom_line(editor) == "Can't read the runners."
    main_host().edit_disk(disk => { disk.denied = [] })
    press(editor, tab, "Ann: ~19:00")
  })
}

test "the workout's own file isn't picked up, and its caret stays" {
  with_files(intervals, ann_and_ben, () => {
    editor = start("w.txt")
    tap(editor, home)
    write_file("w.txt", "1 km easy")
    write_file("runners.txt", ann_and_ben.replace("25:00", "24:00"))
    press(editor, shift_tab, "Ben: ~24:00, 5,000 m, 5 steps")
    press(editor, "1", "│15 x 1 km @ 5k pace")
  })
}

test "unsaved runners are kept, and the bottom line says that they weren't updated" {
  with_files(intervals, ann_and_ben, () => {
    editor = start("w.txt")
    press(editor, "{ctrl_r} #mine", "#mine")
    theirs = ann_and_ben.replace("20:00", "19:00")
    write_file("runners.txt", theirs)
    press(editor, ctrl_e, "Exported")
    expect bottom_line(editor)
      == "Runners not updated: unsaved changes. Exported 5 steps to exports/w-Ann.steps"
    expect screen(editor).contains("#mine") and screen(editor).contains("Ann: ~20:00")
    expect has_words(read_file("exports/w-Ann.steps"), "Total 5,000 m ~20:00")
    press(editor, "{ctrl_o}{ctrl_s}", "Not saved: something else changed runners.txt.")
    expect read_file("runners.txt") == theirs

    // Once they're undone, there's nothing to lose, and no warning is left behind.
    press(editor, "{ctrl_z.repeat(6)}{ctrl_e}", "Runners updated. Exported")
    press(editor, " #again{ctrl_s}", "Saved.")
    expect read_file("runners.txt") == "{theirs} #again"
  })
}

test "Ctrl-Z and Ctrl-S don't put the old runners over a change that was picked up" {
  with_files(intervals, ann_and_ben, () => {
    editor = start("w.txt")
    press(editor, "{ctrl_r} #mine{ctrl_s}", "Saved.")
    write_file("runners.txt", ben)
    press(editor, tab, "Runners updated.")
    press(editor, "{ctrl_z}{ctrl_s}", "There are no changes to save.")
    expect read_file("runners.txt") == ben
  })
}

// Each runner's result in the 5k is 20 minutes and this many more, or they have no line.
type Extra = Int where 0 <= it < 2
type Lineup = (Extra?, Extra?, Extra?)
type ClubTurn = next | previous | switch_page | export | they_write(Lineup, Bool) | remove | spoil
type ClubTurns = List<ClubTurn> where it.size <= 12

// Returns each runner's name and minutes.
fn entries_of(lineup: Lineup, is_reversed: Bool) -> List<(Text, Int)> {
  var entries = List<(Text, Int)>()
  for (name, extra) in [("Ann", lineup.0), ("Ben", lineup.1), ("Cy", lineup.2)] {
    if extra is some(minutes) { entries.push((name, 20 + minutes)) }
  }

  if is_reversed { entries.reversed() } else { entries }
}

fn lines_of(entries: [(Text, Int)]) -> Text {
  entries.map(((name, minutes)) => "{name}: 5k in {minutes}:00\n").join("")
}

// This goes only by the screen and the disk.
fn check_looks(turns: [ClubTurn]) {
  with_files(intervals, ann_and_ben, () => {
    var known = entries_of((0, 1, none), false)
    var on_disk: List<(Text, Int)>? = known, is_spoiled = false
    write_file("runners.txt", lines_of(known))
    editor = start("w.txt")
    var chosen = "Ann", shown = "Ann"
    for turn in turns {
      keys = match turn {
        :next => tab
        :previous => shift_tab
        :switch_page => ctrl_r
        :export => ctrl_e
        :they_write(lineup, is_reversed) => {
          (on_disk, is_spoiled) = (entries_of(lineup, is_reversed), false)
          write_file("runners.txt", lines_of(entries_of(lineup, is_reversed)))
          continue
        }
        :remove => {
          if on_disk is not none or is_spoiled { remove_file("runners.txt") }
          (on_disk, is_spoiled) = (none, false)
          continue
        }
        :spoil => {
          (on_disk, is_spoiled) = (none, true)
          write_file("runners.txt", [u8(0xff)])
          continue
        }
      }

      held = read_file_bytes("runners.txt")
      tap(editor, keys)
      expect read_file_bytes("runners.txt") == held and not screen(editor).contains("unsaved")

      told = bottom_line(editor)
      expect told.starts_with("Runners updated.") == (on_disk is some(found) and found != known)
      expect told.starts_with("Can't read the runners.") == is_spoiled
      if on_disk is some(found) { known = found }

      var exported = List<(Text, Text)>()
      for name in ["Ann", "Ben", "Cy", "nobody"] {
        text = read_file("exports/w-{name}.steps") else continue
        exported.push((name, text))
        remove_file("exports/w-{name}.steps")
      }

      if known.is_empty() {
        expect screen(editor).contains("nobody: ?") and exported.is_empty()
        shown = "nobody"
        continue
      }

      var index = known.find_where(entry => entry.0 == chosen) else 0
      if turn is :next | :previous {
        index = (index + if turn == :next { 1 } else { -1 }).floor_mod(known.size)
        chosen = known[index].0
      }

      (name, minutes) = known[index]
      expect screen(editor).contains(" {name}: ~{minutes}:00, 5,000 m, 5 steps")
      if turn == :export and (name == chosen or name == shown) {
        expect exported is [(runner, text)]
          and runner == name
          and has_words(text, "Total 5,000 m ~{minutes}:00")
      } else {
        expect exported.is_empty() and told.ends_with(" is gone.") == (turn == :export)
      }

      shown = name
    }
  })
}

test "whatever becomes of the runners' file, the screen follows it, and exports match the screen" (
  turns: ClubTurns,
) {
  check_looks(turns)
}

// Few of the drawn runs pick up two changes and then export.
test "that holds whoever leaves or joins, twice in a row" {
  extras: List<Extra?> = [none, 0]
  check_looks([
    :they_write((each(extras), each(extras), none), false),
    :switch_page,
    :they_write((each(extras), each(extras), each(extras)), each(true, false)),
    :export,
    :export,
  ])
}

test "an export matches the screen, wherever in it the runners' file changes" {
  with_files(intervals, ann_and_ben, () => {
    editor = start("w.txt")
    write_file("runners.txt", ann_and_ben.replace("20:00", "19:00"))
    _ = sim.pause_at_file_operation(
      each(1..=15),
      1m,
      () => press(editor, ctrl_e, "Runners updated. Exported"),
      _ => write_file("runners.txt", ann_and_ben.replace("20:00", "18:00")),
    )

    total = if screen(editor).contains("Ann: ~19:00") { "~19:00" } else { "~18:00" }
    expect screen(editor).contains("Ann: {total}")
    expect has_words(read_file("exports/w-Ann.steps"), "Total 5,000 m {total}")
    press(editor, ctrl_r, "Ann: ~18:00")
  })
}

test "it says why it can't start" {
  with_files("1 km easy", ann_and_ben, () => {
    write_file("photo.jpg", [u8(0xff), 0xd8])
    expect run_command("photo.jpg").stderr.contains("photo.jpg")
    expect run_command("w.txt --limit 0").exit_code == 2
    no_terminal = run_command("w.txt")
    expect no_terminal.exit_code == 1 and no_terminal.stderr.contains("can't use the terminal")
  })
}
