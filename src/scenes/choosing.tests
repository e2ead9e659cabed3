// Who's chosen as runners join and leave, and who stands in for one who's gone.
import server/scenarios { read_file, read_file_bytes, remove_file, write_file }
import /src/checks { has_words }
import /src/keys { ctrl_e, ctrl_r, enter, home, shift_tab, tab, up }
import /src/samples { ann, ann_and_ben, ben, intervals }
import ./harness { bottom_line, press, screen, start, tap, with_files }

with scenarios

test "the runner who's chosen at the start stays chosen when another is added above" {
  with_files("1 km easy", ann_and_ben, () => {
    editor = start("w.txt")
    press(editor, "{ctrl_r}{up}{home}Al: easy 9:00/km{enter}{ctrl_e}", "Exported")
    expect screen(editor).contains("exports/w-Ann.steps")
  })
}

test "whoever is chosen stays chosen, wherever a runner is added" {
  with_files("1 km easy", "Ann:\nBen:\n", () => {
    (tabs, place) = (each(0..=2), each(0..=2))
    chosen = ["Ann", "Ben", "Ann"][tabs]
    editor = start("w.txt")
    press(editor, "{tab.repeat(tabs)}{ctrl_r}{up.repeat(place)}Al:{enter}{ctrl_e}", "Exported")
    expect screen(editor).contains("exports/w-{chosen}.steps")
  })
}

test "the Ctrl-E that finds the chosen runner gone writes nothing, and the next is for the first" {
  with_files(intervals, ann_and_ben, () => {
    editor = start("w.txt")
    press(editor, tab, "Ben: ~25:00")
    write_file("runners.txt", each(ann, ann_and_ben.replace("Ben:", "Ben")))
    press(editor, ctrl_e, "Ann: ~20:00")
    expect bottom_line(editor) == "Runners updated. Not exported, because Ben is gone."
    expect read_file("exports/w-Ann.steps") is none and read_file("exports/w-Ben.steps") is none
    press(editor, ctrl_e, "Exported 5 steps to exports/w-Ann.steps")
    expect has_words(read_file("exports/w-Ann.steps"), "Total 5,000 m ~20:00")
  })
}

test "a stand-in is only exported for once they've been on the screen" {
  with_files(intervals, ann_and_ben, () => {
    (theirs, told) = each(
      ("ANN: 5k in 19:00", "Exported 5 steps to exports/w-ANN.steps"),
      (ann_and_ben, "Exported 5 steps to exports/w-Ben.steps"),
      ("Cy: 5k in 30:00\n{ann}", "Not exported, because Ben is gone."),
      ("Cy: 5k in 30:00", "Not exported, because Ann is gone."),
      ("", "Not exported, because Ann is gone."),
    )

    editor = start("w.txt")
    press(editor, tab, "Ben: ~25:00")
    write_file("runners.txt", ann)
    press(editor, ctrl_r, "Ann: ~20:00")
    write_file("runners.txt", theirs)
    press(editor, ctrl_e, "Runners updated. {told}")
    expect read_file("exports/w-Cy.steps") is none
  })
}

test "with no runners at the start, nobody can be gone, and the first to come stays chosen" {
  with_files(intervals, "", () => {
    editor = start("w.txt")
    for theirs in [ann, "{ben}\n{ann}"] {
      write_file("runners.txt", theirs)
      tap(editor, ctrl_e)
      expect bottom_line(editor) == "Runners updated. Exported 5 steps to exports/w-Ann.steps"
    }
  })
}

// Each runner's result in the 5k is 20 minutes and this many more, or they have no line.
type Extra = Int where 0 <= it < 2
type Lineup = (Extra?, Extra?, Extra?)
type ClubTurn = next | previous | switch_page | export | they_write(Lineup, Bool) | remove | spoil
type ClubTurns = List<ClubTurn> where it.size <= 12

// Returns each runner's name and minutes.
fn entries_of(lineup: Lineup, is_reversed: Bool) -> List<(Text, Int)> {
  var entries = List<(Text, Int)>()
  for (name, extra) in [("Ann", lineup.0), ("Ben", lineup.1), ("Cy", lineup.2)] {
    if extra is some(minutes) { entries.push((name, 20 + minutes)) }
  }

  if is_reversed { entries.reversed() } else { entries }
}

fn lines_of(entries: [(Text, Int)]) -> Text {
  entries.map(((name, minutes)) => "{name}: 5k in {minutes}:00\n").join("")
}

// This goes only by the screen and the disk.
fn check_looks(turns: [ClubTurn]) {
  with_files(intervals, ann_and_ben, () => {
    var known = entries_of((0, 1, none), false)
    var on_disk: List<(Text, Int)>? = known, is_spoiled = false
    write_file("runners.txt", lines_of(known))
    editor = start("w.txt")
    var chosen = "Ann", shown = "Ann"
    for turn in turns {
      keys = match turn {
        :next => tab
        :previous => shift_tab
        :switch_page => ctrl_r
        :export => ctrl_e
        :they_write(lineup, is_reversed) => {
          (on_disk, is_spoiled) = (entries_of(lineup, is_reversed), false)
          write_file("runners.txt", lines_of(entries_of(lineup, is_reversed)))
          continue
        }
        :remove => {
          if on_disk is not none or is_spoiled { remove_file("runners.txt") }
          (on_disk, is_spoiled) = (none, false)
          continue
        }
        :spoil => {
          (on_disk, is_spoiled) = (none, true)
          write_file("runners.txt", [u8(0xff)])
          continue
        }
      }

      held = read_file_bytes("runners.txt")
      tap(editor, keys)
      expect read_file_bytes("runners.txt") == held and not screen(editor).contains("unsaved")

      told = bottom_line(editor)
      expect told.starts_with("Runners updated.") == (on_disk is some(found) and found != known)
      expect told.starts_with("Can't read the runners.") == is_spoiled
      if on_disk is some(found) { known = found }

      var exported = List<(Text, Text)>()
      for name in ["Ann", "Ben", "Cy", "nobody"] {
        text = read_file("exports/w-{name}.steps") else continue
        exported.push((name, text))
        remove_file("exports/w-{name}.steps")
      }

      if known.is_empty() {
        expect screen(editor).contains("nobody: ?") and exported.is_empty()
        shown = "nobody"
        continue
      }

      var index = known.find_where(entry => entry.0 == chosen) else 0
      if turn is :next | :previous {
        index = (index + if turn == :next { 1 } else { -1 }).floor_mod(known.size)
        chosen = known[index].0
      }

      (name, minutes) = known[index]
      expect screen(editor).contains(" {name}: ~{minutes}:00, 5,000 m, 5 steps")
      if turn == :export and (name == chosen or name == shown) {
        expect exported is [(runner, text)]
          and runner == name
          and has_words(text, "Total 5,000 m ~{minutes}:00")
      } else {
        expect exported.is_empty() and told.ends_with(" is gone.") == (turn == :export)
      }

      shown = name
    }
  })
}

test "whatever becomes of the runners' file, the screen follows it, and exports match the screen" (
  turns: ClubTurns,
) {
  check_looks(turns)
}

// Few of the drawn runs pick up two changes and then export.
test "the screen and the exports follow whoever leaves or joins, twice in a row" {
  extras: List<Extra?> = [none, 0]
  check_looks([
    :they_write((each(extras), each(extras), none), false),
    :switch_page,
    :they_write((each(extras), each(extras), each(extras)), each(true, false)),
    :export,
    :export,
  ])
}
