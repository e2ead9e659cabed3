// Saves that meet someone else's change, the warning about it, and Ctrl-O.
import server/scenarios { becomes_true, read_file, write_file }
import /src/checks { has_words }
import /src/keys { backspace, ctrl_e, ctrl_o, ctrl_q, ctrl_r, ctrl_s, enter, escape, f1 }
import /src/samples { ann_and_ben }
import ./harness { press, screen, start, tap, with_files }

with scenarios

test "Ctrl-S never overwrites someone else's change, and Ctrl-O does after the warning" {
  with_files("1 km easy", ann_and_ben, () => {
    editor = start("w.txt")
    press(editor, ", 2 km hard", "2 steps")
    write_file("w.txt", "theirs")
    for keys in [ctrl_o, ctrl_s, ctrl_s, ctrl_s, ctrl_q, ctrl_s] {
      tap(editor, keys)
      expect read_file("w.txt") == "theirs"
    }

    expect editor.wait_for_exit(1s) is none
    expect screen(editor).contains("Something else changed w.txt. Ctrl-O overwrites that.")
    press(editor, ctrl_o, "Saved.")
    expect read_file("w.txt") == "1 km easy, 2 km hard"
    expect not screen(editor).contains("overwrite")
  })
}

test "Ctrl-O is refused if the file has changed again since the warning" {
  with_files("1 km easy", ann_and_ben, () => {
    editor = start("w.txt")
    press(editor, ", 2 km hard", "2 steps")
    write_file("w.txt", "theirs")
    press(editor, ctrl_s, "Not saved")
    write_file("w.txt", "theirs again")
    tap(editor, ctrl_o)
    expect screen(editor).contains("Not saved")
      and screen(editor).contains("Something else changed")
    expect read_file("w.txt") == "theirs again"
    press(editor, ctrl_o, "Saved.")
    expect read_file("w.txt") == "1 km easy, 2 km hard"
  })
}

test "someone who types on past a refused save is still warned" {
  with_files("1 km easy", ann_and_ben, () => {
    (page, name) = each(("", "w.txt"), (ctrl_r, "the runners' file"))
    editor = start("w.txt")
    tap(editor, page)
    for file in ["w.txt", "runners.txt"] { write_file(file, "# theirs") }
    press(editor, " #{ctrl_s}typing", "typing")
    press(editor, "", "Something else changed {name}. Ctrl-O overwrites that.")
    press(editor, ctrl_o, "Saved.")
    press(editor, "{enter}more", "more")
    expect not screen(editor).contains("overwrite")
  })
}

test "the warning of someone else's change outlasts an export" {
  with_files("1 km easy", ann_and_ben, () => {
    editor = start("w.txt")
    write_file("w.txt", "# theirs")
    press(editor, ", 1 s rest{ctrl_s}", "Not saved")
    press(editor, ctrl_e, "Exported 2 steps")
    expect screen(editor).contains("Ctrl-O overwrites that.")
  })
}

test "of two editors that save at once, one is warned, and can then overwrite" {
  with_files("1 km easy", ann_and_ben, () => {
    (first, second) = (start("w.txt"), start("w.txt"))
    press(first, ", 1 s rest", "2 steps")
    press(second, ", 2 s rest", "2 steps")
    first.type_text(ctrl_s)
    second.type_text(ctrl_s)
    warning = "something else changed w.txt"
    expect becomes_true(
      10s,
      () => screen(first).contains(warning) or screen(second).contains(warning),
    )

    (warned, theirs, ours) = if screen(first).contains(warning) {
      (first, 2, 1)
    } else {
      (second, 1, 2)
    }

    expect read_file("w.txt") == "1 km easy, {theirs} s rest"
    press(warned, ctrl_o, "Saved.")
    expect read_file("w.txt") == "1 km easy, {ours} s rest"
  })
}

// Each file's name, and what the warning calls it.
const shared_files: List<(Text, Text)> = [("w.txt", "w.txt"), ("runners.txt", "the runners' file")]

type FileNumber = Int where 0 <= it < shared_files.size
type OtherKey = quit | help | go_back | switch_page | add | delete
type Turn = save | overwrite | key(OtherKey) | they_write(FileNumber)
type Turns = List<Turn> where it.size <= 12

table keys_of(turn: Turn) -> Str {
  :save              => ctrl_s
  :overwrite         => ctrl_o
  :key(:quit)        => ctrl_q
  :key(:help)        => f1
  :key(:go_back)     => escape
  :key(:switch_page) => ctrl_r
  :key(:add)         => "#"
  :key(:delete)      => backspace
  :they_write(_)     => ""
}

// This goes only by the screen and the disk, so it doesn't share the editor's idea of what's seen.
fn check_overwrites(turns: [Turn]) {
  with_files("1 km easy", ann_and_ben, () => {
    editor = start("w.txt")
    tap(editor, "#{ctrl_r}#")
    for (name, _) in shared_files { write_file(name, "# theirs") }

    // What each file held when the screen last said that its save was refused.
    var reported = Map<Text, Text>(), shown = screen(editor)

    // A change is theirs until it's overwritten, or the screen says that it's been picked up.
    var is_theirs = [true, true]
    for index, turn in turns {
      if turn is :they_write(file) {
        write_file(shared_files[file].0, "# theirs {index}")
        is_theirs[file] = true
      }

      held = shared_files.map(file => read_file(file.0) else panic("nothing removes it"))
      in_dialog = shown.contains("Save your changes?") or shown.contains("Esc goes back.")
      warning = shown.lines().first_where(line => line.contains("Something else changed")) else ""
      warns_of = shared_files.map(file => warning.contains(file.1))

      tap(editor, keys_of(turn))
      shown = screen(editor)
      for file, (name, _) in shared_files {
        if not is_theirs[file] { continue }
        is_warned = warns_of[file] and reported.get(name) == held[file]
        expect (read_file(name) != held[file])
          == (turn == :overwrite and is_warned and not in_dialog)
        if turn is :save | :overwrite and has_words(shown, "something else changed {name}") {
          reported[name] = held[file]
        }

        is_theirs[file] = read_file(name) == held[file]
      }

      if turn == :key(:switch_page) and shown.contains("Runners updated.") { is_theirs[1] = false }

      if editor.wait_for_exit(1ms) is not none { return }
    }
  })
}

test "someone else's change is overwritten exactly at a Ctrl-O after a warning of that change" (
  turns: Turns,
) {
  check_overwrites(turns)
}

// Few of the drawn runs get as far as this.
test "Ctrl-O only overwrites what was warned of, whatever two things come after the warning" {
  turns =
    OtherKey.all.map(key => Turn.key(key)) + [Turn.save, :overwrite, :they_write(0), :they_write(1)]
  check_overwrites([:save, each(turns), each(turns), :overwrite])
}

test "a change that's been picked up can be edited and saved, but the next one is still safe" {
  pick_up: List<Turn> = [:save, :key(:delete), :key(:switch_page), :key(:switch_page), :key(:add)]
  check_overwrites(pick_up + [each(Turn.save, :they_write(1)), :overwrite, :save, :overwrite])
}
