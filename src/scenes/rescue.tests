// What becomes of unsaved changes when the editor is stopped, and can't ask about them.
import server/scenarios { read_file, set_disk_fault, wait, write_file }
import /src/keys { ctrl_c, ctrl_r, ctrl_s, enter }
import /src/samples { ann_and_ben }
import ./harness { exit_code, press, screen, start, with_files }

with scenarios

test "after a signal, unsaved changes are kept, apart from the file and earlier copies" {
  with_files("1 km easy", ann_and_ben, () => {
    for number in 1..=2 {
      editor = start("w.txt")
      press(editor, ", {number} s rest", "2 steps")
      editor.signal(each(:term, :hup))
      _ = editor.wait_for_exit(10s)
    }

    expect read_file("w.txt") == "1 km easy"
    expect read_file("unsaved/1-w.txt") == "1 km easy, 1 s rest"
    expect read_file("unsaved/2-w.txt") == "1 km easy, 2 s rest"
  })
}

test "after a signal, whichever of the two texts was changed is kept" {
  with_files("1 km easy", ann_and_ben, () => {
    (edits_workout, edits_runners) = (each(true, false), each(true, false))
    editor = start("w.txt")
    if edits_workout { press(editor, ", 1 s rest", "2 steps") }
    if edits_runners {
      press(editor, "{ctrl_r}{enter}Cy: easy 7:00/km", "Cy: easy 7:00/km")
    }

    editor.signal(each(:term, :hup, :int))
    _ = editor.wait_for_exit(10s)

    expect read_file("unsaved/1-w.txt") == if edits_workout { "1 km easy, 1 s rest" } else { none }
    expect read_file("unsaved/1-runners.txt")
      == if edits_runners { "{ann_and_ben}\nCy: easy 7:00/km" } else { none }
    expect read_file("w.txt") == "1 km easy" and read_file("runners.txt") == ann_and_ben
  })
}

test "a signal in the middle of a save loses neither text" {
  with_files("1 km easy", ann_and_ben, () => {
    editor = start("w.txt")
    press(editor, ", 1 s rest{ctrl_r} #slower", "#slower")
    set_disk_fault(:slow(100ms))
    editor.type_text(ctrl_s)
    wait(50ms * each(1..=20))
    editor.signal(:term)
    _ = editor.wait_for_exit(1m)

    for (name, typed) in [
      ("w.txt", "1 km easy, 1 s rest"),
      ("runners.txt", "{ann_and_ben} #slower"),
    ] {
      expect read_file(name) == typed or read_file("unsaved/1-{name}") == typed
    }
  })
}

test "Ctrl-C at the question about quitting isn't a way to lose changes" {
  with_files("1 km easy", ann_and_ben, () => {
    editor = start("w.txt")
    press(editor, "{ctrl_r} #slower{ctrl_c}", "Save your changes?")
    expect exit_code(editor, ctrl_c) == 130
    expect read_file("unsaved/1-runners.txt") == "{ann_and_ben} #slower"
  })
}

test "changes that can't be kept in a file are printed" {
  with_files("1 km easy", ann_and_ben, () => {
    write_file("unsaved", "a file is in the way")
    editor = start("w.txt")
    press(editor, ", 1 s rest{ctrl_r} #slower", "#slower")
    editor.signal(:term)
    _ = editor.wait_for_exit(10s)
    expect screen(editor).contains("1 km easy, 1 s rest") and screen(editor).contains("#slower")
    expect not screen(editor).contains("Effort")
  })
}
