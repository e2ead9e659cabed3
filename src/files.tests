// These tests save to a disk in memory. main.tests has those that run the whole program.
import system { FakeDisk }

with Fs, Disk, FileInfo, FileControl = FakeDisk.new()

fn sample_places() -> Places {
  Places {
    workout: Place { path: "tuesday.txt", name: "tuesday.txt" },
    runners: Place { path: "runners.txt", name: "runners.txt" },
  }
}

fn open_app() -> App {
  places = sample_places()
  App {
    title: places.workout.name,
    workout: open(places.workout),
    runners: open(places.runners, "Example:"),
    limit: 50,
  }
}

fn Document.add(edit self, text: Str) { @editor.set_text(@text() + text, "") }

// Saves, and returns what the user is told.
fn App.save(edit self) -> Text {
  save_all(sample_places(), edit self)
  match @notice else panic("a save says how it went") {
    :done(message) | :failed(message) => message
  }
}

fn put_file(name: Str, contents: [u8]) { Fs.files[name] = copy contents }

fn file_text(name: Str) -> Text? { (try Fs.files.get(name)).utf8_lossy() }

test "one save after another is never taken for someone else's change" {
  if each(true, false) { put_file("tuesday.txt", "\u{feff}# Tuesday\r\n") }
  var app = open_app()
  expect not app.has_unsaved_changes()
  for _ in 0..3 {
    app.workout.add("1 km easy\n")
    expect app.save() == "Saved." and file_text("tuesday.txt") == app.workout.text()
    expect not app.has_unsaved_changes()
  }
}

test "a file that someone else created after the editor opened isn't silently overwritten" {
  var app = open_app()
  theirs = each("2 km hard", "")
  put_file("tuesday.txt", theirs)
  app.workout.add("1 km easy")
  expect app.save().contains("something else changed tuesday.txt")
  expect file_text("tuesday.txt") == theirs and app.has_unsaved_changes()
  expect app.save() == "Saved." and file_text("tuesday.txt") == "1 km easy"
}

test "a file that changes again after the warning gets another" {
  var app = open_app()
  app.workout.add("1 km easy")
  for theirs in ["2 km hard", "3 km hard"] {
    put_file("tuesday.txt", theirs)
    expect app.save().contains("something else changed") and file_text("tuesday.txt") == theirs
  }
}

test "so does one that changes only in bytes that aren't UTF-8" {
  put_file("tuesday.txt", "# \u{fffd}")
  var app = open_app()
  app.workout.add("\n1 km easy")
  for latin_letter in [u8(0xe9), 0xe8] {
    theirs = concat(["# ", [latin_letter]])
    put_file("tuesday.txt", theirs)
    expect app.save().contains("something else changed") and Fs.files.get("tuesday.txt") == theirs
  }

  expect app.save() == "Saved."
}

test "a file that's refused doesn't hold up the other" {
  (refused, saved) = each(("tuesday.txt", "runners.txt"), ("runners.txt", "tuesday.txt"))
  var app = open_app()
  app.workout.add("# ours")
  app.runners.add("# ours")
  put_file(refused, "# theirs")
  expect app.save().contains("something else changed {refused}") and app.has_unsaved_changes()
  expect file_text(refused) == "# theirs"
  expect file_text(saved) is some(text) and text.ends_with("# ours")
}

test "wherever a save fails, the file is whole and the text is still unsaved" {
  put_file("tuesday.txt", "1 km easy")
  var app = open_app()
  app.workout.add(", 1 km hard")
  failing = each(0..=20)
  Fs.failing_changes = [failing]
  is_saved = app.save() == "Saved."
  if failing == 20 { expect is_saved }  // So no change was left out.

  expect app.workout.text() == "1 km easy, 1 km hard" and app.has_unsaved_changes() == not is_saved
  Disk.restart(each(0..3))
  kept = file_text("tuesday.txt")
  expect kept == "1 km easy, 1 km hard" or not is_saved and kept == "1 km easy"
}

// What can happen to either file. The texts are few, so that ours and theirs are often the same.
type Which = workout | runners
type Action = write(Which, Bool) | save | they_write(Which, Bool) | they_remove(Which)

// `saved` is the text that we last opened or saved, and `known` is what we were last shown or
// warned of.
data ModelFile { name: Text, text: Text, saved: Text, known: Text? = none, disk: Text? = none }

// Returns whether the save is refused.
fn ModelFile.save(edit self) -> Bool {
  if @text == @saved { return false }
  if @disk is not none and @disk != @known {
    @known = @disk
    return true
  }

  (@saved, @known, @disk) = (@text, @text, @text)
  false
}

test "saves agree with a plain model, whatever someone else does between them" (
  actions: List<Action>,
) {
  var app = open_app()
  var model: List<ModelFile> = [
    ModelFile { name: "tuesday.txt", text: "", saved: "" },
    ModelFile { name: "runners.txt", text: "Example:", saved: "Example:" },
  ]

  for action in actions {
    match action {
      :write(which, text) => {
        edit document = if which == :workout { app.workout } else { app.runners }
        document.editor.set_text("{text}", "")
        model[Int(which)].text = "{text}"
      }
      :save => {
        message = app.save()
        for edit file in model {
          expect message.contains("changed {file.name}") == file.save()
        }
      }
      :they_write(which, text) => {
        put_file(model[Int(which)].name, "{text}")
        model[Int(which)].disk = "{text}"
      }
      :they_remove(which) => {
        _ = Fs.files.swap_remove(model[Int(which)].name)
        model[Int(which)].disk = none
      }
    }

    expect model.all(file => file_text(file.name) == file.disk)
    expect app.workout.text() == model[0].text and app.runners.text() == model[1].text
    expect app.has_unsaved_changes() == model.any(file => file.text != file.saved)
  }
}
