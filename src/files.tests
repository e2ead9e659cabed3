// These tests save to a disk in memory. scenes/ has those that run the whole program.
import io
import system { FakeDisk }
import ./measure { clock_text }

with Fs, Disk, FileInfo, FileControl = FakeDisk.new()

fn sample_places() -> Places {
  Places {
    workout: Place { path: "tuesday.txt", name: "tuesday.txt" },
    runners: Place { path: "runners.txt", name: "runners.txt" },
  }
}

fn open_app() -> App {
  places = sample_places()
  App.new(places.workout.name, open(places.workout), open(places.runners, "Example:"), limit: 50)
}

fn Document.add(edit self, text: Str) { @editor.set_text(@text() + text, "") }

// Saves, and returns what the user is told.
fn App.save(edit self, on_conflict: OnConflict = :refuse) -> Text {
  _ = save_all(sample_places(), edit self, on_conflict)
  @told()
}

fn App.told(self) -> Text {
  match @notice else panic("a command says how it went") {
    :done(message) | :failed(message) => message
  }
}

fn put_file(name: Str, contents: [u8]) { Fs.files[name] = copy contents }

fn file_text(name: Str) -> Text? { (try Fs.files.get(name)).utf8_lossy() }

test "a file that can't be read isn't opened as an empty one" {
  put_file("tuesday.txt", "1 km easy")
  Fs.denied = ["tuesday.txt"]
  expect open_app() fails io.Error { reason: :denied, .. }
}

test "one save after another is never taken for someone else's change" {
  if each(true, false) { put_file("tuesday.txt", "\u{feff}# Tuesday\r\n") }
  var app = open_app()
  expect not app.has_unsaved_changes()
  for _ in 0..3 {
    app.workout.add("1 km easy\n")
    expect app.save() == "Saved." and file_text("tuesday.txt") == app.workout.text()
    expect not app.has_unsaved_changes()
  }
}

test "a file that someone else created after the editor opened isn't silently overwritten" {
  var app = open_app()
  theirs = each("2 km hard", "")
  put_file("tuesday.txt", theirs)
  app.workout.add("1 km easy")
  expect app.save().contains("something else changed tuesday.txt")
  expect file_text("tuesday.txt") == theirs and app.has_unsaved_changes()
  expect app.save(:overwrite) == "Saved." and file_text("tuesday.txt") == "1 km easy"
}

test "a file that changes again after the warning gets another warning" {
  var app = open_app()
  app.workout.add("1 km easy")
  on_conflict = each(OnConflict.all)
  for theirs in ["2 km hard", "3 km hard"] {
    put_file("tuesday.txt", theirs)
    expect app.save(on_conflict).contains("something else changed")
      and file_text("tuesday.txt") == theirs
  }
}

test "a file that changes only in bytes that aren't UTF-8 gets a warning each time" {
  put_file("tuesday.txt", "# \u{fffd}")
  var app = open_app()
  app.workout.add("\n1 km easy")
  on_conflict = each(OnConflict.all)
  for latin_letter in [u8(0xe9), 0xe8] {
    theirs = concat(["# ", [latin_letter]])
    put_file("tuesday.txt", theirs)
    expect app.save(on_conflict).contains("something else changed")
      and Fs.files.get("tuesday.txt") == theirs
  }

  expect app.save(:overwrite) == "Saved."
}

test "a save that's refused for one file still saves the other" {
  (refused, saved) = each(("tuesday.txt", "runners.txt"), ("runners.txt", "tuesday.txt"))
  var app = open_app()
  app.workout.add("# ours")
  app.runners.add("# ours")
  put_file(refused, "# theirs")
  expect app.save().contains("something else changed {refused}") and app.has_unsaved_changes()
  expect file_text(refused) == "# theirs"
  expect file_text(saved) is some(text) and text.ends_with("# ours")
}

test "wherever a save fails, the file is whole and the text is still unsaved" {
  put_file("tuesday.txt", "1 km easy")
  var app = open_app()
  app.workout.add(", 1 km hard")
  failing = each(0..=20)
  Fs.failing_changes = [failing]
  is_saved = app.save() == "Saved."
  if failing == 20 { expect is_saved }  // So no change was left out.

  expect app.workout.text() == "1 km easy, 1 km hard" and app.has_unsaved_changes() == not is_saved
  Disk.restart(each(0..3))
  kept = file_text("tuesday.txt")
  expect kept == "1 km easy, 1 km hard" or not is_saved and kept == "1 km easy"
}

// What can happen to either file. The texts are few, so that ours and theirs are often the same.
type Which = workout | runners

type Action =
  | write(Which, Bool)
  | save(OnConflict)
  | look
  | they_write(Which, Bool)
  | they_remove(Which)

// `saved` is the text that we last opened, picked up or saved, and `known` is what we were last
// shown or warned of. `is_theirs` says which. `existed` is whether we've ever had the file.
data ModelFile {
  name: Text,
  text: Text,
  saved: Text,
  known: Text? = none,
  is_theirs: Bool = false,
  existed: Bool = false,
  disk: Text? = none,
}

// Returns whether the save is refused.
fn ModelFile.save(edit self, on_conflict: OnConflict) -> Bool {
  if @text == @saved and not (@existed and @disk is none) { return false }
  if @disk is not none and (@disk != @known or @is_theirs and on_conflict == :refuse) {
    (@known, @is_theirs) = (@disk, true)
    return true
  }

  (@saved, @known, @is_theirs, @existed, @disk) = (@text, @text, false, true, @text)
  false
}

fn ModelFile.look(edit self) -> Look {
  found = @disk else return :nothing_new
  if @existed and found == @saved { return :nothing_new }
  if @text != @saved and @text != found { return :held_back }
  (@text, @saved, @known, @is_theirs, @existed) = (found, found, found, false, true)
  :updated(none)
}

test "saves and looks agree with a plain model, whatever someone else does between them" (
  are_there: [Bool; 2],
  actions: List<Action>,
) {
  var model: List<ModelFile> = [
    ModelFile { name: "tuesday.txt", text: "", saved: "" },
    ModelFile { name: "runners.txt", text: "Example:", saved: "Example:" },
  ]

  for index, edit file in model {
    if not are_there[index] { continue }
    put_file(file.name, "true")
    (file.text, file.saved, file.known, file.disk) = ("true", "true", "true", "true")
    file.existed = true
  }

  var app = open_app()
  for action in actions {
    match action {
      :write(which, text) => {
        edit document = if which == :workout { app.workout } else { app.runners }
        document.editor.set_text("{text}", "")
        model[Int(which)].text = "{text}"
      }
      :save(on_conflict) => {
        message = app.save(on_conflict)
        is_idle =
          model.all(file => file.text == file.saved and (file.disk is not none or not file.existed))
        expect (message == "There are no changes to save.") == is_idle
        for edit file in model {
          expect message.contains("changed {file.name}") == file.save(on_conflict)

          // Whatever it says, a save never leaves us without a file that we've had.
          expect not file.existed or file_text(file.name) is not none
        }
      }
      :look => {
        look = look_at_runners(sample_places().runners, edit app)
        expected = model[1].look()
        expect if look is :updated(_) { expected is :updated(_) } else { look == expected }
      }
      :they_write(which, text) => {
        put_file(model[Int(which)].name, "{text}")
        model[Int(which)].disk = "{text}"
      }
      :they_remove(which) => {
        _ = Fs.files.swap_remove(model[Int(which)].name)
        model[Int(which)].disk = none
      }
    }

    expect model.all(file => file_text(file.name) == file.disk)
    expect app.workout.text() == model[0].text and app.runners.text() == model[1].text
    expect app.has_unsaved_changes() == model.any(file => file.text != file.saved)
  }
}

// Exports, and returns what the user is told.
fn App.export(edit self) -> Text {
  export(sample_places(), edit self)
  @told()
}

// Returns the rows of an export's table, without its headings, and with a bar between their cells.
fn exported_rows(runner: Str) -> List<Text> {
  text = file_text("exports/tuesday-{runner}.steps") else panic("it was exported")
  expect text.starts_with("tuesday, for {runner}\n")
  table = text.split_text("\n\n").get(1) else panic("it has a table")
  table.lines()[1..].map(
    line => line.split_text("  ").map(cell => cell.trim()).filter(cell => cell != "").join("|")
  )
}

type Digit = Int where 1 <= it <= 9

// Each is a count of rounds, and the minutes of their work.
type Repeats = List<(Digit, Digit)> where 1 <= it.size <= 20

// Each is a runner's name, and their minutes per km when they run hard.
const hard_paces: List<(Text, Int)> = [("A", 1), ("B", 2), ("C", 5)]

type RunnerNumber = Int where 0 <= it < hard_paces.size

test "an export reads back as every step, in order, at the chosen runner's pace" (
  repeats: Repeats,
  chosen: RunnerNumber,
) {
  var app = open_app()
  lines = hard_paces.map(runner => "{runner.0}: hard {runner.1}:00/km")
  app.runners.editor.set_text(lines.join("\n"), "")
  app.change_runner(chosen)
  (name, pace) = hard_paces[chosen]

  var rows = List<Text>(), total_meters = 0, total_seconds = 0
  for (count, minutes) in repeats {
    app.workout.add("{count} x ({minutes} min hard, {count} s rest between)\n")
    for round in 1..=count {
      meters = minutes * 1000 / pace
      cells = "hard|{minutes}:00|~{meters.with_commas()} m|{minutes}:00|{pace}:00/km"
      rows.push("{rows.size + 1}|{cells}|{round}/{count}")
      if round < count {
        rows.push("{rows.size + 1}|rest|0:0{count}|0 m|0:0{count}|{round}/{count}")
      }

      total_meters += meters
    }

    total_seconds += count * minutes * 60 + (count - 1) * count
  }

  app.limit = rows.size
  expect app.export()
    == "Exported {rows.size.with_noun("step", "steps")} to exports/tuesday-{name}.steps"
  expect exported_rows(name)
    == rows + ["Total|~{total_meters.with_commas()} m|{clock_text(total_seconds)}"]
}

// Exports a workout of this name for a runner of this name, and returns what the user is told.
fn export_as(file_name: Str, runner: Str, shorthand: Str) -> Text {
  var app = open_app(), places = sample_places()
  places.workout.name = file_name
  app.workout.add(shorthand)
  app.runners.editor.set_text("{runner}:", "")
  export(places, edit app)
  app.told()
}

test "Ann's export doesn't replace Mary-Ann's" {
  expect export_as("tuesday.txt", "Mary-Ann", "1 km easy").starts_with("Exported")
  hers = file_text("exports/tuesday-Mary-Ann.steps")
  told = export_as("tuesday-Mary.txt", "Ann", "9 km hard")
  expect file_text("exports/tuesday-Mary-Ann.steps") == hers
  expect told.starts_with("Not exported, because exports/tuesday-Mary-Ann.steps")
}

// The hyphens in these are made to collide.
const titles: List<Text> = ["a", "a-a", "a-a-a", "a, for a"]
const names: List<Text> = ["a", "a-a", "a-a-a", "b"]

type TitleNumber = Int where 0 <= it < titles.size
type NameNumber = Int where 0 <= it < names.size

test "an export only replaces its own, and is only refused if another has its file" (
  exports: List<(TitleNumber, NameNumber)>,
) {
  // Each path has the workout and the runner that it was first exported for, and their last length.
  var model = Map<Text, (Text, Text, Int)>()
  for index, (workout, runner) in exports {
    (title, name) = (titles[workout], names[runner])
    told = export_as("{title}.txt", name, "{index + 1} m easy")
    edit owner = model.get_or_insert("exports/{title}-{name}.steps", (title, name, 0))
    is_own = owner.0 == title and owner.1 == name
    if is_own { owner.2 = index + 1 }
    expect told.starts_with("Exported") == is_own
  }

  for path, (title, name, meters) in model {
    expect file_text(path) is some(text)
      and text.starts_with("{title}, for {name}\n")
      and text.contains(" {meters.with_commas()} m ")
  }
}

test "an export replaces the last one, unless it's refused or the disk is full" {
  var app = open_app()
  for more in ["1 s rest", ", 2 s rest"] {
    app.workout.add(more)
    expect app.export().starts_with("Exported")
  }

  app.workout.add(", 3 s rest")
  match each(0..3) {
    0 => app.workout.add(", oops")
    1 => app.limit = 2
    else => Fs.free_bytes = 0
  }

  expect app.export().starts_with("Not exported")
  Disk.restart(each(0..3))
  expect exported_rows("Example").join("\n")
    == "1|rest|0:01|0 m|0:01\n2|rest|0:02|0 m|0:02\nTotal|0 m|0:03"
}
