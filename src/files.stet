// Opens and saves the workout and the runners, and writes exports. No other module uses files.
import io
import unicode
import ./app { App, Look }
import ./document { Document }
import ./export as exporting

// A file, its name without the folder, and the name of the innermost folder if its path gives one.
pub data Place { path: Path, name: Text, folder: Text? = none }

pub data Places { workout: Place, runners: Place }

// What a save does with someone else's change that the user has been warned of.
pub type OnConflict = refuse | overwrite

// How one file's save went.
type Outcome = not_needed | saved | not_saved(Text)

// What the file holds now.
data ChangedOnDisk { contents: List<u8> }

data ExportNameTaken {}

pub fn open(place: Place, starter: Str = "") -> Document {
  claim never uses files except [io.read_text]

  text = io.read_text(place.path) catch io.Error { reason: :missing, .. } {
    return Document.new(none, starter)
  }

  Document.new(text)
}

// Picks up any change to the runners' file.
pub fn look_at_runners(place: Place, edit app: App) -> Look {
  claim never uses files except [io.stat, io.read_text]
  claim identical(app.workout, old app.workout)
  claim if (old app.runners).is_modified() { app.runners.text() == (old app.runners).text() }
  claim if result is :updated(_) {
    last io.read_text returned found and app.runners.text() == found
  } else {
    identical(app, old app)
  }

  text = {
    // A pipe gave all that it had at the start. Now it would seem empty, or never answer.
    if io.stat(place.path) is some(stat) and stat.kind != :file { return :unreadable }
    io.read_text(place.path)
  } catch e {
    return if e.reason is :missing { :nothing_new } else { :unreadable }
  }

  app.pick_up_runners(text)
}

// Saves whatever has been changed or removed, and tells the user how that went. Returns false if
// either file couldn't be saved.
pub fn save_all(places: Places, edit app: App, on_conflict: OnConflict) -> Bool {
  workout = save(places.workout, edit app.workout, on_conflict)
  runners = save(places.runners, edit app.runners, on_conflict)
  app.notice = match (workout, runners) {
    (:not_saved(first), :not_saved(second)) => :failed("{first} {second}")
    (:not_saved(problem), _) | (_, :not_saved(problem)) => :failed(problem)
    (:not_needed, :not_needed) => :done("There are no changes to save.")
    else => :done("Saved.")
  }

  app.notice is some(:done(_))
}

fn save(place: Place, edit document: Document, on_conflict: OnConflict) -> Outcome {
  // Saving never changes what was typed. That only counts as saved once it has been written.
  claim identical(document.editor, old document.editor)
  claim if result is not :not_saved(_) { not document.is_modified() }
  claim if result is :saved {
    io.update returned _ and document.had_file and document.conflict is none
  } else {
    document.clean == old document.clean and document.had_file == old document.had_file
  }

  // Someone else's change only counts as seen along with a warning.
  claim if result is not :saved and document.conflict != old document.conflict {
    document.has_warning()
  }

  // It writes in no other way, so nothing gets past the check in `replacement`.
  claim never uses files except [io.stat, io.update]
  claim before replacement(_, checked, asked) {
    identical(checked, old document) and asked == on_conflict
  }

  claim if result is :saved { last replacement returned _ }

  // A file that we've had is never skipped while it's missing, and no other is made unasked.
  claim if result is :not_needed and document.had_file {
    io.stat returned some(_) or replacement failed _
  }

  claim if not (old document).is_modified() and not old document.had_file { io.update never called }

  {
    is_due = document.is_modified() or document.had_file and io.stat(place.path) is none
    if not is_due { return :not_needed }
    io.update(place.path, found => replacement(found, document, on_conflict))
  } catch e {
    match e {
      io.Error(problem) => return :not_saved("Not saved: {problem}.")
      // Someone else has just put the missing file back, and we have no changes to set against it.
      ChangedOnDisk(_) if not document.is_modified() => return :not_needed
      ChangedOnDisk(changed) => {
        document.conflict = changed.contents
        return :not_saved("Not saved: something else changed {place.name}.")
      }
    }
  }

  (document.clean, document.had_file, document.conflict) = (document.text(), true, none)
  :saved
}

// Returns what to write over the file's contents. `found` is none if there's no file.
fn replacement(found: [u8]?, document: Document, on_conflict: OnConflict) -> List<u8> {
  // A file is replaced exactly when it's still ours, or the user overwrites what they're warned of.
  claim succeeds
    == (found is none
      or document.conflict is none and document.had_file and found == document.clean.bytes
      or on_conflict == :overwrite and document.has_warning() and found == document.conflict)
  claim if succeeds { result == document.text().bytes }

  // However many saves came before, a plain one destroys nothing but what we opened or saved.
  claim if succeeds and on_conflict == :refuse and found is some(lost) {
    lost == document.clean.bytes
  }

  if found is some(bytes) {
    may_replace = if document.conflict is some(theirs) {
      on_conflict == :overwrite and document.has_warning() and bytes == theirs
    } else {
      document.had_file and bytes == document.clean.bytes
    }

    if not may_replace { fail ChangedOnDisk { contents: bytes } }
  }

  copy document.text().bytes
}

// Writes the chosen runner's steps to a file of their own, and tells the user how that went.
pub fn export(places: Places, edit app: App) {
  // All that's written is the sequence for the text on the screen and the chosen runner.
  claim never uses files except [io.make_folders, io.read, io.save]
  claim before exporting.sequence(exported, _) { identical(exported, (old app).plan()) }
  claim before io.save(_, saved) {
    last exporting.sequence returned text and saved == text.bytes
  }

  claim before io.save(target, _) { check_is_own_export(path: target) returned _ }
  claim (app.notice is some(:done(_))) == (io.save returned _)

  plan = app.plan()
  title = export_title(places.workout)
  name = "{title.replace("/", "-")}-{plan.runner.name}.steps"
  path: Path = "exports/{name}"
  {
    text = exporting.sequence(plan, title)
    io.make_folders("exports")
    check_is_own_export(path, text)
    io.save(path, text)
  } catch e {
    app.notice = :failed(match e {
      exporting.Refusal(refusal) => "Not exported, because {refusal.message}."
      ExportNameTaken(_) =>
        "Not exported, because {path.display()} is for another workout or runner. Move it first."
      io.Error(problem) => "Not exported: {problem}."
    })

    return
  }

  app.notice = :done("Exported {plan.steps.size.with_noun("step", "steps")} to {path.display()}")
}

// Returns a title such as "tuesday" or "week2/tuesday".
fn export_title(workout: Place) -> Text {
  name = workout.name.trim_suffix(".txt")
  if workout.folder is some(folder) { "{folder}/{name}" } else { name }
}

// Names with hyphens can run together, as tuesday for Mary-Ann and tuesday-Mary for Ann do, or
// week1/tuesday and week1-tuesday. The first line of an export tells them apart. Capitals don't
// count, since some disks ignore them.
fn check_is_own_export(path: Path, text: Str) {
  found = io.read(path) catch io.Error { reason: :missing, .. } { return }
  if unicode.name_key(found.cut('\n').0.utf8_lossy()) != unicode.name_key(text.cut('\n').0) {
    fail ExportNameTaken {}
  }
}

// Keeps a copy of a text when there's no chance to ask about saving it, and returns the copy's
// path. It never replaces an earlier copy.
pub fn keep_unsaved(place: Place, document: Document) -> Path {
  claim never uses files except [io.make_folders, io.save_new]

  io.make_folders("unsaved")
  var number = 0
  loop {
    number += 1
    name = "{number}-{place.name}"
    path: Path = "unsaved/{name}"
    io.save_new(path, document.text()) catch io.Error { reason: :exists, .. } { continue }
    return path
  }
}
