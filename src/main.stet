// workouts FILE
//
// A full-screen editor for interval workouts that are written in shorthand.
import cli
import io
import screen_io { ScreenIo }
import terminal
import extra/term_ui as ui
import ./app { App }
import ./document { Document }
import ./export as exporting
import ./files { Place, Places }
import ./plan { StepLimit }
import ./view

// Each of these says what it may do to a file, so a new way to write one can't go unnoticed.
claim never uses files except [
  files.open,
  files.look_at_runners,
  files.save,
  files.export,
  files.keep_unsaved,
]

// Edits the workout in FILE, which needn't exist yet.
data Options {
  file: cli.File,
  runners: cli.File?,     // the runners' paces (default: runners.txt)
  limit: StepLimit = 50,  // how many steps the watch holds
}

Options is cli.Cli { file as "FILE" }

const starter_runners = """
  # A line for each runner, with paces per km or per mi.
  Example: walk 11:00/km, easy 6:00/km, steady 5:20/km, tempo 4:50/km, hard 4:20/km, sprint 3:30/km

  """

// How long the program has to finish after a signal such as SIGTERM.
const time_to_stop = 5s

fn place_of(file: cli.File) -> Place {
  path = file.path()
  (folders, some(name)) = file.text().cut_last('/') else return Place { path, name: file.text() }
  Place { path, name, folder: innermost_folder(folders) }
}

fn innermost_folder(folders: Str) -> Text? {
  name = try folders.split('/').filter(part => part != "").last()
  if name is "." | ".." { none } else { name }
}

fn places_of(options: Options) -> Places {
  runners = if options.runners is some(file) {
    place_of(file)
  } else {
    Place { path: "runners.txt", name: "runners.txt" }
  }

  Places { workout: place_of(options.file), runners }
}

fn open(places: Places, limit: StepLimit) -> App {
  workout = files.open(places.workout)
  App.new(places.workout.name, workout, files.open(places.runners, starter_runners), limit)
}

fn carry_out(request: view.Request, places: Places, edit app: App) {
  claim if ui.quit called {
    not app.workout.is_modified()
      and not app.runners.is_modified()
      and not (files.save returned :not_saved(_))
  }

  // No other request can overwrite someone else's change.
  claim before files.save(_, _, on_conflict) {
    (on_conflict == :overwrite) == (request == :overwrite)
  }

  // A key that looks at the runners' file saves nothing, and leaves the workout and its caret
  // alone.
  claim if request is :export | :change_runner(_) | :switch_page {
    files.look_at_runners called
      and files.save never called
      and identical(app.workout, old app.workout)
  }

  // An export comes after the look, and is of the plan that the screen goes on to show.
  claim before files.export(_, _) {
    last files.look_at_runners returned found and found is not :updated(some(_))
  }

  claim every exporting.sequence(exported, _) returned _ { identical(exported, app.plan()) }

  look = if request is :export | :change_runner(_) | :switch_page {
    files.look_at_runners(places.runners, edit app)
  } else {
    :nothing_new
  }

  match request {
    :save => _ = files.save_all(places, edit app, :refuse)
    :overwrite => _ = files.save_all(places, edit app, :overwrite)
    :export => if look is :updated(some(gone)) {
      app.notice = :failed("Not exported, because {gone} is gone.")
    } else {
      files.export(places, edit app)
    }
    :save_and_quit => if files.save_all(places, edit app, :refuse) { ui.quit() }
    :change_runner(places_down) => app.change_runner(places_down)
    :switch_page => app.switch_page()
  }

  app.report(look)
}

// Takes over the terminal, runs the view until it ends, and then puts the terminal back.
fn run_on_screen(places: Places, edit app: App) -> ui.Ending {
  (ending, received) = terminal.full_screen(time_to_stop, screen => with ScreenIo = screen.io() {
    ui.run(edit app, (edit draft, edit provider) => with ui.View = edit provider {
      if view.show(edit draft) is some(request) { carry_out(request, places, edit draft) }
    })
  })

  // If a signal stopped the program, it exits by that signal once main has returned.
  if received is some(signal) { Signals.exit_with_signal(signal) }
  ending
}

fn rescue_all(places: Places, app: App) {
  claim is_rescued(app.workout) and is_rescued(app.runners)

  rescue(places.workout, app.workout)
  rescue(places.runners, app.runners)
}

fn rescue(place: Place, document: Document) {
  if not document.is_modified() { return }
  path = files.keep_unsaved(place, document) catch e {
    Console.print(document.text())
    return io.print_error("workouts: can't keep your changes, so they're printed above: {e}")
  }

  io.print_error("workouts: your unsaved changes are in {path.display()}")
}

// A text with unsaved changes has been written to a new file, or else printed.
spec fn is_rescued(document: Document) -> Bool {
  text = document.text()
  not document.is_modified()
    or (any io.save_new(_, saved, _) returned _ { saved == text.bytes })
    or (any Console.print(printed) returned _ { printed == text })
}

fn main() -> u8 {
  // Once the editor has run, it only ends without a rescue if the user chose to quit.
  claim after run_on_screen(_, _) returned :interrupted { rescue_all called }
  claim after run_on_screen(_, _) failed _ { rescue_all called }

  options = cli.read<Options>("workouts") catch e { return cli.report(e) }
  places = places_of(options)
  var app = open(places, options.limit) catch e { return io.report(1, "workouts: {e}") }
  ending = run_on_screen(places, edit app) catch e {
    rescue_all(places, app)
    return io.report(1, "workouts: can't use the terminal: {e}")
  }

  match ending {
    :quit => 0
    :interrupted => {
      rescue_all(places, app)
      130  // as a shell reports Ctrl-C
    }
  }
}
