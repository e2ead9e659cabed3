// What the screen shows, and what each key does.
import extra/term_ui as ui
import extra/tui
import ./app { App }

const example = "4 x (800 m hard, 2 min easy between)"

// This runs again after every key, so the state is only changed inside a handler.
pub fn show(edit app: App) {
  ui.panel("Workout", height: :fill, () => text_area("workout", edit app.workout))
  if ui.is_pressed(:char('q'), mods: :ctrl, help: "quit") { ui.quit() }
  ui.key_help()
}

// An input that fills its parent, in which Enter starts a new line.
fn text_area(name: Str, edit editor: tui.Editor) {
  ui.with_size((_, rows) => {
    _ = ui.command_input(
      name,
      edit editor,
      placeholder: example,
      max_rows: max(rows, 1),
      validate: (_, _) => :incomplete(""),
    )
  })
}
