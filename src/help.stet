// A reminder of the shorthand and the keys.
import extra/term_ui as ui
import extra/tui { Run, Style }
import ./styles

// Each is some shorthand, and what it shows.
const examples: List<(Text, Text)> = [
  ("15 min easy, 1.5 km tempo, 1:30 rest", "steps, in m, km, mi, s, min or h"),
  ("4 x (800 m hard, 2 min easy)", "a repeat"),
  ("4 x (800 m hard, 2 min easy between)", "no recovery after the last one"),
  ("2 x (3 x 20 s sprint, 1 min walk)", "a repeat in a repeat"),
  ("400-800-1200 m hard", "a ladder"),
  ("1 to 4 km by 1 (tempo, 2 min rest)", "a ladder with recoveries"),
  ("6 x 400 m @ 5k pace", "a target: the runner's race pace"),
  ("1 km tempo at 4:20/km, 400 m in 90 s", "or a pace, or a time"),
  ("2 km easy # on grass", "a comment"),
]

pub fn show() {
  for (shorthand, meaning) in examples {
    ui.styled_text([
      Run { text: shorthand.pad_end(38) },
      Run { text: meaning, style: styles.muted },
    ])
  }

  ui.label("")
  ui.text("The efforts are rest, walk, easy (or jog), steady, tempo, hard and sprint.")
  ui.text("A runner is a line such as Ann: easy 5:40/km, hard 6:35/mi")
  ui.text("It can hold race results too: 5k in 20:00, half in 1:33:00")
  ui.text("A race is 400 m to 100 km, mile, half or marathon. ~ marks a prediction.")
  ui.label("")
  ui.text("Ctrl-Z undoes and Ctrl-Y redoes. Page Up and Page Down scroll the steps.")
  ui.text("Ctrl-O overwrites someone else's change, once you've been warned of it.")
  ui.label("Esc goes back.", style: Style { bold: true })
}
