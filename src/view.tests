// A Session runs the view with no terminal.
import ./app { Dialog, Notice, Page }
import ./checks { has_words }
import ./keys {
  backspace, ctrl_q, ctrl_r, ctrl_u, ctrl_w, ctrl_y, ctrl_z, down, enter, escape, f1, left,
  page_down, paste, shift_tab, tab, up,
}
import ./plan { StepLimit }
import ./runners { Roster }
import ./samples { ann, eve, gus, plan_for }

const eve_and_gus = "{eve}\n{gus}"

type Editing { app: App, session: ui.Session, frame: tui.Frame }

fn editing(
  text: Str,
  limit: StepLimit = 50,
  size: (Int, Int) = (80, 24),
  runners: Str = eve_and_gus,
) -> Editing {
  var started = Editing {
    app: App.new("tuesday.txt", Document.new(text), Document.new(runners), limit),
    session: ui.Session.new(size),
    frame: tui.Frame.new(size),
  }

  started.press("")
  started
}

fn Editing.press(edit self, keys: Str) {
  @session.send_keys(keys)
  @frame = @session.render((edit provider) => with ui.View = edit provider {
    // There are no files here, so this does the rest of what main would.
    match show(edit @app) {
      some(:change_runner(places_down)) => @app.change_runner(places_down)
      some(:switch_page) => @app.switch_page()
      else => {}
    }
  })
}

// Runs of spaces on the screen count as one, and the mark of a lit step counts as a space.
fn Editing.shows(self, text: Str) -> Bool {
  @frame.text().lines().any(line => has_words(line.replace("▶", " "), text))
}

// Returns the numbers of the steps that are lit in the list.
fn Editing.lit_steps(self) -> List<Int> {
  @frame.text().lines().filter_map(line => {
    (before, some(_)) = line.cut_text("▶") else return none
    (try before.replace("│", " ").words().last()).trim_suffix("!").to_int()
  })
}

// Returns the text on the screen that has this style.
fn Editing.text_in(self, style: Style) -> List<Text> {
  @frame.runs().flat_map(row => row.filter(run => run.style == style).map(run => run.text))
}

fn their_change() -> List<u8> { copy "theirs".bytes }

test "an empty editor shows an example and the keys" {
  screen = editing("")
  expect screen.shows(example) and screen.shows("quit") and screen.shows("Eve: 0:00, 0 m, 0 steps")
}

test "Enter starts a new line, and the arrows move between lines" {
  var screen = editing("")
  screen.press("1 km{enter}2 min easy{up} hard")
  expect screen.app.workout.text() == "1 km hard\n2 min easy"
}

test "the steps and totals follow the typing" {
  var screen = editing("")
  screen.press("4 x (800 m hard, 2 min easy")
  expect screen.shows("Eve: ~20:48, ~4,532 m, 8 steps") and screen.shows("isn't closed")
  screen.press(" between)")
  expect screen.shows("Eve: ~18:48, ~4,199 m, 7 steps") and not screen.shows("isn't closed")
  expect screen.shows("6 easy ~333 m 2:00 3/4") and screen.shows("7 hard 800 m ~3:12 4/4")
}

test "on 80 columns, the list has room for a target's pace beside all the rest" {
  screen = editing("12 x (10 km steady @ 10:44/mi, 2 min easy)")
  expect screen.shows("1 steady 10,000 m ~1:06:42 10:44/mi 1/12")
  expect screen.shows("2 easy ~333 m 2:00 1/12")
}

test "a runner who needs a result is named, whatever else is wrong" {
  var screen = editing("400 m @ 5k pace, 1 km sprint{each("", ", oops")}")
  screen.app.runners = Document.new("Di: {each("", "half in 1:35")}")
  screen.press(each("", ctrl_r))
  expect screen.shows("Di needs a result") and screen.shows("1 hard 400 m ? ?")
  screen.app.runners = Document.new("")
  screen.press("")
  expect screen.shows("A race pace needs a runner with a result")
}

test "the list only takes room for paces from the text while there's a target" {
  var screen = editing("1 km easy")
  expect screen.frame.text().contains("│1 km easy{" ".repeat(31)}│")
  screen.press(" @ 5:00/km")
  expect screen.frame.text().contains("│1 km easy @ 5:00/km{" ".repeat(11)}│")
}

test "Tab and Shift-Tab choose the runner" {
  var screen = editing("1 mi hard, 1 km tempo")
  screen.press(tab)
  expect screen.shows("1 hard 1,609 m ~6:00") and screen.shows("2 tempo 1,000 m ?")
  expect screen.shows("Gus: ?, 2,609 m") and screen.shows("There's no tempo pace for Gus.")
  screen.press(tab)
  expect screen.shows("Eve: ~10:56")
  screen.press(shift_tab)
  expect screen.shows("Gus: ?")
}

test "Shift-Tab goes back through the runners" {
  var screen = editing("", runners: "Ann Lee:\nAnn:\nCy:")
  for name in ["Cy", "Ann", "Ann Lee"] {
    screen.press(shift_tab)
    expect screen.shows("{name}: 0:00")
  }
}

test "every mistake is underlined, and the one nearest the caret is explained" {
  var screen = editing("800 m hrad\n1 km easy\n400 hard")
  expect screen.text_in(styles.wrong_words).join("|") == "hrad|400"
  expect screen.shows("Line 3: This needs a unit")
  screen.press("{up}{up}")
  expect screen.shows("Line 1: Expected rest")
}

test "an overflow is flagged in the text and in the list" {
  screen = editing("1 km easy\n3 x (400 m hard, 1 min rest)", limit: 4)
  expect screen.shows("Line 2, round 2 of 3: step 5 overflows the watch, which holds 4.")
  expect screen.text_in(styles.overflowing_words).join("|") == "1 min rest"
  expect screen.shows("4 hard") and screen.shows("5! rest") and screen.shows("7! rest")
  expect not editing("1 km easy\n3 x (400 m hard, 1 min rest)", limit: 7).shows("overflows")
}

test "an overflow stays flagged at its line beside a mistake, and while the paces are edited" {
  var screen = editing("oops\n\n1 km easy\n1 km hard", limit: 1)
  screen.press(each("", ctrl_r))
  expect screen.shows("Line 4: step 2 overflows") and screen.shows("2! hard")
}

test "a workout is flagged everywhere if it's too long, and nowhere if it fits" {
  (count, limit) = (each(1..=5), each(1..=5))
  screen = editing("{count} x 1 min easy\n", limit)
  overflows = count > limit
  expect screen.shows("round {limit + 1} of {count}: step {limit + 1} overflows") == overflows
  expect screen.text_in(styles.overflowing_words).has("1 min easy") == overflows
  expect screen.shows("!!") == overflows and screen.shows("!") == overflows
  for number in 1..=count { expect screen.shows("{number}! easy") == (number > limit) }
}

test "a workout that's too long to unfold says so" {
  screen = editing("99999 x 99999 x 1 s rest")
  expect screen.shows("too many to add up") and screen.shows("step 51 overflows")
}

test "the steps that light up follow the caret" {
  var screen = editing("1 km easy\n2 x (800 m hard, 2 min easy)")
  expect screen.lit_steps() == [2, 3, 4, 5]
  screen.press(left)
  expect screen.lit_steps() == [3, 5] and screen.text_in(styles.lit_words).has("2 min easy")
  screen.press(up)
  expect screen.lit_steps() == [1]
}

test "the strip lights the same steps as the list" {
  var screen = editing("1 min easy\n1 min hard")
  (marks, gap) = ("▲".repeat(39), " ".repeat(39))
  expect screen.lit_steps() == [2] and screen.frame.text().contains("│{gap}{marks}│")
  screen.press(up)
  expect screen.lit_steps() == [1] and screen.frame.text().contains("│{marks}{gap}│")
}

test "nothing lights up while the caret is in the runners" {
  var screen = editing("1 km easy")
  screen.press(ctrl_r)
  expect screen.lit_steps().is_empty() and not screen.shows("▲")
}

test "the list scrolls to the first step that's lit" {
  var screen = editing("40 x 1 km easy")
  screen.press("{enter}1 km hard")
  expect screen.lit_steps() == [41]
  screen.press(up)
  expect screen.lit_steps().first() == 1
  expect editing("40 x 1 km easy\n1 km hard").lit_steps() == [41]
}

test "the first lit step stays in the list when that loses rows" {
  var screen = editing("40 x 1 km easy")
  screen.press("{enter}1 km hard")
  match each(0..3) {
    0 => screen.app.workout.conflict = their_change()
    1 => screen.app.limit = 40
    else => screen.session.resize((80, 20))
  }

  screen.press("")
  expect screen.lit_steps() == [41]
}

test "the effort strip is drawn under the text" {
  expect editing("1 km hard").shows("▲▲▲") and editing("1 km hard").shows("███")
  expect editing("100 x 1 km hard").shows("Effort, as the hardest of every 2 steps")
}

test "a long text only scrolls when the caret leaves the screen" {
  var screen = editing(List.filled_by(40, i => "{i + 1} m easy # é\r\n").join("") + "1 m oops")
  screen.press(up.repeat(3))
  expect screen.text_in(styles.wrong_words).join("|") == "oops"
  expect screen.text_in(styles.lit_words).has("38 m easy")
  screen.press(up.repeat(20))
  expect screen.frame.text().lines()[1].starts_with("│18 m easy") and screen.frame.cursor?.1 == 1
}

test "a word processor's soft line break ends a comment, and counts as a line" {
  var screen = editing("")
  screen.press(paste("1 km easy # warm up\x0b2 km hard\u{2028}oops"))
  expect screen.shows("3,000 m, 2 steps") and screen.shows("Line 3: Expected a length")
}

// Returns the line that the editor shows the end of the text on, if nothing wraps.
fn last_line_shown(text: Str) -> Int { Document.new(text).editor.rows(1000).0.size }

test "both texts are read in the lines that are shown, whatever character is in them" {
  var gaps: List<Text> = ["\r\n", "\n\r", "\r\r\n"]
  for code in 0..0x3000 {
    gaps.push("{Char.of(u32(code)) else panic("it's no surrogate")}")
  }

  for gap in gaps {
    text = "1 km easy #{gap}2 km hard\noops"
    line_count = last_line_shown(text)
    parts = if line_count > 2 { 2 } else { 1 }
    plan = plan_for(eve, text, limit: 1)
    expect plan.steps.size == parts and Roster.parse("Ann: #{gap}Ben:").runners.size == parts
    expect wording.mistake(plan.mistakes[0], text).starts_with("Line {line_count}:")
    if wording.overflow(plan, text) is some(flag) {
      expect flag.starts_with("Line {line_count - 1}:")
    }
  }
}

test "a line that wraps keeps its styles" {
  screen = editing("{"1 km easy, ".repeat(9)}1 km oops, 1 km easy")
  expect screen.text_in(styles.wrong_words).join("|") == "oops"
}

test "Page Down scrolls the steps" {
  var screen = editing("40 x 1 km easy")
  expect not screen.shows("15/40")
  screen.press(page_down)
  expect screen.shows("15/40")
}

test "the estimates follow a pace as it's edited" {
  var screen = editing("1 km tempo")
  screen.press("{tab}{ctrl_r}, tempo 5:00")
  expect screen.shows("Runners (unsaved)") and screen.shows("Line 2: Expected a pace")
  screen.press(ctrl_r)
  expect screen.shows("The list of runners has a mistake") and screen.shows("Gus: ?")
  screen.press("{ctrl_r}/km{ctrl_r}, 1 min rest")
  expect screen.shows("Gus: ~6:00") and screen.app.workout.text() == "1 km tempo, 1 min rest"
}

test "the chosen runner stays chosen when another is added above" {
  var screen = editing("1 mi easy")
  screen.press("{tab}{ctrl_r}{up}{enter}Al: easy 9:00/mi")
  expect screen.shows("Gus: ~8:00")
}

test "with no runners, only what was written is known" {
  var screen = editing("1 km easy")
  screen.app.runners = Document.new("")
  screen.press(tab)
  expect screen.shows("nobody: ?, 1,000 m")
}

test "F1 shows the shorthand until Esc" {
  var screen = editing("")
  screen.press(f1)
  expect screen.shows("400-800-1200 m hard a ladder") and screen.shows("Ctrl-O overwrites")
  expect screen.shows("@ 5k pace") and screen.shows("5k in 20:00") and screen.shows("Esc goes back")
  screen.press(escape)
  screen.press("1 km easy")
  expect not screen.shows("a ladder") and screen.shows("1 step")
}

test "Ctrl-Z undoes and Ctrl-Y redoes" {
  var screen = editing("1 km easy")
  screen.press(ctrl_u)
  expect screen.shows("0 steps")
  screen.press(ctrl_z)
  expect screen.shows("1 step") and not screen.shows("unsaved")
  screen.press(ctrl_y)
  expect screen.shows("0 steps")
}

test "typing doesn't answer the question about quitting, and Esc goes back" {
  var screen = editing("")
  screen.press("1 km{ctrl_q}")
  expect screen.shows("Save your changes?") and screen.shows("tuesday.txt (unsaved)")
  screen.press(" hard, 30 s rest{enter}")
  expect not screen.session.has_quit() and screen.shows("Save your changes?")
  screen.press(escape)
  screen.press(" easy")
  expect not screen.session.has_quit() and screen.app.workout.text() == "1 km easy"
}

test "quitting asks about any change, on the page that's shown or the other" {
  var screen = editing("1 km easy")
  screen.press("{each("", ctrl_r)}{each(" ", enter, "{backspace}!")}{each("", ctrl_r)}{ctrl_q}")
  expect not screen.session.has_quit() and screen.shows("Save your changes?")
}

test "Ctrl-Z and Ctrl-Y only change the text that's shown" {
  var screen = editing("1 km")
  screen.press(" easy{ctrl_r}#{ctrl_z}")
  expect screen.app.workout.text() == "1 km easy" and screen.app.runners.text() == eve_and_gus
  screen.press(ctrl_y)
  expect screen.app.workout.text() == "1 km easy" and screen.app.runners.text() == "{eve_and_gus}#"
}

test "a screen of any size can be drawn" (columns: u8, rows: u8) {
  _ = editing("9 x (1-2 km hard, 1 min rest), oops", limit: 20, size: (Int(columns), Int(rows)))
}

test "a small screen keeps room for the text" {
  screen = editing("1 km easy\n2 km hard\n3 km tempo", size: (50, 14))
  expect screen.shows("1 km easy") and screen.shows("3 km tempo") and screen.shows("▲")
}

test "the list of steps needs 76 columns and the strip 13 rows, but the totals are always shown" {
  (columns, rows) = (each(75, 76), each(12, 13))
  screen = editing("1 km easy", size: (columns, rows), runners: ann)
  expect screen.shows("Steps") == (columns == 76) and screen.shows("Effort") == (rows == 13)
  expect screen.shows("Ann: ~5:40, 1,000 m, 1 step")
}

test "a pane of nine rows has room for the text, an overflow and a refused save" {
  var screen = editing("2 x 1 km easy", limit: 1, size: (80, 9))
  screen.press(" ")
  screen.app.workout.conflict = their_change()
  screen.app.notice = :failed("Not saved.")
  screen.press("")
  expect screen.shows("Not saved.") and screen.shows("Ctrl-O overwrites that.")
  expect screen.shows("2 x 1 km easy") and screen.shows("step 2 overflows")
}

test "in a dialog, the warning of someone else's change says to press Esc before Ctrl-O" {
  var screen = editing("1 km easy")
  screen.app.workout.conflict = their_change()
  screen.press(" {each(f1, ctrl_q)}")
  expect screen.shows("Something else changed tuesday.txt. Esc, then Ctrl-O")
}

type Columns = Int where 30 <= it <= 120
type Rows = Int where 5 <= it <= 30

test "whatever else is on the screen, it warns exactly when there's a change to overwrite" (
  size: (Columns, Rows),
  conflicts: (Bool, Bool),
  notice: Notice?,
  dialog: Dialog?,
  page: Page,
) {
  var screen = editing("9 x 1 km easy, oops", limit: 3, size: size)
  screen.press(" {ctrl_r} ")
  if conflicts.0 { screen.app.workout.conflict = their_change() }
  if conflicts.1 { screen.app.runners.conflict = their_change() }
  (screen.app.notice, screen.app.dialog, screen.app.page) = (notice, dialog, page)
  screen.press("")

  // A tall dialog covers the top line, and has the warning just under its border.
  top = screen.frame.text().lines().first_items(2).join("\n")
  expect top.contains("Something else changed") == (conflicts.0 or conflicts.1)
}

test "from eight rows up, the text and every message can be seen at once" {
  var screen = editing("2 x 1 km easy, oops", limit: 1, size: (80, each(8..=30)))
  screen.press(" ")
  (screen.app.workout.conflict, screen.app.notice) = (their_change(), :failed("Not saved."))
  screen.press("")
  for text in ["oops", "2 steps", "overflows", "Expected a length", "overwrite", "Not saved."] {
    expect screen.shows(text)
  }
}

const key_presses: List<Text> = [
  "2 x (",
  ")",
  "1-2 km hard",
  "1 s rest",
  ", ",
  " between",
  " @ 5k pace",
  "é",
  "日本",
  "#",
  ":",
  enter,
  tab,
  backspace,
  ctrl_r,
  ctrl_z,
  ctrl_y,
  ctrl_w,
  ctrl_q,
  escape,
  f1,
  up,
  down,
  left,
  page_down,
  paste("1 km\teasy\r\n\x07e\u{301}"),
]

test "whatever is typed, the caret stays on the screen" (choices: List<u8>, is_narrow: Bool) {
  size = if is_narrow { (30, 24) } else { (80, 24) }
  var screen = editing("1 km easy", limit: 3, size: size)
  for choice in choices.first_items(30) {
    screen.press(key_presses[choice % key_presses.size])
    if screen.session.has_quit() { return }
    if screen.app.dialog is none {
      expect screen.frame.cursor is some((column, row)) and 0 < column < size.0 and 0 < row < size.1
    }
  }
}
