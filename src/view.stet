// What the screen shows, and what each key does.
import extra/term_ui as ui
import extra/tui { Run, Style, StyledRange }
import ./app { App }
import ./caret
import ./document { Document }
import ./help
import ./plan { Plan }
import ./source { Mistake, Span }
import ./strip
import ./styles
import ./text_area
import ./wording

const example = "4 x (800 m hard, 2 min easy between)"
const runner_example = "Ann: easy 5:40/km, hard 4:05/km"

const step_list_width = 38

// The list grows by this much for its targets' paces, such as " ~10:44/mi".
const pace_width = 10

// What the user asked for that needs files.
pub type Request =
  | save
  | overwrite
  | export
  | save_and_quit
  | change_runner(places_down: Int)
  | switch_page

// This runs again after every key, so the state is only changed inside a handler.
pub fn show(edit app: App) -> Request? {
  ui.with_size((columns, rows) => main_screen(edit app, columns, rows))
  request = shortcuts(edit app)
  if app.dialog == :help { help_dialog(edit app) }
  if app.dialog == :confirm_quit { quit_dialog(edit app) else request } else { request }
}

// On a small screen, the list of steps and the strip give way to the text and the messages.
fn main_screen(edit app: App, columns: Size, rows: Size) {
  plan = app.plan()
  lit_words = if app.page == :workout {
    caret.words_at(plan.items, app.workout.caret())
  } else {
    none
  }

  conflict_warning(app)
  ui.row(height: :fill, () => {
    match app.page {
      :workout => text_panel(app.title, edit app.workout, example, workout_styles(plan, lit_words))
      :runners => {
        ranges = mistake_styles(app.roster().mistakes)
        text_panel("Runners", edit app.runners, runner_example, ranges)
      }
    }

    if columns >= 2 * step_list_width { step_list(plan, lit_words) }
  })

  if rows >= 13 {
    effort_strip(plan, lit_words, columns, bar_rows: if rows >= 20 { 4 } else { 1 })
  }

  totals_line(plan)
  warnings(app, plan)
  bottom_line(app)
}

// These keys are taken before the text area, which has uses of its own for some of them.
fn shortcuts(edit app: App) -> Request? {
  var request: Request? = none
  ui.intercept_keys(event => {
    app.notice = none
    if app.dialog == :confirm_quit { return false }
    match event {
      :key(:tab, :plain) => request = :change_runner(1)
      :key(:tab, :shift) => request = :change_runner(-1)
      :key(:char('r'), :ctrl) => request = :switch_page
      :key(:char('z'), :ctrl) => _ = app.document().editor.undo()
      :key(:char('y'), :ctrl) => _ = app.document().editor.redo()
      :key(:function(1), :plain) => app.dialog = if app.dialog is none { :help } else { none }
      :key(:char('s'), :ctrl) => request = :save
      :key(:char('o'), :ctrl) => if app.dialog is none and app.has_warning() {
        request = :overwrite
      }
      :key(:char('e'), :ctrl) => request = :export
      :key(:char('q' | 'c'), :ctrl) if app.has_unsaved_changes() => app.dialog = :confirm_quit
      :key(:char('q'), :ctrl) => ui.quit()
      else => return false
    }

    true
  })

  request
}

fn help_dialog(edit app: App) {
  ui.dialog("help", "Shorthand", width: :at_most(78), () => {
    conflict_warning(app)
    help.show()
    if ui.is_pressed(:escape) { app.dialog = none }
  })
}

// Plain letters don't answer it, or someone who typed on past it would discard their work at
// "hard".
fn quit_dialog(edit app: App) -> Request? {
  var request: Request? = none
  ui.dialog("quit", "Save your changes?", width: :at_most(60), () => {
    conflict_warning(app)
    if ui.is_pressed(:char('s'), mods: :ctrl, help: "save and quit") {
      (request, app.dialog) = (:save_and_quit, none)
    }

    if ui.is_pressed(:char('d'), mods: :ctrl, help: "discard") { ui.quit() }
    if ui.is_pressed(:escape, help: "go back") { app.dialog = none }
    ui.key_help()
  })

  request
}

fn bottom_line(app: App) {
  match app.notice {
    some(:done(message)) => ui.text(" {message}", style: Style { color: :green })
    some(:failed(message)) => ui.text(" {message}", style: styles.wrong)
    none => {
      other_page = if app.page == :workout { "edit paces" } else { "edit workout" }
      ui.label(
        " Tab next runner  ^R {other_page}  ^S save  ^E export  ^Q quit  F1 help",
        style: styles.muted,
      )
    }
  }
}

// The notice of a refused save goes at the next key, so someone who's typing may never see it. This
// stays for as long as Ctrl-O would overwrite. It comes first on the screen and in each dialog,
// since a short screen loses its last rows.
fn conflict_warning(app: App) {
  var names = List<Text>()
  if app.workout.has_warning() { names.push(app.title) }
  if app.runners.has_warning() { names.push("the runners' file") }
  if names.is_empty() { return }
  keys = if app.dialog is none { "Ctrl-O" } else { "Esc, then Ctrl-O" }
  warning = "Something else changed {names.join(" and ")}. {keys} overwrites that."
  ui.text(" {warning}", style: styles.wrong)
}

fn text_panel(title: Str, edit document: Document, placeholder: Str, ranges: [StyledRange]) {
  heading = if document.is_modified() { "{title} (unsaved)" } else { Text(title) }
  ui.panel(heading, width: :fill, height: :fill, () => {
    text_area.show(title, edit document, placeholder, ranges)
  })
}

fn workout_styles(plan: Plan, lit_words: Span?) -> List<StyledRange> {
  var ranges = List<StyledRange>()
  if lit_words is some(words) { ranges.push(styled(words, styles.lit_words)) }
  ranges.extend(mistake_styles(plan.mistakes))
  if plan.overflow() is some(index) {
    ranges.push(styled(plan.steps[index].step.words, styles.overflowing_words))
  }

  ranges
}

fn mistake_styles(mistakes: [Mistake]) -> List<StyledRange> {
  mistakes.map(mistake => styled(mistake.words, styles.wrong_words))
}

fn styled(words: Span, style: Style) -> StyledRange {
  StyledRange { start: words.start, end: words.end, style }
}

fn step_list(plan: Plan, lit_words: Span?) {
  shows_paces = plan.has_targets()
  width = if shows_paces { step_list_width + pace_width } else { step_list_width }
  ui.panel("Steps", width: :fixed(width), height: :fill, () => {
    ui.scroll_list("steps", plan.steps.size, takes_focus: false, index => {
      ui.styled_text(step_row(plan, index, lit_words, shows_paces), wraps: false)
    })

    // The list follows the caret, but only as that moves or the list changes height, so that it can
    // still be scrolled by hand.
    first_lit = plan.steps.find_where(paced => caret.produces(lit_words, paced.step))
    (top, end) = ui.visible_items("steps")
    if ui.has_changed("first lit step", "{first_lit else -1} {end - top}")
        and first_lit is some(index)
        and not top <= index < end {
      ui.scroll_to("steps", index)
    }
  })
}

fn step_row(plan: Plan, index: Size, lit_words: Span?, shows_paces: Bool) -> List<Run> {
  paced = plan.steps[index]
  is_lit = caret.produces(lit_words, paced.step)
  fits = index < plan.limit
  number = "{index + 1}".pad_start(3)
  effort = paced.step.effort
  meters = paced.meters.distance_text().pad_start(9)
  seconds = paced.seconds.time_text().pad_start(7)
  pace = if shows_paces { (paced.target_pace?.text() else "").pad_start(pace_width) } else { "" }
  [
    if fits { Run { text: "{number} " } } else { Run { text: "{number}!", style: styles.wrong } },
    Run {
      text: "{if is_lit { "▶" } else { " " }}{effort.name.pad_end(6)}",
      style: Style { color: styles.effort_color(effort), reverse: is_lit },
    },
    Run { text: " {meters} {seconds}{pace}", style: Style { bold: is_lit } },
    Run { text: " {wording.round(paced.step)}", style: styles.muted },
  ]
}

fn effort_strip(plan: Plan, lit_words: Span?, columns: Size, bar_rows: Size) {
  borders = 2
  grouped = strip.steps_per_bar(plan.steps.size, max(columns - borders, 1))
  title = if grouped > 1 { "Effort, as the hardest of every {grouped} steps" } else { "Effort" }
  ui.panel(title, height: :fixed(bar_rows + strip.rows_below_bars + borders), () => {
    ui.canvas((edit frame) => strip.draw(edit frame, plan, lit_words))
  })
}

fn totals_line(plan: Plan) {
  ui.styled_text(
    [
      Run { text: " {plan.runner.name}: {wording.totals(plan)}", style: Style { bold: true } },
      Run { text: "   watch limit {plan.limit}, ~ is an estimate", style: styles.muted },
    ],
    wraps: false,
  )
}

// An overflow and a missing result have a line each, so that a half-typed word doesn't hide them.
fn warnings(app: App, plan: Plan) {
  text = app.workout.text()
  if wording.overflow(plan, text) is some(overflow) { ui.text(" {overflow}", style: styles.wrong) }

  roster = app.roster()
  if wording.missing_result(plan, has_runners: not roster.runners.is_empty()) is some(sentence) {
    ui.text(" {sentence}", style: Style { color: :yellow })
  }

  mistakes = if app.page == :workout { plan.mistakes } else { roster.mistakes }
  if nearest_mistake(mistakes, app.document()) is some(mistake) {
    ui.text(" {wording.mistake(mistake, app.document().text())}", style: Style { color: :red })
  } else if not roster.mistakes.is_empty() {
    ui.label(" The list of runners has a mistake. Ctrl-R shows it.", style: Style {
      color: :yellow,
    })
  } else {
    ui.label(" {wording.missing_paces(plan) else ""}", style: Style { color: :yellow })
  }
}

fn nearest_mistake(mistakes: [Mistake], document: Document) -> Mistake? {
  mistakes.min_by(mistake => (mistake.words.end - document.caret()).abs())
}
