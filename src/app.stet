// The editor's state. This module knows nothing about the screen or about files.
import unicode
import ./document { Document }
import ./plan { Plan, StepLimit }
import ./runners { Roster, Runner }
import ./shorthand
import ./workout { unfold }

// How the last command went. It's shown until the next key.
pub type Notice = done(Text) | failed(Text)

// Which text is being edited.
pub type Page = workout | runners

pub type Dialog = help | confirm_quit

// How a look at the runners' file went. A change is held back if it would lose unsaved changes.
// `gone` names a runner whose place has just gone to a stand-in.
pub type Look = nothing_new | updated(gone: Text?) | held_back | unreadable

// Only the texts are kept. The steps are worked out from them whenever they're needed, so they
// can't be stale.
pub data App {
  title: Text,
  workout: Document,
  runners: Document,
  limit: StepLimit,
  // The runner who was chosen. If there were no runners at the start, it's none until one is. The
  // first runner stands in while it's none, or nobody has this name.
  chosen_name: Text?,
  page: Page = :workout,
  notice: Notice? = none,
  dialog: Dialog? = none,
}

// The first runner is chosen.
pub fn App.new(
  title: Str,
  take workout: Document,
  take runners: Document,
  limit: StepLimit,
) -> App {
  chosen_name = Roster.parse(runners.text()).runners.first()?.name
  App { title, workout, runners, limit, chosen_name }
}

pub fn App.has_unsaved_changes(self) -> Bool { @workout.is_modified() or @runners.is_modified() }

pub fn App.has_warning(self) -> Bool { @workout.has_warning() or @runners.has_warning() }

pub fn App.document(self) -> edit Document {
  match @page {
    :workout => @workout
    :runners => @runners
  }
}

pub fn App.switch_page(edit self) {
  @page = if @page == :workout { :runners } else { :workout }
}

pub fn App.roster(self) -> Roster { Roster.parse(@runners.text()) }

// Returns the runner who's this far down the list from the one on the screen, going round at its
// ends. The one on the screen is the chosen runner, or else the first.
fn App.runner_at(self, places_down: Int) -> Runner? {
  roster = @roster()
  if roster.runners.is_empty() { return none }
  shown = if @chosen_name is some(name) { roster.find(name) else 0 } else { 0 }
  roster.runners[(shown + places_down).floor_mod(roster.runners.size)]
}

fn App.shown_runner(self) -> Runner? { @runner_at(places_down: 0) }

pub fn App.plan(self) -> Plan {
  claim result.steps.map(paced => paced.step) == unfold(shorthand.parse(@workout.text()).items)
  claim result.mistakes == shorthand.parse(@workout.text()).mistakes and result.limit == @limit
  claim is_chosen(result.runner, @roster().runners, @chosen_name)

  runner = @shown_runner() else Runner { name: "nobody" }
  Plan.new(shorthand.parse(@workout.text()), runner, @limit)
}

pub fn App.change_runner(edit self, places_down: Int) {
  if @runner_at(places_down) is some(runner) { @chosen_name = runner.name }
}

// Makes what the runners' file now holds the runners' text, unless that would lose what was typed.
pub fn App.pick_up_runners(edit self, file_text: Str) -> Look {
  spec ours = old @runners
  claim (result is :nothing_new) == (ours.had_file and file_text == ours.clean)
  claim if result is :held_back { ours.is_modified() }
  claim if result is :updated(_) {
    @runners.text() == file_text and not @runners.is_modified() and @runners.conflict is none
  } else {
    identical(self, old self)
  }

  // Nothing that was typed is lost, and whoever was chosen still is.
  claim if ours.is_modified() { @runners.text() == ours.text() }
  claim identical(@workout, old @workout)
  claim (old @chosen_name) is none or @chosen_name == old @chosen_name

  if @runners.had_file and file_text == @runners.clean { return :nothing_new }
  if @runners.is_modified() and file_text != @runners.text() { return :held_back }

  was_shown = @shown_runner()?.name

  // This leaves nothing to undo, or Ctrl-Z and Ctrl-S would overwrite the change with no warning.
  @runners = Document.new(file_text)

  // If nobody has been chosen yet, whoever was on the screen counts as chosen.
  chosen = @chosen_name else was_shown else return :updated(none)
  gone = who_is_gone(@roster(), chosen, was_shown)
  @chosen_name = chosen
  :updated(gone)
}

// Returns who's gone, if a pick-up of this roster puts a new stand-in, or nobody, on the screen.
// `was_shown` is whoever was there before it, who may only have stood in for the chosen runner.
fn who_is_gone(roster: Roster, chosen: Str, was_shown: Text?) -> Text? {
  if roster.has(chosen) { return none }
  if was_shown is some(name) and not roster.has(name) { return name }

  stand_in = try roster.runners.first()
  is_same_stand_in = was_shown is some(name) and stand_in.is_called(name)
  if is_same_stand_in { none } else { chosen }
}

// Puts what the look found ahead of whatever the key has to say.
pub fn App.report(edit self, look: Look) {
  news = match look {
    :nothing_new => return
    :updated(_) => "Runners updated."
    :held_back => "Runners not updated: unsaved changes."
    :unreadable => "Can't read the runners."
  }

  message = if @notice is some(:done(rest) | :failed(rest)) { "{news} {rest}" } else { news }
  went_well = look is :updated(_) and @notice is not some(:failed(_))
  @notice = if went_well { :done(message) } else { :failed(message) }
}

// It's the runner with this name, or else the first. With no runners, no pace or result is made up.
spec fn is_chosen(runner: Runner, runners: [Runner], chosen_name: Text?) -> Bool {
  if runners.is_empty() { return runner.paces.is_empty() and runner.results.is_empty() }
  name = chosen_name else return runner == runners[0]
  key = unicode.name_key(name)
  if runners.any(other => unicode.name_key(other.name) == key) {
    runners.has(runner) and unicode.name_key(runner.name) == key
  } else {
    runner == runners[0]
  }
}
