// The editor's state. This module knows nothing about the screen or about files.
import unicode
import ./document { Document }
import ./plan { Plan, StepLimit }
import ./runners { Roster, Runner }
import ./shorthand
import ./workout { unfold }

// How the last command went. It's shown until the next key.
pub type Notice = done(Text) | failed(Text)

// Which text is being edited.
pub type Page = workout | runners

pub type Dialog = help | confirm_quit

// How a look at the runners' file went. A change is held back if it would lose unsaved changes.
// `gone` names a runner whose place has just gone to a stand-in.
pub type Look = nothing_new | updated(gone: Text?) | held_back | unreadable

// Only the texts are kept. The steps are worked out from them whenever they're needed, so they
// can't be stale.
pub data App {
  title: Text,
  workout: Document,
  runners: Document,
  limit: StepLimit,
  // The runner who was chosen. The first runner stands in while nobody has this name.
  runner_name: Text,
  page: Page = :workout,
  notice: Notice? = none,
  dialog: Dialog? = none,
}

// The first runner is chosen.
pub fn App.new(
  title: Str,
  take workout: Document,
  take runners: Document,
  limit: StepLimit,
) -> App {
  runner_name = Roster.parse(runners.text()).runners.first()?.name else ""
  App { title, workout, runners, limit, runner_name }
}

pub fn App.has_unsaved_changes(self) -> Bool { @workout.is_modified() or @runners.is_modified() }

pub fn App.has_warning(self) -> Bool { @workout.has_warning() or @runners.has_warning() }

pub fn App.document(self) -> edit Document {
  match @page {
    :workout => @workout
    :runners => @runners
  }
}

pub fn App.switch_page(edit self) {
  @page = if @page == :workout { :runners } else { :workout }
}

pub fn App.roster(self) -> Roster { Roster.parse(@runners.text()) }

pub fn App.plan(self) -> Plan {
  claim result.steps.map(paced => paced.step) == unfold(shorthand.parse(@workout.text()).items)
  claim result.mistakes == shorthand.parse(@workout.text()).mistakes and result.limit == @limit
  claim is_chosen(result.runner, @roster().runners, @runner_name)

  roster = @roster()
  runner = roster.runners.get(@runner_index(roster)) else Runner { name: "nobody" }
  Plan.new(shorthand.parse(@workout.text()), runner, @limit)
}

// Chooses the runner who is `places` further down the list, going round at its ends.
pub fn App.change_runner(edit self, places: Int) {
  roster = @roster()
  if roster.runners.is_empty() { return }
  index = (@runner_index(roster) + places).floor_mod(roster.runners.size)
  @runner_name = roster.runners[index].name
}

// Makes what the runners' file now holds the runners' text, unless that would lose what was typed.
pub fn App.pick_up_runners(edit self, file_text: Str) -> Look {
  spec ours = old @runners
  claim (result is :nothing_new) == (ours.had_file and file_text == ours.clean)
  claim if result is :held_back { ours.is_modified() }
  claim if result is :updated(_) {
    @runners.text() == file_text and not @runners.is_modified() and @runners.conflict is none
  } else {
    identical(self, old self)
  }

  // Nothing that was typed is lost, and whoever was chosen still is.
  claim if ours.is_modified() { @runners.text() == ours.text() }
  claim identical(@workout, old @workout)
  claim (old @runner_name).is_empty() or @runner_name == old @runner_name

  if @runners.had_file and file_text == @runners.clean { return :nothing_new }
  if @runners.is_modified() and file_text != @runners.text() { return :held_back }

  before = @roster()
  shown = before.runners.get(@runner_index(before))?.name

  // There was nobody to choose at the start, so whoever is on the screen counts as chosen.
  if @runner_name.is_empty() and shown is some(name) { @runner_name = name }

  // This leaves nothing to undo, or Ctrl-Z and Ctrl-S would overwrite the change with no warning.
  @runners = Document.new(file_text)
  :updated(@who_is_gone(shown))
}

// Returns who's gone, if their stand-in isn't the runner who was on the screen before.
fn App.who_is_gone(self, shown: Text?) -> Text? {
  roster = @roster()
  if @runner_name.is_empty() or roster.find(@runner_name) is not none { return none }
  name = shown else return if roster.runners.is_empty() { none } else { @runner_name }
  match roster.find(name) {
    none => name
    some(0) => none
    else => @runner_name  // The one on the screen only stood in, and is no longer first.
  }
}

// Puts what the look found ahead of whatever the key has to say.
pub fn App.report(edit self, look: Look) {
  news = match look {
    :nothing_new => return
    :updated(_) => "Runners updated."
    :held_back => "Runners not updated: unsaved changes."
    :unreadable => "Can't read the runners."
  }

  message = if @notice is some(:done(rest) | :failed(rest)) { "{news} {rest}" } else { news }
  went_well = look is :updated(_) and @notice is not some(:failed(_))
  @notice = if went_well { :done(message) } else { :failed(message) }
}

fn App.runner_index(self, roster: Roster) -> Size { roster.find(@runner_name) else 0 }

// It's the runner with this name, or else the first. With no runners, no pace or result is made up.
spec fn is_chosen(runner: Runner, runners: [Runner], name: Str) -> Bool {
  key = unicode.name_key(name)
  if runners.is_empty() {
    runner.paces.is_empty() and runner.results.is_empty()
  } else if runners.any(other => unicode.name_key(other.name) == key) {
    runners.has(runner) and unicode.name_key(runner.name) == key
  } else {
    runner == runners[0]
  }
}
