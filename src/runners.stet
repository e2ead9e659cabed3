// Reads the runners with their paces and results, from lines such as "Ann: easy 5:40/km, 5k in
// 20:00".
import unicode
import ./measure { Amount, Effort, Pace, PaceUnit, Speed }
import ./quantity { check_is_runnable, read_pace, read_time, unit_named }
import ./race { Race, Results, read_race }
import ./source { Line, Mistake, Span, each_line }

// A runner only needs paces for the efforts that their workouts use.
pub data Runner { name: Text, paces: Map<Effort, Pace> = Map(), results: Results = Map() }

pub data Roster { runners: List<Runner> = [], mistakes: List<Mistake> = [] }

data RaceResult { race: Race, seconds: Amount, words: Span }

// The unit for a pace that wasn't written, which is that of the runner's first.
pub fn Runner.pace_unit(self) -> PaceUnit { @paces.values().first()?.per else :km }

pub fn Runner.is_called(self, name: Str) -> Bool {
  unicode.name_key(@name) == unicode.name_key(name)
}

pub fn Roster.parse(text: Str) -> Roster {
  var roster = Roster {}, name_keys = Set<Text>()
  each_line(text, (line, offset) => {
    if Line.of(line, offset) is none { return }
    roster.add_line(line, offset, edit name_keys) catch mistake { roster.mistakes.push(mistake) }
  })

  roster
}

// Returns the position of the runner with this name, whatever its capitals.
pub fn Roster.find(self, name: Str) -> Size? {
  key = unicode.name_key(name)
  @runners.find_where(runner => unicode.name_key(runner.name) == key)
}

pub fn Roster.has(self, name: Str) -> Bool { @find(name) is not none }

fn Roster.add_line(edit self, line: Str, offset: Size, edit name_keys: Set<Text>) {
  (before_colon, after_colon) = line.cut(':')
  name = unicode.trim(before_colon.trim_prefix("\u{feff}"))
  words = Span { start: offset, end: offset + max(before_colon.size, 1) }
  entries = after_colon else fail no_name(words)
  if not colon_ends_name(name, entries) { fail no_name(words) }

  // An export's file is named after the runner.
  if name.has('/') or name.has('\\') {
    fail Mistake { words, message: "A name can't have a slash." }
  }

  key = unicode.name_key(name)
  if name_keys.has(key) {
    fail Mistake { words, message: "Another runner has this name." }
  }

  name_keys.add(key)

  var runner = Runner { name }
  if Line.of(entries, offset + before_colon.size + 1) is some(tokens) {
    read_entries(tokens, edit runner, edit @mistakes)
  }

  @runners.push(runner)
}

fn no_name(words: Span) -> Mistake {
  Mistake { words, message: "Begin with a name and a colon, as in Ann: easy 5:40/km" }
}

// Returns whether a line's first colon ends a name, given the trimmed text before it and the rest.
// If the name's own colon was forgotten, the first is in a time, as in "Ann easy 5:40/km".
fn colon_ends_name(name: Str, rest: Str) -> Bool {
  if name.is_empty() { return false }
  may_be_in_time = name.bytes is [.., '0'..='9'] and rest.bytes is ['0'..='9', ..]
  if not may_be_in_time { return true }

  // A name may end in a digit too, and is known by the result after it: "Group 2:5k in 20:00".
  entries = Line.of(rest, 0) else return false

  // A time's seconds and the next entry can pass for a result: "Ann 5k in 20:30,800 m in 2:30".
  // So two digits and a comma have to begin a good one, as in "Group 2:10,000 m in 40:00".
  may_be_seconds_and_comma = rest.bytes is ['0'..='9', '0'..='9', ',', ..]
  if may_be_seconds_and_comma { is_at_good_result(entries) } else { looks_like_result(entries) }
}

// Any number will do. A mistake in it is found later, and only loses that result.
fn looks_like_result(line: Line) -> Bool {
  line.unread() is [distance, unit, word, ..]
    and distance.kind == :number
    and unit_named(unit.text) is not none
    and word.text == "in"
}

fn is_at_good_result(take line: Line) -> Bool {
  (read_result(edit line) is not none) catch _ { false }
}

fn read_entries(take line: Line, edit runner: Runner, edit mistakes: List<Mistake>) {
  while not line.is_at_end() {
    // A colon between two digits is part of a number. Any other may end a second runner's name,
    // which could begin anywhere in this entry, so nothing from here on is known to be this one's.
    if line.rest_of_part(in_brackets: false).any(token => token.text == ":") {
      message = "Each runner needs a line of their own. Put any note after a #."
      mistakes.push(Mistake { words: line.unread_words(), message })
      return
    }

    read_entry(edit line, edit runner) catch mistake {
      mistakes.push(mistake)
      line.skip_to_comma(in_brackets: false)
    }

    _ = line.eat(",")
  }
}

fn read_entry(edit line: Line, edit runner: Runner) {
  run = read_result(edit line) else return read_effort_pace(edit line, edit runner)
  if runner.results.has(run.race) {
    fail Mistake {
      words: run.words,
      message: "This distance already has a result. Write just one.",
    }
  }

  runner.results[run.race] = run.seconds
}

// Returns none, having read nothing, if this entry doesn't begin with a race.
fn read_result(edit line: Line) -> RaceResult? {
  start = line.position
  race = try read_race(edit line)
  if not line.eat("in") {
    fail Mistake { words: line.words_since(start), message: "Write a result as 5k in 20:00." }
  }

  seconds = read_time(edit line)
  words = line.words_since(start)

  // What follows may be more of the time, and "half in 1 h 35 min" mustn't count as an hour.
  check_entry_ends(line)
  check_is_runnable(Speed { meters: race, seconds }, words)
  RaceResult { race, seconds, words }
}

fn read_effort_pace(edit line: Line, edit runner: Runner) {
  start = line.position
  effort = line.eat_word(Effort.from_word)
    else fail line.mistake("Expected walk, easy, steady, tempo, hard, sprint or 5k in 20:00.")
  words = line.words_since(start)
  if effort == :rest {
    fail Mistake { words, message: "A rest is standing still, and has no pace." }
  }

  if runner.paces.has(effort) {
    fail Mistake { words, message: "This effort already has a pace." }
  }

  // Unlike a result's time, a pace can't go on after its unit. So it's kept whatever follows.
  runner.paces[effort] = read_pace(edit line)
  check_entry_ends(line)
}

fn check_entry_ends(line: Line) {
  if not line.is_at_end() and not line.is_at(",") { fail line.mistake("Expected a comma.") }
}
