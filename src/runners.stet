// Reads the runners with their paces and results, from lines such as "Ann: easy 5:40/km, 5k in
// 20:00".
import unicode
import ./measure { Effort, Pace, PaceUnit, Speed }
import ./quantity { check_is_runnable, read_pace, read_time, unit_named }
import ./race { Results, read_race }
import ./source { Line, Mistake, Span, each_line }

// A runner only needs paces for the efforts that their workouts use.
pub data Runner { name: Text, paces: Map<Effort, Pace> = Map(), results: Results = Map() }

pub data Roster { runners: List<Runner> = [], mistakes: List<Mistake> = [] }

// The unit for a pace that wasn't written, which is that of the runner's first.
pub fn Runner.pace_unit(self) -> PaceUnit { @paces.values().first()?.per else :km }

pub fn Roster.parse(text: Str) -> Roster {
  var roster = Roster {}, name_keys = Set<Text>()
  each_line(text, (line, offset) => {
    if Line.of(line, offset) is none { return }
    roster.add_line(line, offset, edit name_keys) catch mistake { roster.mistakes.push(mistake) }
  })

  roster
}

// Returns the position of the runner with this name, whatever its capitals.
pub fn Roster.find(self, name: Str) -> Size? {
  key = unicode.name_key(name)
  @runners.find_where(runner => unicode.name_key(runner.name) == key)
}

fn Roster.add_line(edit self, line: Str, offset: Size, edit name_keys: Set<Text>) {
  (before_colon, paces) = line.cut(':')
  name = unicode.trim(before_colon.trim_prefix("\u{feff}"))
  words = Span { start: offset, end: offset + max(before_colon.size, 1) }

  // If the colon is forgotten, the first one is in a pace, with digits on both sides.
  is_in_pace = name.bytes.last() is some('0'..='9')
    and paces?.get(0) is some('0'..='9')
    and not begins_with_result(paces else "")
  if paces is none or name.is_empty() or is_in_pace {
    fail Mistake { words, message: "Begin with a name and a colon, as in Ann: easy 5:40/km" }
  }

  // An export's file is named after the runner.
  if name.has('/') or name.has('\\') {
    fail Mistake { words, message: "A name can't have a slash." }
  }

  key = unicode.name_key(name)
  if name_keys.has(key) {
    fail Mistake { words, message: "Another runner has this name." }
  }

  name_keys.add(key)

  var runner = Runner { name }
  if Line.of(paces else "", offset + before_colon.size + 1) is some(tokens) {
    read_entries(tokens, edit runner, edit @mistakes)
  }

  @runners.push(runner)
}

// As in "Group 2:5k in 20:00".
fn begins_with_result(text: Str) -> Bool {
  var line = Line.of(text, 0) else return false

  // A comma here may follow a time, as in "Ann 5k in 20:30,800 m in 2:30". So it only counts as a
  // thousands comma in a good result, as in "Group 2:10,000 m in 40:00".
  if text.get(2) == ',' {
    var runner = Runner { name: "" }
    read_entry(edit line, edit runner) catch _ { return false }
    return true
  }

  // A mistake in the number is found later, and only loses that result.
  if not line.is_at_number() { return false }
  line.position += 1
  line.eat_word(unit_named) is not none and line.is_at("in")
}

fn read_entries(take line: Line, edit runner: Runner, edit mistakes: List<Mistake>) {
  while not line.is_at_end() {
    // A colon between two digits is part of a number. Any other may end a second runner's name,
    // which could begin anywhere in this entry, so nothing from here on is known to be this one's.
    if line.rest_of_part(in_brackets: false).any(token => token.text == ":") {
      message = "Each runner needs a line of their own. Put any note after a #."
      mistakes.push(Mistake { words: line.unread_words(), message })
      return
    }

    read_entry(edit line, edit runner) catch mistake {
      mistakes.push(mistake)
      line.skip_to_comma(in_brackets: false)
    }

    _ = line.eat(",")
  }
}

fn read_entry(edit line: Line, edit runner: Runner) {
  start = line.position
  race = read_race(edit line) else return read_effort_pace(edit line, edit runner)
  if not line.eat("in") {
    fail Mistake { words: line.words_since(start), message: "Write a result as 5k in 20:00." }
  }

  seconds = read_time(edit line)
  words = line.words_since(start)

  // This comes first, so that "half in 1 h 35 min" doesn't count as an hour.
  check_entry_ends(line)
  check_is_runnable(Speed { meters: race, seconds }, words)
  if runner.results.has(race) {
    fail Mistake { words, message: "This distance already has a result. Write just one." }
  }

  runner.results[race] = seconds
}

fn read_effort_pace(edit line: Line, edit runner: Runner) {
  start = line.position
  effort = line.eat_word(Effort.from_word)
    else fail line.mistake("Expected walk, easy, steady, tempo, hard, sprint or 5k in 20:00.")
  words = line.words_since(start)
  if effort == :rest {
    fail Mistake { words, message: "A rest is standing still, and has no pace." }
  }

  if runner.paces.has(effort) {
    fail Mistake { words, message: "This effort already has a pace." }
  }

  runner.paces[effort] = read_pace(edit line)
  check_entry_ends(line)
}

fn check_entry_ends(line: Line) {
  if not line.is_at_end() and not line.is_at(",") { fail line.mistake("Expected a comma.") }
}
