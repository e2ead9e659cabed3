// Reads a step's target.
//
//     target = ( "@" | "at" ) pace
import ./measure { Effort, Pace }
import ./quantity { check_is_runnable, read_pace }
import ./source { Line, Mistake }

pub type Goal = pace(Pace)

// Every step that a repeat unfolds into shares the one copy of what was typed.
pub data Target { goal: Goal, typed: Frozen<Text> }

// The effort of a step that's written with only a target.
pub table Goal.effort(self) -> Effort { :pace(_) => :hard }

pub fn is_at_target(line: Line) -> Bool { line.is_at("@") or line.is_at("at") }

// Returns none if no target begins here.
pub fn read_target(edit line: Line) -> Target? {
  start = line.position
  if not line.eat("@") and not line.eat("at") { return none }

  pace = read_pace(edit line)
  words = line.words_since(start)
  check_is_runnable(pace.speed(), words)
  if is_at_target(line) {
    fail line.mistake("A step has one target. Write just one of these.")
  }

  Target { goal: :pace(pace), typed: Frozen.of(line.typed(words)) }
}
