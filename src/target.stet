// Reads a step's target.
//
//     target = ( "@" | "at" ) ( pace | race "pace" ) | "in" time
import ./measure { Amount, Effort, Length, Pace, Speed }
import ./quantity { check_is_runnable, read_pace, read_time }
import ./race { Race, half_marathon, read_race }
import ./source { Line, Mistake, Token }

// A `time` is in seconds, and is only on a step that has its own distance.
pub type Goal = pace(Pace) | race(Race) | time(Amount)

// Every step that a repeat unfolds into shares the one copy of what was typed.
pub data Target { goal: Goal, typed: Frozen<Text> }

// The effort of a step that's written with only a target.
pub fn Goal.effort(self) -> Effort {
  match self {
    :pace(_) | :time(_) => :hard
    :race(race) if race < 1500 => :sprint
    :race(race) if race <= 10_000 => :hard
    :race(race) if race <= half_marathon => :tempo
    :race(_) => :steady
  }
}

pub fn begins_target(token: Token) -> Bool { token.text is "@" | "at" | "in" }

pub fn is_at_target(line: Line) -> Bool { line.peek() is some(token) and begins_target(token) }

// Returns none if no target begins here. `length` is none for a step that takes a rung.
pub fn read_target(edit line: Line, length: Length?) -> Target? {
  if not is_at_target(line) { return none }

  start = line.position
  goal = if line.is_at("in") {
    read_time_goal(edit line, length)
  } else {
    read_pace_goal(edit line)
  }

  if is_at_target(line) {
    fail line.mistake("A step has one target. Write just one of these.")
  }

  Target { goal, typed: Frozen.of(line.typed(line.words_since(start))) }
}

fn read_time_goal(edit line: Line, length: Length?) -> Goal {
  some(:meters(meters)) = length
    else fail line.mistake("Write a pace, as in @ 4:00/km, or one distance, as in 400 m in 90 s.")

  start = line.position
  _ = line.eat("in")
  seconds = read_time(edit line)
  check_is_runnable(Speed { meters, seconds }, line.words_since(start))
  :time(seconds)
}

fn read_pace_goal(edit line: Line) -> Goal {
  start = line.position
  _ = line.eat("@") or line.eat("at")
  race = read_race(edit line)
  if race is some(meters) and line.eat("pace") { return :race(meters) }
  if race is not none or not line.is_at_clock() {
    fail Mistake {
      words: line.words_since(start),
      message: "Write a target as @ 5k pace, @ 4:00/km or in 90 s.",
    }
  }

  pace = read_pace(edit line)
  check_is_runnable(pace.speed(), line.words_since(start))
  :pace(pace)
}
