// Races, and a runner's times in them.
import ./measure { Amount, max_amount }
import ./quantity { Quantity, unit_named }
import ./source { Line, Mistake }

// A race is known by its distance in meters.
pub type Race = Int where 400 <= it <= 100_000

// The seconds that a runner took in each race.
pub type Results = Map<Race, Amount>

pub data RaceTime { seconds: Amount, is_predicted: Bool }

pub const half_marathon = 21_098

table race_named(word: Str) -> Race? {
  "mile"     => 1609
  "half"     => half_marathon
  "marathon" => 42_195
  else       => none
}

// Returns the time in this race of a runner with these results, or none if they have none.
pub fn race_time(results: Results, race: Race) -> RaceTime? {
  claim (result is none) == results.is_empty()

  // A result is never second-guessed, and a prediction is never passed off as one.
  claim if result is some(time) {
    time.is_predicted == not results.has(race)
      and if results.get(race) is some(run) { time.seconds == run }
  }

  claim if result is some(time) and time.is_predicted {
    every known, seconds in results {
      if is_nearest_race(known, results, race) { time.seconds == predict(known, seconds, race) }
    }
  }

  if results.get(race) is some(seconds) { return RaceTime { seconds, is_predicted: false } }
  known = try nearest_race(results, race)
  RaceTime { seconds: predict(known, results[known], race), is_predicted: true }
}

fn nearest_race(results: Results, race: Race) -> Race? {
  claim (result is none) == results.is_empty()
  claim if result is some(known) { results.has(known) and is_nearest_race(known, results, race) }

  results.keys().min_by(known => ((known - race).abs(), -known))
}

// Every other result is further from the race, or as far but shorter.
spec fn is_nearest_race(known: Int, results: Results, race: Int) -> Bool {
  every other, _ in results {
    (known - race).abs() < (other - race).abs()
      or (known - race).abs() == (other - race).abs() and other <= known
  }
}

// This is Riegel's formula.
fn predict(known: Race, seconds: Amount, wanted: Race) -> Amount {
  exact = F64(seconds) * (F64(wanted) / F64(known)).pow(1.06)
  exact.round().to_int(1, max_amount) else panic("a result's pace is one that can be run")
}

// Returns none, having read nothing, if there's no race's name or distance here.
pub fn read_race(edit line: Line) -> Race? {
  if line.eat_word(race_named) is some(race) { return race }

  start = line.position
  number = try line.eat_number()
  unit = line.eat_word(unit_named)
  if unit?.dimension != :distance or number.is_clock() {
    line.position = start
    return none
  }

  if Quantity.of(number, unit).length() is :meters(meters) and Race.of(meters) is some(race) {
    return race
  }

  fail Mistake { words: line.words_since(start), message: "Write a race from 400 m to 100 km." }
}
