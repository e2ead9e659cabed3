// Reads numbers with units, such as "1.5 km", "90 s", "1:30" and "5:40/km".
import ./measure { Amount, Length, Pace, PaceSeconds, PaceUnit, Speed, max_amount, nearest }
import ./numbers { clock_seconds, flaw_in_length, thousandths }
import ./source { Line, Mistake, Span, Token }

pub type Dimension = distance | time

// `thousandths` are of a meter or a second.
pub table Unit | dimension: Dimension | thousandths: Size {
  meter        | :distance            | 1000
  kilometer    | :distance            | 1_000_000
  mile         | :distance            | 1_609_344
  second       | :time                | 1000
  minute       | :time                | 60_000
  hour         | :time                | 3_600_000
}

pub table unit_named(word: Str) -> Unit? {
  "m" or "meter" or "meters" or "metre" or "metres" => :meter
  "k" or "km"                              => :kilometer
  "mi" or "mile" or "miles"                => :mile
  "s" or "sec" or "secs" or "second" or "seconds" => :second
  "min" or "mins" or "minute" or "minutes" => :minute
  "h" or "hr" or "hour" or "hours"         => :hour
  else                                     => none
}

// A distance or a time before it's rounded, in millionths of a meter or a second.
pub data Quantity { dimension: Dimension, millionths: Size, words: Span }

const million = 1_000_000

pub fn Quantity.of(number: Token, unit: Unit?) -> Quantity {
  words = number.words
  if number.is_clock() {
    if unit is not none and unit != :minute {
      fail Mistake { words, message: "A time such as 1:30 or 1:05:00 needs no unit." }
    }

    seconds = clock_seconds(number.text)
      else fail Mistake { words, message: "Write a time as 1:30 or 1:05:00." }
    return Quantity { dimension: :time, millionths: seconds * million, words }
  }

  known = unit else fail Mistake { words, message: "This needs a unit: m, km, mi, s, min or h." }
  if flaw_in_length(number.text, in_meters: known == :meter) is some(flaw) {
    fail Mistake { words, message: flaw.message }
  }

  value = thousandths(number.text) else fail too_large(words)
  exact = value * known.thousandths
  if exact > max_amount * million { fail too_large(words) }

  // No sensible number of miles is a whole number of meters, so only miles are rounded.
  if known != :mile and exact % million != 0 {
    fail Mistake { words, message: "This has to come to whole meters or seconds." }
  }

  Quantity { dimension: known.dimension, millionths: exact, words }
}

pub fn Quantity.length(self) -> Length {
  claim if succeeds { is_nearest(result, @dimension, @millionths) }

  amount = Amount.of(nearest(@millionths, million))
    else fail Mistake { words: @words, message: "A step needs at least a meter or a second." }

  match @dimension {
    :distance => :meters(amount)
    :time => :seconds(amount)
  }
}

// The length is the nearest meter or second, so a whole number of them is never changed.
pub spec fn is_nearest(length: Length, dimension: Dimension, millionths: Int) -> Bool {
  match length {
    :meters(amount) | :seconds(amount) => (length is :meters(_)) == (dimension == :distance)
      and -500_000 < amount * 1_000_000 - millionths <= 500_000
  }
}

// The unit has no default, since a pace per mile that's taken as per km still looks plausible.
pub fn read_pace(edit line: Line) -> Pace {
  not_a_pace = line.mistake("Expected a pace, as in 5:40/km or 9:05/mi.")
  number = line.eat_number() else fail not_a_pace
  clock = clock_seconds(number.text) else fail not_a_pace
  seconds = PaceSeconds.of(clock) else fail not_a_pace
  if not line.eat("/") { fail not_a_pace }
  per = line.eat_word(PaceUnit.from_name) else fail not_a_pace
  Pace { seconds, per }
}

// Reads the time that follows "in".
pub fn read_time(edit line: Line) -> Amount {
  not_a_time = line.mistake("Expected a time, such as 90 s, 1:30 or 1:33:00.")
  number = line.eat_number() else fail not_a_time
  unit = line.eat_word(unit_named)
  if unit is none and not number.is_clock() { fail not_a_time }
  :seconds(seconds) = Quantity.of(number, unit).length() else fail not_a_time
  seconds
}

// A target or a result beyond these limits is surely a slip, such as 1:35 for 1:35:00.
pub fn check_is_runnable(speed: Speed, words: Span) {
  claim succeeds == (90 * speed.meters <= 1000 * speed.seconds <= 20 * 60 * speed.meters)

  if 1000 * speed.seconds < 90 * speed.meters {
    fail Mistake {
      words,
      message: "This is faster than 1:30/km. Write a longer time, with hours as 1:35:00.",
    }
  }

  if 1000 * speed.seconds > 1200 * speed.meters {
    fail Mistake { words, message: "This is slower than 20:00/km. Write a shorter time." }
  }
}

fn too_large(words: Span) -> Mistake { Mistake { words, message: "This number is too large." } }
