// Efforts, lengths and paces, and the conversion between distance and time.

// From the lightest to the hardest. A runner stands still during a rest, so it has no pace.
pub type Effort = rest | walk | easy | steady | tempo | hard | sprint

// This is far beyond any workout. It's only here so that the arithmetic can't overflow.
pub const max_amount = 999_999_999

pub type Amount = Int where 1 <= it <= max_amount

// How long a step is, as the coach wrote it.
pub type Length = meters(Amount) | seconds(Amount)

pub table PaceUnit | millimeters: Int {
  km               | 1_000_000
  mi               | 1_609_344
}

// A pace is written as minutes and seconds, so it's under an hour.
pub type PaceSeconds = Int where 1 <= it < 3600

// A pace keeps the unit that it was written in, so that an estimate is rounded only once.
pub data Pace { seconds: PaceSeconds, per: PaceUnit }

// A distance and the time that it takes. Unlike a Pace, it can hold a race's pace unrounded.
pub data Speed { meters: Amount, seconds: Amount }

// A number of seconds or meters, and how far it can be trusted. It's `unknown` if it needs a pace
// that the runner doesn't have.
pub type Figure = exact(Size) | estimated(Size) | unknown

// A target's pace as it's shown, to the nearest second.
pub data PaceFigure { seconds: Figure, per: PaceUnit }

// Returns the effort that a lower-case word names.
pub fn Effort.from_word(word: Str) -> Effort? {
  if word == "jog" { :easy } else { Effort.from_name(word) }
}

// A mile isn't a whole number of meters, but a thousand miles are.
pub fn Pace.speed(self) -> Speed {
  claim result.seconds * @per.millimeters == result.meters * 1000 * @seconds

  Speed { meters: @per.millimeters, seconds: 1000 * @seconds }
}

pub fn Speed.seconds_for(self, meters: Amount) -> Size {
  // It's within half a second of the true time.
  claim 2 * (result * @meters - meters * @seconds).abs() <= @meters

  nearest(meters * @seconds, @meters)
}

pub fn Speed.meters_in(self, seconds: Amount) -> Size {
  // It's within half a meter of the true distance.
  claim 2 * (result * @seconds - seconds * @meters).abs() <= @seconds

  nearest(seconds * @meters, @seconds)
}

// Returns the seconds that a km or a mile takes.
pub fn Speed.seconds_per(self, unit: PaceUnit) -> Size {
  // It's within half a second of the true pace.
  claim 2 * (result * 1000 * @meters - unit.millimeters * @seconds).abs() <= 1000 * @meters

  nearest(unit.millimeters * @seconds, 1000 * @meters)
}

pub fn Pace.text(self) -> Text { "{clock_text(@seconds)}/{@per.name}" }

// Divides, and rounds a half up.
pub fn nearest(numerator: Size, denominator: Size) -> Size {
  require denominator > 0

  (2 * numerator + denominator) / (2 * denominator)
}

pub fn Figure.amount(self) -> Size? {
  match self {
    :exact(amount) | :estimated(amount) => amount
    :unknown => none
  }
}

// Returns a time such as "2:00", "~1:05:30" or "?".
pub fn Figure.time_text(self) -> Text {
  claim is_marked(result, self)

  @marked(clock_text)
}

// Returns a distance such as "800 m", "~1,250 m" or "?".
pub fn Figure.distance_text(self) -> Text {
  claim is_marked(result, self)

  @marked(meters => "{meters.with_commas()} m")
}

// Returns a pace such as "4:00/km", "~7:43/mi" or "?".
pub fn PaceFigure.text(self) -> Text {
  claim is_marked(result, @seconds)

  @seconds.marked(seconds => "{clock_text(seconds)}/{@per.name}")
}

// An estimate always has its mark, and nothing else does.
spec fn is_marked(text: Str, figure: Figure) -> Bool {
  text.starts_with("~") == (figure is :estimated(_)) and (text == "?") == (figure is :unknown)
}

// Every figure that's shown or exported comes through here, so that no estimate loses its mark.
fn Figure.marked(self, format: fn(Size) -> Text) -> Text {
  match self {
    :exact(amount) => format(amount)
    :estimated(amount) => "~{format(amount)}"
    :unknown => "?"
  }
}

pub fn clock_text(seconds: Size) -> Text {
  if seconds < 3600 { return "{seconds / 60}:{(seconds % 60).zero_pad(2)}" }
  "{seconds / 3600}:{(seconds / 60 % 60).zero_pad(2)}:{(seconds % 60).zero_pad(2)}"
}
