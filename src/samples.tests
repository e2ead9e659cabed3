// The runners, workouts and numbers that the tests of several modules share.
import ./plan { Plan, StepLimit }
import ./runners { Roster }
import ./shorthand

// Each runner has one line, so a figure for a name is from here unless the test writes its own.
// Most tests use Ann, or Ann and Ben.
pub const ann = "Ann: easy 5:40/km, hard 4:30/km, 5k in 20:00"
pub const ben = "Ben: easy 6:00/km, 5k in 25:00"
pub const ann_and_ben = "{ann}\n{ben}"

// Cy has no results.
pub const cy = "Cy: easy 6:00/km, hard 4:30/km"

// Eve's paces make round figures, such as 250 m in a minute.
pub const eve = "Eve: easy 6:00/km, tempo 4:30/km, hard 4:00/km, 5k in 20:50"

// Flo has two results to predict from.
pub const flo = "Flo: easy 5:40/km, hard 4:05/km, 5k in 20:00, half in 1:33:00"

// Gus and Hal have paces per mile. Gus has no results, and Hal has no hard pace.
pub const gus = "Gus: easy 8:00/mi, hard 6:00/mi"
pub const hal = "Hal: easy 9:00/mi, 10 km in 50:00"

pub const intervals = "5 x 1 km @ 5k pace"

// `runner` is a line of the runners' file.
pub fn plan_for(runner: Str, text: Str, limit: StepLimit = 50) -> Plan {
  Plan.new(shorthand.parse(text), Roster.parse(runner).runners[0], limit)
}

pub type Group = Int where 0 <= it <= 9999
pub type Groups = List<Group> where 2 <= it.size <= 3

// Joins the groups of digits with commas, in each of several ways. Returns none if that's just how
// a number is written with commas between its thousands.
pub fn each_with_odd_commas(groups: Groups) -> Text? {
  (width, decimals) = (each(1, 3), each("", ".5", ".5,000"))
  whole = groups.map(group => group.zero_pad(width)).join(",")
  is_well_written = whole.replace(",", "").to_int()?.with_commas() == whole
  if is_well_written and not decimals.has(',') { none } else { whole + decimals }
}
