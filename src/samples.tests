// What the tests of several modules share.
import ./plan { Plan, StepLimit }
import ./runners { Roster }
import ./shorthand

pub const roster_text =
  "Ann: easy 6:00/km, tempo 4:30/km, hard 4:00/km, 5k in 20:50\nBen: easy 8:00/mi, hard 6:00/mi"

pub fn plan_for_ann(text: Str, limit: StepLimit = 50) -> Plan {
  Plan.new(shorthand.parse(text), Roster.parse(roster_text).runners[0], limit)
}

pub const racers_text = """
  Ann: easy 5:40/km, hard 4:05/km, 5k in 20:00, half in 1:33:00
  Ben: easy 9:00/mi, 10 km in 50:00
  Cy: easy 6:00/km, hard 4:30/km
  """

pub fn plan_for(name: Str, text: Str, runners: Str = racers_text) -> Plan {
  roster = Roster.parse(runners)
  index = roster.find(name) else panic("{name} is a runner")
  Plan.new(shorthand.parse(text), roster.runners[index], limit: 50)
}

pub type Group = Int where 0 <= it <= 9999
pub type Groups = List<Group> where 2 <= it.size <= 3

// Joins the groups of digits with commas, in each of several ways. Returns none if that's just how
// a number is written with commas between its thousands.
pub fn each_with_odd_commas(groups: Groups) -> Text? {
  (width, decimals) = (each(1, 3), each("", ".5", ".5,000"))
  whole = groups.map(group => group.zero_pad(width)).join(",")
  is_well_written = whole.replace(",", "").to_int()?.with_commas() == whole
  if is_well_written and not decimals.has(',') { none } else { whole + decimals }
}
