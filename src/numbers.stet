// What a number may look like, and what it's worth. A number is digits with any points, colons and
// commas between them, as in 1.5, 1:30 and 1,200.
//
// A number is taken whole before it's judged, so that no piece of one that's refused can count.
// `flaw` has the rule for every number, and `flaw_in_length` the further rules for one with a unit.
import scan
import ./measure { max_amount }

pub table Flaw          | message: Str {
  misplaced_comma       | "A comma is only for thousands. Write 1,200 or 0.4."
  comma_outside_meters  | "Only meters take a comma. Write 1500 with none, or 1.5 with a point."
  comma_in_large_meters | "From 100,000 m, leave out the comma. For two steps, write 400-800 m."
  point_in_meters       | "Meters take no point. Write 1000 m or 1,000 m, or use km."
  too_many_decimals     | "Write a number with at most three decimals."
}

const digits = ascii_set("0123456789")

// Moves past the number that begins here, and returns whether there was one.
pub fn skip_number(edit input: scan.Scanner) -> Bool {
  if input.eat_while(digits).is_empty() { return false }

  var has_colon = false
  while input.rest.bytes is [mark, '0'..='9', ..] {
    // A comma after a time such as 1:30 always separates.
    is_in_number = mark is '.' | ':' or mark == ',' and not has_colon
    if not is_in_number { break }
    if input.next() == ':' { has_colon = true }
    input.skip_while(digits)
  }

  true
}

// Returns whether a number is meant as a time such as 1:30, even if it's a bad one.
pub fn is_clock(number: Str) -> Bool { number.has(':') }

// Wherever a number stands, a comma has to be between its thousands, unlike those in 7,5 and 0,400.
pub fn flaw(number: Str) -> Flaw? {
  (first, some(_)) = number.cut(',') else return none
  (whole, decimals) = number.cut('.')
  is_misplaced = first.size > 3
    or first.starts_with("0")
    or (decimals else "").has(',')
    or whole.split(',').list()[1..].any(group => group.size != 3 or is_clock(group))
  if is_misplaced { :misplaced_comma } else { none }
}

// Returns what's wrong with a number as a length, given that it's no clock and has no `flaw`.
pub fn flaw_in_length(number: Str, in_meters: Bool) -> Flaw? {
  (whole, decimals) = number.cut('.')

  // The comma is likely a decimal point in 1,500 km, and likely parts two steps in 400,800 m.
  if whole.has(',') and not in_meters { return :comma_outside_meters }
  if whole.has(',') and whole.size > "99,999".size { return :comma_in_large_meters }

  // Much of Europe writes a thousand as 1.000.
  places = decimals else return none
  if in_meters { return :point_in_meters }
  if places.size > 3 or places.has('.') { :too_many_decimals } else { none }
}

// Returns none if the number has a point or a colon, or is too large for an Int.
pub fn whole_value(number: Str) -> Int? { number.replace(",", "").to_int() }

// Returns the thousandths in a number that has no flaw as a length, or none if it's too large.
pub fn thousandths(number: Str) -> Size? {
  (whole, decimals) = number.cut('.')
  value = try whole_value("{whole}{(decimals else "").pad_end(3, '0')}")
  if value <= max_amount * 1000 { value } else { none }
}

// Returns the seconds in a time such as "1:30" or "1:05:00".
pub fn clock_seconds(number: Str) -> Int? {
  parts = number.split(':').list()
  if not 2 <= parts.size <= 3 { return none }

  var seconds = 0
  for index, part in parts {
    value = try part.to_int()
    if value > max_amount or index > 0 and (part.size != 2 or value >= 60) { return none }
    seconds = seconds * 60 + value
  }

  if seconds <= max_amount { seconds } else { none }
}
