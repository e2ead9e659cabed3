// Reads the length of a step, or the lengths of a ladder's rungs.
//
//     lengths = quantity { "-" quantity } | quantity "to" quantity "by" quantity
//
// A number with no unit takes the next one that's written, as in "400-800 m". The size of a range's
// rise takes the one before it, as in "400 to 1200 m by 400". A time such as 1:30 needs none.
import ./quantity { Quantity, Unit, is_nearest, unit_named }
import ./source { Line, Mistake, Span, Token }
import ./workout { WrittenLength, max_steps }

data Written { number: Token, unit: Unit?, words: Span }

// Only a ladder has more than one length.
pub fn read_lengths(edit line: Line) -> List<WrittenLength> {
  start = line.position
  var written: List<Written> = [read_written(edit line)]
  if line.eat("to") { return read_range(edit line, written[0], start) }
  while line.eat("-") or line.eat("–") { written.push(read_written(edit line)) }

  var lengths = List<WrittenLength>(), giver = written.size - 1
  for index, rung in reverse written {
    if rung.unit is not none { giver = index }
    length = rung.rung_quantity(written[giver]).length()

    // A unit that earlier rungs take too isn't just this rung's word.
    is_shared = rung.unit is not none and awaits_unit(written[..index])
    words = if is_shared { rung.number.words } else { rung.words }
    lengths.push(WrittenLength { value: length, words })
  }

  lengths.reversed()
}

// Returns whether any of these rungs takes the next unit that's written after them.
fn awaits_unit(rungs: [Written]) -> Bool {
  for rung in reverse rungs {
    if rung.unit is not none { return false }
    if rung.needs_unit() { return true }
  }

  false
}

fn read_written(edit line: Line) -> Written {
  start = line.position
  number = line.eat_number() else fail line.mistake("Expected a length, as in 800 m or 2 min.")
  unit = line.eat_word(unit_named)
  Written { number, unit, words: line.words_since(start) }
}

fn Written.needs_unit(self) -> Bool { @unit is none and not @number.is_clock() }

// `shared_unit` is the one that's written elsewhere in the ladder.
fn Written.quantity(self, shared_unit: Unit?) -> Quantity {
  if @unit is none and shared_unit == :hour and @number.text.count(":") == 1 {
    fail Mistake { words: @number.words, message: "Beside hours, write 1:30 min or 1:30:00." }
  }

  Quantity.of(@number, if @needs_unit() { shared_unit } else { @unit })
}

// `giver` is the rung whose unit this one takes, if it needs one. In 400-800-1k, the first two
// surely aren't kilometers, but what they are would be a guess.
fn Written.rung_quantity(self, giver: Written) -> Quantity {
  quantity = @quantity(giver.unit)
  if @needs_unit()
      and giver.unit is some(:kilometer | :mile | :minute | :hour)
      and quantity.millionths > 10 * giver.quantity(none).millionths {
    fail Mistake { words: @words, message: "Give this rung its own unit, as in 400-800 m-1 km." }
  }

  quantity
}

fn read_range(edit line: Line, first: Written, start: Size) -> List<WrittenLength> {
  last = read_written(edit line)
  if not line.eat("by") {
    fail line.mistake("Say how it grows, as in 400 to 1200 m by 400.")
  }

  rise = read_written(edit line)
  range_rungs(
    first.rung_quantity(last),
    last.quantity(none),
    rise.quantity(last.unit),
    line.words_since(start),
  )
}

fn range_rungs(
  first: Quantity,
  last: Quantity,
  rise: Quantity,
  words: Span,
) -> List<WrittenLength> {
  // The rungs climb evenly from the first length to the last, in one kind of measure.
  claim if succeeds {
    first.dimension == last.dimension
      and first.dimension == rise.dimension
      and result.size >= 2
      and first.millionths + (result.size - 1) * rise.millionths == last.millionths
      and every index, rung in result {
        is_nearest(rung.value, first.dimension, first.millionths + index * rise.millionths)
      }
  }

  if first.dimension != last.dimension or rise.dimension != last.dimension {
    fail Mistake { words, message: "This ladder mixes distances and times." }
  }

  climb = last.millionths - first.millionths
  if climb <= 0 or rise.millionths == 0 {
    fail Mistake { words, message: "This ladder doesn't grow. To go down, write 1200-800-400 m." }
  }

  if climb % rise.millionths != 0 {
    fail Mistake { words, message: "This ladder's rungs don't land on its last length." }
  }

  count = climb / rise.millionths + 1
  if count > max_steps {
    fail Mistake { words, message: "This ladder has over {max_steps.with_commas()} rungs." }
  }

  // Each rung is rounded by itself, so a ladder in miles doesn't drift.
  var rungs = List<WrittenLength>()
  for index in 0..count {
    rung = Quantity { ..first, millionths: first.millionths + index * rise.millionths }
    rungs.push(WrittenLength { value: rung.length(), words })
  }

  rungs
}
