// A workout as it's written, and the steps that it unfolds into.
import ./measure { Amount, Effort, Length }
import ./source { Span }
import ./target { Target }

// A short line can stand for billions of steps, and it's unfolded again at every key. So unfolding
// stops at the step after this many, which is enough to tell that there were more.
pub const max_steps = 10_000

// Each part of a workout has the `words` that it was read from.
pub type Item = leg(Leg) | repeat(Repeat)

// One stretch at one effort. It only lacks a length inside a ladder, where it takes the rung's.
pub data Leg { effort: Effort, length: WrittenLength?, target: Target? = none, words: Span }

pub data WrittenLength { value: Length, words: Span }

// Each round has the `work`. The recovery in `between` follows every round but the last.
pub data Repeat { rounds: Rounds, work: List<Item>, between: List<Item>, words: Span }
  // Every round has a step, so even a billion rounds soon reach `max_steps`.
  where work.size > 0

// A ladder is a repeat with a round for each of its rungs.
pub type Rounds = times(Amount) | ladder(List<WrittenLength>)

// Which round this is, counting from 1, of the innermost repeat.
pub data Round { number: Size, count: Size }

pub data Step { effort: Effort, length: WrittenLength, target: Target?, round: Round?, words: Span }

// What the repeats and ladders around an item tell it.
pub data Context { rung: WrittenLength? = none, round: Round? = none }

// Returns the steps in the order that they're run, as far as the one after `max_steps`.
pub fn unfold(items: [Item]) -> List<Step> {
  claim result == steps_of(items, Context {}).first_items(max_steps + 1)

  var steps = List<Step>()
  add_items(edit steps, items, Context {})
  steps
}

fn add_items(edit steps: List<Step>, items: [Item], context: Context) {
  require steps.size <= max_steps + 1
  claim steps == (old steps + steps_of(items, context)).first_items(max_steps + 1)

  for at, item in items {
    invariant steps == (old steps + steps_of(items[..at], context)).first_items(max_steps + 1)

    match item {
      :leg(leg) => if steps.size <= max_steps {
        steps.push(leg.step(context) else panic("a leg outside a ladder has a length"))
      }
      :repeat(repeat) => add_rounds(edit steps, repeat, context)
    }
  }
}

fn add_rounds(edit steps: List<Step>, repeat: Repeat, outer: Context) {
  require steps.size <= max_steps + 1
  claim steps
    == (old steps + first_rounds(repeat, round_count(repeat), outer)).first_items(max_steps + 1)

  count = repeat.rounds.count()
  for index in 0..count {
    invariant steps == (old steps + first_rounds(repeat, index, outer)).first_items(max_steps + 1)

    if steps.size > max_steps {
      proof later_rounds_only_add(repeat, index, count, outer)
      return
    }

    context = repeat.rounds.context(index, outer)
    add_items(edit steps, repeat.work, context)
    if index < count - 1 { add_items(edit steps, repeat.between, context) }
  }
}

pub fn Item.set_words(edit self, words: Span) {
  match edit self {
    :leg(leg) => leg.words = words
    :repeat(repeat) => repeat.words = words
  }
}

fn Rounds.count(self) -> Size {
  match self {
    :times(count) => count
    :ladder(rungs) => rungs.size
  }
}

fn Rounds.context(self, index: Int, outer: Context) -> Context {
  require 0 <= index < @count()

  rung = match self {
    :times(_) => outer.rung
    :ladder(rungs) => rungs[index]
  }

  Context { rung, round: Round { number: index + 1, count: @count() } }
}

fn Leg.step(self, context: Context) -> Step? {
  length = try (@length else context.rung)
  Step { effort: @effort, length, target: @target, round: context.round, words: @words }
}

// What the shorthand means, however many steps that comes to. These definitions call none of the
// code above, so that a slip there can't change them too.
pub spec fn steps_of(items: [Item], context: Context) -> [Step] {
  items.flat_map(item => match item {
    :leg(leg) => steps_of_leg(leg, context)
    :repeat(repeat) => first_rounds(repeat, round_count(repeat), context)
  })
}

// A leg's own length comes before a rung's.
pub spec fn steps_of_leg(leg: Leg, context: Context) -> [Step] {
  length = match (leg.length, context.rung) {
    (some(own), _) => own
    (none, some(rung)) => rung
    (none, none) => return []
  }

  [Step { effort: leg.effort, length, target: leg.target, round: context.round, words: leg.words }]
}

pub spec fn round_count(repeat: Repeat) -> Int {
  match repeat.rounds {
    :times(count) => count
    :ladder(rungs) => rungs.size
  }
}

// The steps of a repeat's first `done` rounds. A ladder's nth round has its nth rung, and any other
// repeat passes on the rung of the ladder around it.
pub spec fn first_rounds(repeat: Repeat, done: Int, outer: Context) -> [Step] {
  count = round_count(repeat)
  if not 1 <= done <= count { return [] }
  rung = if repeat.rounds is :ladder(rungs) { rungs[done - 1] } else { outer.rung }
  context = Context { rung, round: Round { number: done, count } }
  recovery = if done == count { [] } else { steps_of(repeat.between, context) }
  first_rounds(repeat, done - 1, outer) + steps_of(repeat.work, context) + recovery
}

proof fn later_rounds_only_add(repeat: Repeat, done: Int, later: Int, outer: Context) {
  require 0 <= done <= later <= round_count(repeat)
  claim first_rounds(repeat, done, outer).is_prefix_of(first_rounds(repeat, later, outer))
}

// Nobody is left jogging after their last effort: a repeat ends with the last leg of its work.
pub proof fn a_repeat_ends_with_its_work(repeat: Repeat, last: Leg, outer: Context) {
  require round_count(repeat) > 0
  require repeat.work.last() == :leg(last) and last.length is not none
  claim first_rounds(repeat, round_count(repeat), outer).last() is some(step)
    and step.words == last.words
    and step.effort == last.effort
    and step.length == last.length
    and step.target == last.target
}

// Nobody skips a rung or runs one twice: a ladder with one effort has a step for each, in order.
pub proof fn a_ladder_climbs_every_rung(
  ladder: Repeat,
  rungs: [WrittenLength],
  leg: Leg,
  done: Int,
  outer: Context,
) {
  require ladder.rounds is :ladder(written) and written == rungs and 0 <= done <= rungs.size
  require ladder.work == [:leg(leg)] and leg.length is none and ladder.between.is_empty()
  claim first_rounds(ladder, done, outer).size == done
  claim every at, step in first_rounds(ladder, done, outer) {
    step.length == rungs[at]
      and step.target == leg.target
      and step.round is some(round)
      and round.number == at + 1
      and round.count == rungs.size
  }
}
