// Finds the steps that the words at the caret produce.
part proofs/caret

import ./layout {
  PartKind, are_apart, has_part, is_inside, is_item_laid_out, is_laid_out, is_part_of, words_of,
}
import ./source { Span }
import ./workout { Context, Item, Repeat, Round, Step, first_rounds, round_count, steps_of }

// Returns the smallest part of the workout that the caret is in or touches. That's a leg, a
// ladder's rung, or a whole repeat if the caret is on its count, a bracket or a gap.
pub fn words_at(items: [Item], caret: Size) -> Span? {
  claim if result is some(words) {
    words.start <= caret <= words.end and any kind: PartKind { has_part(items, kind, words) }
  }

  // No part that the caret touches is smaller. Where two meet at the caret, it's the first.
  claim if is_laid_out(items) {
    every kind: PartKind, part: Span {
      if has_part(items, kind, part) and part.start <= caret <= part.end {
        result is some(words) and (is_inside(words, part) or words.end == part.start)
      }
    }
  }

  for at, item in items {
    invariant every earlier in items[..at] {
      not words_of(earlier).start <= caret <= words_of(earlier).end
    }

    match item {
      :leg(leg) => if leg.words.touches(caret) { return leg.words }
      :repeat(repeat) => if repeat.words.touches(caret) {
        if repeat.rounds is :ladder(rungs)
            and rungs.first_where(rung => rung.words.touches(caret)) is some(rung) {
          return rung.words
        }

        return words_at(repeat.work, caret) else words_at(repeat.between, caret) else repeat.words
      }
    }
  }

  none
}

// Returns whether these words gave the step its effort or its length.
pub fn produces(words: Span?, step: Step) -> Bool {
  words is some(span) and (span.contains(step.words) or span.contains(step.length.words))
}

// A leg gives its steps their words, and a rung gives them their length. A repeat gives the steps
// of all the legs that are written in it.
spec fn comes_from(step: Step, kind: PartKind, words: Span) -> Bool {
  match kind {
    :leg => step.words == words
    :rung => step.length.words == words
    :repeat => is_inside(step.words, words)
  }
}

// A part lights every step that comes from it, and no other.
pub proof fn a_part_lights_its_own_steps(items: [Item], kind: PartKind, words: Span, step: Step) {
  require is_laid_out(items) and has_part(items, kind, words)
  require steps_of(items, Context {}).has(step)
  claim produces(words, step) == comes_from(step, kind, words)

  an_item_gives_it(items, Context {}, step, false)
  prove every owner in items {
    every giver in items {
      if is_part_of(owner, kind, words) and gives(giver, step, false) {
        produces(words, step) == comes_from(step, kind, words)
      }
    }
  } by {
    lights_its_own(owner, kind, words, giver, step, false)
  }
}

claim every step: Step { not produces(none, step) }
