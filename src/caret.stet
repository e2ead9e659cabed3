// Finds the steps that the words at the caret produce.
import ./source { Span }
import ./workout { Item, Step }

// Returns the smallest part of the workout that the caret is in or touches. That's a leg, a
// ladder's rung, or a whole repeat if the caret is on its count, a bracket or a gap.
pub fn words_at(items: [Item], caret: Size) -> Span? {
  for item in items {
    match item {
      :leg(leg) => if leg.words.touches(caret) { return leg.words }
      :repeat(repeat) => if repeat.words.touches(caret) {
        if repeat.rounds is :ladder(rungs)
            and rungs.first_where(rung => rung.words.touches(caret)) is some(rung) {
          return rung.words
        }

        return words_at(repeat.work, caret) else words_at(repeat.between, caret) else repeat.words
      }
    }
  }

  none
}

// Returns whether these words gave the step its effort or its length.
pub fn produces(words: Span?, step: Step) -> Bool {
  words is some(span) and (span.contains(step.words) or span.contains(step.length.words))
}
