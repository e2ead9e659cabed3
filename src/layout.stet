// Where the parts of a workout are in its text. These definitions are only for claims.
import ./source { Span }
import ./workout { Item, Repeat, WrittenLength }

pub type PartKind = leg | rung | repeat

// Whether the items have a part of this kind with these words, however deep it is.
pub spec fn has_part(items: [Item], kind: PartKind, words: Span) -> Bool {
  any item in items { is_part_of(item, kind, words) }
}

pub spec fn is_part_of(item: Item, kind: PartKind, words: Span) -> Bool {
  match item {
    :leg(leg) => kind == :leg and words == leg.words
    :repeat(repeat) => kind == :repeat and words == repeat.words
      or kind == :rung and (any rung in rungs_of(repeat) { words == rung.words })
      or has_part(repeat.work, kind, words)
      or has_part(repeat.between, kind, words)
  }
}

// Each part has words of its own, inside those of the repeat that it's in.
pub spec fn is_laid_out(items: [Item]) -> Bool {
  (every item in items { is_item_laid_out(item) }) and every i, first in items {
    every j, second in items { i == j or are_apart(words_of(first), words_of(second)) }
  }
}

pub spec fn is_item_laid_out(item: Item) -> Bool {
  match item {
    :leg(leg) => leg.words.start < leg.words.end
      and if leg.length is some(own) { is_inside(own.words, leg.words) }
    :repeat(repeat) => repeat.words.start < repeat.words.end
      and are_rungs_laid_out(rungs_of(repeat), repeat.words)
      and is_laid_out(repeat.work)
      and is_laid_out(repeat.between)
      and (every inner in repeat.work { is_in_body(words_of(inner), repeat) })
      and (every inner in repeat.between { is_in_body(words_of(inner), repeat) })
      and every work in repeat.work {
        every recovery in repeat.between { are_apart(words_of(work), words_of(recovery)) }
      }
  }
}

// The rungs of a range such as "1 to 3 km by 1" all have the same words.
pub spec fn are_rungs_laid_out(rungs: [WrittenLength], ladder: Span) -> Bool {
  every rung in rungs {
    is_inside(rung.words, ladder) and every other in rungs {
      other.words == rung.words or are_apart(other.words, rung.words)
    }
  }
}

// A ladder's body comes after its rungs, and can touch the last, as in "1:00-2:00hard".
pub spec fn is_in_body(words: Span, repeat: Repeat) -> Bool {
  is_inside(words, repeat.words)
    and every rung in rungs_of(repeat) { rung.words.end <= words.start }
}

pub spec fn is_inside(inner: Span, outer: Span) -> Bool {
  outer.start <= inner.start < inner.end <= outer.end
}

// No caret touches both.
pub spec fn are_apart(a: Span, b: Span) -> Bool { a.end < b.start or b.end < a.start }

pub spec fn words_of(item: Item) -> Span {
  match item {
    :leg(leg) => leg.words
    :repeat(repeat) => repeat.words
  }
}

pub spec fn rungs_of(repeat: Repeat) -> [WrittenLength] {
  if repeat.rounds is :ladder(rungs) { rungs } else { [] }
}

pub proof fn parts_are_inside(item: Item, kind: PartKind, words: Span) {
  about is_part_of(item, kind, words)

  require is_item_laid_out(item) and is_part_of(item, kind, words)

  claim is_inside(words, words_of(item))

  if item is :repeat(repeat) {
    prove every inner in repeat.work {
      if is_part_of(inner, kind, words) { is_inside(words, words_of(inner)) }
    } by {
      parts_are_inside(inner, kind, words)
    }

    prove every inner in repeat.between {
      if is_part_of(inner, kind, words) { is_inside(words, words_of(inner)) }
    } by {
      parts_are_inside(inner, kind, words)
    }
  }
}
