// Follows a step back to the item that it was unfolded from.
part of caret

// Whether the item could give this step. `has_rung` says that the step's length is that of a rung
// of the nearest ladder around the item.
spec fn gives(item: Item, step: Step, has_rung: Bool) -> Bool {
  match item {
    :leg(leg) => step.words == leg.words and (leg.length == step.length or has_rung)
    :repeat(repeat) => {
      has_inner_rung = has_rung_in(repeat, step, has_rung)
      (any inner in repeat.work { gives(inner, step, has_inner_rung) })
        or (any inner in repeat.between { gives(inner, step, has_inner_rung) })
    }
  }
}

spec fn has_rung_in(repeat: Repeat, step: Step, has_outer_rung: Bool) -> Bool {
  if repeat.rounds is :ladder(rungs) { rungs.has(step.length) } else { has_outer_rung }
}

proof fn an_item_gives_it(items: [Item], context: Context, step: Step, has_rung: Bool) {
  require steps_of(items, context).has(step) and (context.rung != step.length or has_rung)
  claim any item in items { gives(item, step, has_rung) }

  prove every item in items {
    if item is :repeat(repeat) and first_rounds(repeat, round_count(repeat), context).has(step) {
      gives(item, step, has_rung)
    }
  } by {
    if item is :repeat(repeat) {
      a_round_gives_it(repeat, round_count(repeat), context, step, has_rung)
    }
  }
}

proof fn a_round_gives_it(repeat: Repeat, done: Int, outer: Context, step: Step, has_rung: Bool) {
  require first_rounds(repeat, done, outer).has(step) and (outer.rung != step.length or has_rung)
  claim gives(:repeat(repeat), step, has_rung)

  rung = if repeat.rounds is :ladder(rungs) { rungs[done - 1] } else { outer.rung }
  context = Context { rung, round: Round { number: done, count: round_count(repeat) } }
  if first_rounds(repeat, done - 1, outer).has(step) {
    a_round_gives_it(repeat, done - 1, outer, step, has_rung)
  } else if steps_of(repeat.work, context).has(step) {
    an_item_gives_it(repeat.work, context, step, has_rung_in(repeat, step, has_rung))
  } else {
    an_item_gives_it(repeat.between, context, step, has_rung_in(repeat, step, has_rung))
  }
}

proof fn steps_are_inside(item: Item, step: Step, has_rung: Bool) {
  about gives(item, step, has_rung)

  require is_item_laid_out(item) and gives(item, step, has_rung)

  claim is_inside(step.words, words_of(item))
  claim has_rung or is_inside(step.length.words, words_of(item))

  if item is :repeat(repeat) {
    has_inner_rung = has_rung_in(repeat, step, has_rung)
    prove every inner in repeat.work {
      if gives(inner, step, has_inner_rung) {
        is_inside(step.words, words_of(inner))
          and (has_inner_rung or is_inside(step.length.words, words_of(inner)))
      }
    } by {
      steps_are_inside(inner, step, has_inner_rung)
    }

    prove every inner in repeat.between {
      if gives(inner, step, has_inner_rung) {
        is_inside(step.words, words_of(inner))
          and (has_inner_rung or is_inside(step.length.words, words_of(inner)))
      }
    } by {
      steps_are_inside(inner, step, has_inner_rung)
    }
  }
}

// `owner` has the part, and `giver` gives the step.
proof fn lights_its_own(
  owner: Item,
  kind: PartKind,
  words: Span,
  giver: Item,
  step: Step,
  has_rung: Bool,
) {
  require is_item_laid_out(owner) and is_part_of(owner, kind, words)
  require is_item_laid_out(giver) and gives(giver, step, has_rung)
  require owner == giver or are_apart(words_of(owner), words_of(giver))
  require not has_rung or step.length.words.start < step.length.words.end <= words_of(owner).start
  claim produces(words, step) == comes_from(step, kind, words)

  if owner == giver and owner is :repeat(repeat) {
    has_inner_rung = has_rung_in(repeat, step, has_rung)
    body = repeat.work + repeat.between
    prove every inner_owner in repeat.work {
      every inner_giver in body {
        if is_part_of(inner_owner, kind, words) and gives(inner_giver, step, has_inner_rung) {
          produces(words, step) == comes_from(step, kind, words)
        }
      }
    } by {
      lights_its_own(inner_owner, kind, words, inner_giver, step, has_inner_rung)
    }

    prove every inner_owner in repeat.between {
      every inner_giver in body {
        if is_part_of(inner_owner, kind, words) and gives(inner_giver, step, has_inner_rung) {
          produces(words, step) == comes_from(step, kind, words)
        }
      }
    } by {
      lights_its_own(inner_owner, kind, words, inner_giver, step, has_inner_rung)
    }
  }
}
