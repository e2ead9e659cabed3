// The sentences that describe a plan.
import ./plan { Plan }
import ./source { Mistake }
import ./workout { Step, max_steps }

// Returns a line such as "~18:48, ~4,199 m, 7 steps".
pub fn totals(plan: Plan) -> Text {
  if plan.is_cut_short() {
    return "Over {max_steps.with_commas()} steps, too many to add up"
  }

  steps = plan.steps.size.with_noun("step", "steps")
  "{plan.seconds.time_text()}, {plan.meters.distance_text()}, {steps}"
}

// Returns a text such as "2/4", or nothing for a step that isn't in a repeat.
pub fn round(step: Step) -> Text {
  if step.round is some(place) { "{place.number}/{place.count}" } else { "" }
}

pub fn mistake(found: Mistake, text: Str) -> Text {
  "Line {found.words.line_number(text)}: {found.message}"
}

// `text` is the shorthand that the plan was read from.
pub fn overflow(plan: Plan, text: Str) -> Text? {
  index = try plan.overflow()
  step = plan.steps[index].step
  line = step.words.line_number(text)
  place = if step.round is some(each) { ", round {each.number} of {each.count}" } else { "" }
  "Line {line}{place}: step {index + 1} overflows the watch, which holds {plan.limit}."
}

pub fn missing_paces(plan: Plan) -> Text? {
  missing = plan.missing_paces()
  if missing.is_empty() { return none }
  "There's no {missing.map(effort => effort.name).join(" or ")} pace for {plan.runner.name}."
}

pub fn missing_result(plan: Plan, has_runners: Bool) -> Text? {
  if not plan.needs_result() { return none }
  if not has_runners {
    return "A race pace needs a runner with a result, as in Ann: 5k in 20:00"
  }

  "{plan.runner.name} needs a result for a race pace, such as 5k in 20:00."
}
