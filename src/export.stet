// Writes the numbered sequence that a watch would follow.
import unicode
import ./measure { Figure }
import ./plan { PacedStep, Plan }
import ./wording

pub table Refusal | message: Str {
  has_mistakes    | "it has a mistake"
  overflows       | "it's too long for the watch"
  is_empty        | "it has no steps"
}

pub fn sequence(plan: Plan, title: Str) -> Text {
  // Only a whole workout that the watch can hold is exported, and every such workout is.
  claim succeeds == (plan.mistakes.is_empty() and 1 <= plan.steps.size <= plan.limit)

  if not plan.mistakes.is_empty() { fail Refusal.has_mistakes }
  if plan.overflow() is not none { fail Refusal.overflows }
  if plan.steps.is_empty() { fail Refusal.is_empty }

  var rows: List<List<Text>> = [["Step", "Effort", "Until", "Distance", "Time", "Pace", "Round"]]
  for index, paced in plan.steps { rows.push(step_row(plan, index + 1, paced)) }
  rows.push(["", "Total", "", plan.meters.distance_text(), plan.seconds.time_text(), "", ""])

  steps = unicode.format_table(rows, [:right, :left, :right, :right, :right, :right, :left])
  missing = if wording.missing_paces(plan) is some(sentence) { "? {sentence}\n" } else { "" }
  "{title}, for {plan.runner.name}\n\n{steps}\n~ Estimated from the runner's pace.\n{missing}"
}

fn step_row(plan: Plan, number: Int, paced: PacedStep) -> List<Text> {
  step = paced.step
  length = match step.length.value {
    :meters(meters) => Figure.exact(meters).distance_text()
    :seconds(seconds) => Figure.exact(seconds).time_text()
  }

  pace = if plan.runner.paces.get(step.effort) is some(known) { known.text() } else { "" }
  [
    "{number}",
    step.effort.name,
    length,
    paced.meters.distance_text(),
    paced.seconds.time_text(),
    pace,
    wording.round(step),
  ]
}
