// Writes the numbered sequence that a watch would follow.
import unicode
import ./measure { Figure }
import ./plan { PacedStep, Plan }
import ./target { Target }
import ./wording

pub table Refusal | message: Str {
  has_mistakes    | "it has a mistake"
  overflows       | "it's too long for the watch"
  is_empty        | "it has no steps"
  needs_result    | "the runner needs a race result"
}

pub fn sequence(plan: Plan, title: Str) -> Text {
  // Only a whole workout that the watch can hold and follow is exported, and every such workout is.
  claim succeeds
    == (plan.mistakes.is_empty() and 1 <= plan.steps.size <= plan.limit and not plan.needs_result())
  claim if succeeds {
    result.starts_with("{title}, for {plan.runner.name}\n\n{table_text(rows_of(plan))}")
  }

  // The watch is never left without a pace for a step that has a target.
  claim if succeeds {
    every paced in plan.steps {
      paced.step.target is none or paced.target_pace is some(pace) and pace.seconds is not :unknown
    }
  }

  if not plan.mistakes.is_empty() { fail Refusal.has_mistakes }
  if plan.overflow() is not none { fail Refusal.overflows }
  if plan.steps.is_empty() { fail Refusal.is_empty }
  if plan.needs_result() { fail Refusal.needs_result }

  steps = table_text(rows_of(plan))
  missing = if wording.missing_paces(plan) is some(sentence) { "? {sentence}\n" } else { "" }
  notes = "~ Estimated from the runner's pace.\n{prediction_note(plan)}{missing}"
  "{title}, for {plan.runner.name}\n\n{steps}\n{notes}"
}

fn prediction_note(plan: Plan) -> Text {
  if not plan.has_predicted_pace() { return "" }
  "A pace with ~ is predicted from {plan.runner.name}'s result at the nearest distance.\n"
}

fn table_text(rows: [List<Text>]) -> Text {
  unicode.format_table(rows, [:right, :left, :right, :right, :right, :right, :left])
}

fn rows_of(plan: Plan) -> List<List<Text>> {
  // Between the headings and the totals, each step has one row, in order.
  claim result.size == plan.steps.size + 2
  claim every index, paced in plan.steps { describes(result[index + 1], index + 1, paced) }
  claim result.last() is some([_, _, _, distance, time, _, _])
    and distance == plan.meters.distance_text()
    and time == plan.seconds.time_text()

  var headings: List<Text> = ["Step", "Effort", "Until", "Distance", "Time", "Pace", "Round"]
  if plan.has_targets() { headings.push("Target") }

  var rows: List<List<Text>> = [headings]
  for index, paced in plan.steps { rows.push(step_row(plan, index + 1, paced)) }
  rows.push(["", "Total", "", plan.meters.distance_text(), plan.seconds.time_text(), "", ""])
  rows
}

// The watch ends a step by the measure that was written, and never by the estimate.
spec fn describes(row: [Text], number: Int, paced: PacedStep) -> Bool {
  [numeral, effort, until, distance, time, pace, _, ..] = row else return false
  numeral == signed_decimal(number)
    and effort == paced.step.effort.name
    and distance == paced.meters.distance_text()
    and time == paced.seconds.time_text()
    and until == if paced.step.length.value is :meters(_) { distance } else { time }
    and if paced.step.target is some(target) {
      row.size == 8 and row[7] == target_cell(target) and pace == paced.target_pace?.text()
    } else {
      row.size == 7
    }
}

fn step_row(plan: Plan, number: Int, paced: PacedStep) -> List<Text> {
  step = paced.step
  length = match step.length.value {
    :meters(meters) => Figure.exact(meters).distance_text()
    :seconds(seconds) => Figure.exact(seconds).time_text()
  }

  pace = paced.target_pace?.text() else plan.runner.paces.get(step.effort)?.text() else ""
  var row: List<Text> = [
    "{number}",
    step.effort.name,
    length,
    paced.meters.distance_text(),
    paced.seconds.time_text(),
    pace,
    wording.round(step),
  ]

  if step.target is some(target) { row.push(target_cell(target)) }
  row
}

// The table would show a tab as a broken character.
fn target_cell(target: Target) -> Text { target.typed.replace("\t", " ") }
