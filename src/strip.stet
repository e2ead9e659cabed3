// Draws the effort profile: a bar for each step, as tall as it's hard and as wide as it's long.
import extra/tui { Frame, Style }
import ./caret
import ./measure { Effort, nearest }
import ./plan { PacedStep, Plan, total }
import ./source { Span }
import ./styles

// Below the bars are a row that marks some of them, and a row of times.
pub const rows_below_bars = 2

// One step, or a few in a row if there are more steps than columns. It has the hardest effort among
// them, and is lit or overflows if any of them does.
data Bar { first_step: Size, effort: Effort, seconds: Size, is_lit: Bool, overflows: Bool }

const partial_blocks: List<Text> = [" ", "▁", "▂", "▃", "▄", "▅", "▆", "▇", "█"]

table percent_tall(effort: Effort) -> Int {
  :rest   => 3
  :walk   => 16
  :easy   => 31
  :steady => 47
  :tempo  => 63
  :hard   => 81
  :sprint => 100
}

pub fn steps_per_bar(steps: Size, columns: Size) -> Size {
  require columns > 0
  claim result > 0 and steps.ceil_div(result) <= columns
  claim if steps <= columns { result == 1 }

  max(steps.ceil_div(columns), 1)
}

pub fn draw(edit frame: Frame, plan: Plan, lit_words: Span?) {
  if frame.columns == 0 { return }
  bars = bars_of(plan, lit_words, steps_per_bar(plan.steps.size, frame.columns))
  widths = bar_widths(bars.map(bar => bar.seconds), frame.columns)
  is_any_lit = bars.any(bar => bar.is_lit)

  var column = 0, next_time_column = 0
  for index, bar in bars {
    draw_bar(edit frame, bar, column, widths[index], is_dim: is_any_lit and not bar.is_lit)
    if column >= next_time_column {
      time = "╵{total(plan.steps[..bar.first_step].map(paced => paced.seconds)).time_text()}"
      if column + time.char_count() <= frame.columns {
        frame.put(column, frame.rows - 1, time, styles.muted)
      }

      next_time_column = column + time.char_count() + 4
    }

    // The place where it overflows stays marked even if that bar is lit.
    if bar.overflows and (index == 0 or not bars[index - 1].overflows) {
      frame.put(column, frame.rows - rows_below_bars, "!", styles.wrong)
    }

    column += widths[index]
  }
}

fn bars_of(plan: Plan, lit_words: Span?, group_size: Size) -> List<Bar> {
  require group_size > 0

  // Every step is in exactly one bar.
  claim result.size == plan.steps.size.ceil_div(group_size)
  claim every index, bar in result {
    bar.first_step == index * group_size and stands_for(bar, plan, lit_words, group_size)
  }

  var bars = List<Bar>()
  for first_step in 0..plan.steps.size by group_size {
    group: [PacedStep] = plan.steps[first_step..].first_items(group_size)
    hardest = group.min_by(paced => -Int(paced.step.effort)) else panic("a group has a step")
    bars.push(Bar {
      first_step,
      effort: hardest.step.effort,
      // A step whose time is unknown gets the narrowest bar.
      seconds: group.sum(paced => paced.seconds.amount() else 0),
      is_lit: group.any(paced => caret.produces(lit_words, paced.step)),
      overflows: plan.overflow() is some(index) and index < first_step + group.size,
    })
  }

  bars
}

// No step's effort, light or overflow is hidden by the others in its bar.
spec fn stands_for(bar: Bar, plan: Plan, lit_words: Span?, group_size: Int) -> Bool {
  end = min(bar.first_step + group_size, plan.steps.size)
  if bar.first_step >= end { return false }
  group = plan.steps[bar.first_step..end]
  bar.is_lit == group.any(paced => caret.produces(lit_words, paced.step))
    and bar.overflows == (end > plan.limit)
    and group.any(paced => paced.step.effort == bar.effort)
    and group.all(paced => Int(paced.step.effort) <= Int(bar.effort))
}

// Returns the widths at the largest scale that fits. Each bar is rounded by itself, so that equal
// repeats look equal, even though that can leave a few columns over.
fn bar_widths(times: [Size], columns: Size) -> List<Size> {
  require times.size <= columns

  // No bar is too thin to see, or pushed off the edge.
  claim result.size == times.size and result.all(width => width >= 1) and result.sum() <= columns

  whole = max(times.sum(), 1)
  var widths: List<Size> = List.filled(times.size, 1), fits = 0, too_large = 2 * columns + 1
  while fits + 1 < too_large {
    scale = (fits + too_large) / 2
    scaled: List<Size> = times.map(time => max(nearest(time * scale, whole), 1))
    if scaled.sum() <= columns { (widths, fits) = (scaled, scale) } else { too_large = scale }
  }

  widths
}

fn draw_bar(edit frame: Frame, bar: Bar, column: Int, width: Size, is_dim: Bool) {
  height = frame.rows - rows_below_bars
  eighths = max(height * 8 * percent_tall(bar.effort) / 100, 1)
  style = Style { color: styles.effort_color(bar.effort), dim: is_dim }
  for level in 0..height {
    block = partial_blocks[(eighths - level * 8).clamp(0, 8)]
    frame.put(column, height - 1 - level, block.repeat(width), style)
  }

  mark = if bar.is_lit { "▲" } else if bar.overflows { "!" } else { " " }
  frame.put(column, height, mark.repeat(width), if bar.overflows { styles.wrong } else { Style {} })
}
