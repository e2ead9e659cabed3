# Notes

## Open questions
None.

## Rules that must always hold
1. The total time and distance are exactly the sums of the steps, in whole seconds and meters.
2. A length that I wrote is never changed. Unless I wrote both, the other one comes from the step's
   target, or else the chosen runner's pace. It's marked as an estimate, as is any total with it.
3. Repeats and ladders unfold in the order that I wrote them, and a recovery marked `between` comes
   after every round but the last.
4. A workout that's too long for the watch is flagged at the first step that doesn't fit, and one
   that fits is never flagged.
5. An export is the whole workout. Nothing is exported while it has a mistake or overflows, or has a
   race pace for a runner with no results.
6. The steps that light up are the ones that the words at the caret produced.
7. What I typed isn't thrown away unless I say so.
8. Someone else's change is only overwritten when I press Ctrl-O after being warned of it.
9. A length that the rules on shared units, commas or points refuse is shown as a mistake, and never
   reaches an export.
10. One week's export never replaces that of a week whose innermost folder, as it's written, has
    another name. In week1/./tuesday.txt, that folder is `.`.
11. A step with a target is never estimated or exported at any other pace, or without its target.
12. A race pace comes only from the chosen runner's results, and is marked whenever it's predicted.
13. Looking at the runners' file never writes to it, and never changes the workout or its caret.
14. An export uses the same paces and results that the screen shows just after it.
15. No piece of a number that's refused ever counts as a length, a count or a result.
16. Nothing from a second name onward ever counts for the runner whose line it's on. A name is known
    by its colon, so it goes unnoticed if that's directly between two digits.

## Other rules
- `m` is always meters, and never minutes. Capitals don't matter.
- A count of repeats may have commas between its thousands, whatever its size. `0,400` is a mistake,
  as a count or as a length.
- A length has to come to whole meters or seconds, from 1 to 999,999,999, and is written with at
  most three decimals. Only miles are rounded, to the nearest meter.
- Each estimate is rounded before it's added up, and a half is rounded up.
- A rest is standing still. It has to be given as a time, and covers exactly 0 m.
- A line ends wherever the editor shows a line break, even a word processor's soft one.
- Brackets close on the line that opens them, and repeats nest less than 200 deep.
- A `between` recovery belongs to the brackets that it's in, and comes after the work in them. So
  in `3 x (4 x 400 m hard, 3 min easy between)` it separates the three sets.
- A range's rise takes the unit before it. A time such as `1:30` takes none, and is a mistake where
  it would take hours, as in `1:30-2 h`.
- The rule of ten times holds for a range's first length too. In it, `1:30 min` counts as 1.5 min.
- Some step has to take a ladder's last rung, so its own `between` recovery can't be the only one.
- A ladder that's written as a range has to land on its last length, within 10,000 rungs.
- A mistake is underlined, and only loses its own part of the line, except under rule 16. The rest
  is still drawn and added up. A bracket that's still open is read as if it closed at the end of the
  line.
- A step or repeat is left out if its target is wrong or out of place, as it is after `between`, a
  closing bracket or any stray text in its part of the line. That's so even if the stray text could
  be another step, as in `1 km easy 400 m @ 4:00/km`. Any `@`, `at` or `in` counts as a target.
- A part of a line ends at the next comma that's neither in a number nor in the part's own brackets.
- A result with anything after it but a comma is left out, since `half in 1 h 35 min` mustn't count
  as an hour. But the step `400 m in 1 min 30 s` is listed as 1:00, beside its mistake.
- A race in miles is rounded to the meter first, so `mile`, `1 mi` and `1609 m` are the same race.
- A result that's left out doesn't make a later one at its distance a second one.
- The limits of 1:30/km and 20:00/km are allowed, and are compared with the unrounded pace. They
  don't apply to a predicted pace, or to a runner's pace for an effort.
- The watch's limit counts unfolded steps, and is 50 by default.
- Only the first 10,001 steps are unfolded, so `--limit` goes up to 10,000.
- The caret lights a whole repeat from its count, a bracket, a gap or a unit that rungs share. From
  a ladder's rung, it lights the steps that take that length.
- A round such as 2/4 is that of the innermost repeat.
- With more steps than columns, a bar stands for several steps, and shows the hardest. On a screen
  under 76 columns wide, the list of steps is left out, and under 13 rows, so is the strip.
- The list of steps is ten columns wider while any step has a target.
- A pace needs its unit, and is under an hour. Runners' names differ by more than their capitals,
  and have no slash. The first runner is chosen at the start, and while the chosen name is missing.
- A line whose first colon is in a time, as in `Ann 5k in 20:30,800 m in 2:30`, has no name. But
  `Group 2:10,000 m in 40:00` has one, since a good result follows the colon.
- A missing pace for an effort doesn't stop an export, and nor does a mistake in the runners. If the
  chosen runner's name is broken, the export is for the first runner, with that runner's results.
  But a Ctrl-E that picks up the broken name finds them gone, and writes nothing.
- A change to the runners' file that's picked up counts as opening it afresh. The caret goes to its
  end, and Ctrl-Z can't bring the old text back for a save to write over the new.
- Unsaved runners don't hold a change back if they're the very text that the file now has. Holding
  one back isn't a warning for Ctrl-O, which still needs a refused save.
- A runner who's gone is chosen again if they come back before I choose another. Until then, a
  Ctrl-E that picks up a different stand-in writes nothing either. If there were no runners at the
  start, the one on the screen counts as chosen when a change is picked up.
- A runners' file that's a pipe or a device is only read at the start. Later, it "can't be read".
- The editor doesn't look at the runners' file while it's asking whether to quit.
- An export is a numbered list in plain text, and isn't for any one make of watch.
- In an export's Target column, a tab that I typed becomes a space.
- An export is of the text on the screen, saved or not, and replaces that runner's last export of a
  workout with the same file name, apart from any .txt, and innermost folder. One that's refused
  leaves the last one as it was.
- An export is refused if its file's first line names another workout or runner, as when
  tuesday.txt for Mary-Ann meets tuesday-Mary.txt for Ann, or week1/tuesday.txt meets
  week1-tuesday.txt.
- If a file has changed since it was opened, picked up or last saved, Ctrl-S and "save and quit" are
  refused, however often they're pressed. A warning stays on the top line, and in any dialog, while
  that text has unsaved changes. A file that has appeared counts as changed.
- Ctrl-O is refused if the file has changed again since the last refusal, even back to what it first
  held. With no warning, or in a dialog, it does nothing.
- A file that was there when it was opened or last saved, and is now missing, is written again by
  any save, even if its text is unchanged. If that fails, "save and quit" doesn't quit. A file that
  never existed is only written once its text has changed. Quitting only asks about changed text.
- A removed folder isn't made again. A save says "Not saved", and works once the folder is back.
- A rescue that can't be written to unsaved/ is printed, so it's lost if the terminal has closed.
