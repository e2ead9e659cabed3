# Notes

## Open questions
None.

## Rules that must always hold
1. The total time and distance are exactly the sums of the steps, in whole seconds and meters.
2. A length that I wrote is never changed. Unless I wrote both, the other one is marked as an
   estimate, as is any total with it.
3. A step with a target is never estimated or exported at any other pace, or without its target.
   Any other step is estimated at the chosen runner's pace.
4. A race pace comes only from the chosen runner's results, and is marked whenever it's predicted.
5. Repeats and ladders unfold in the order that I wrote them, and a recovery marked `between` comes
   after every round but the last.
6. A workout that's too long for the watch is flagged at the first step that doesn't fit, and one
   that fits is never flagged.
7. The steps that light up are the ones that the words at the caret produced.
8. A number that the rules on shared units, commas or points refuse is shown as a mistake. No piece
   of it ever counts as a length, a count or a result, or reaches an export.
9. Nothing from a second name onward ever counts for the runner whose line it's on. A name is known
   by its colon, so it goes unnoticed if that's directly between two digits.
10. An export is the whole workout, with the paces and results that the screen shows just after it.
    Nothing is exported while the workout has a mistake or overflows, or has a race pace for a
    runner with no results.
11. One week's export never replaces that of a week whose innermost folder, as it's written, has
    another name. In week1/./tuesday.txt, that folder is `.`.
12. What I typed isn't thrown away unless I say so.
13. Someone else's change is only overwritten when I press Ctrl-O after being warned of it.
14. Looking at the runners' file never writes to it, and never changes the workout or its caret.

## Other rules
These are the ones that neither SPEC.md nor README.md gives.

### Lengths and estimates
- `m` is always meters, and never minutes. Capitals don't matter.
- A length has to come to whole meters or seconds, from 1 to 999,999,999, and is written with at
  most three decimals. Only miles are rounded, to the nearest meter. That goes for a race too, so
  `mile`, `1 mi` and `1609 m` are the same race.
- A count of repeats may have commas between its thousands, whatever its size. `0,400` is a mistake,
  as a count or as a length.
- Each estimate is rounded before it's added up, and a half is rounded up.
- A rest is standing still, so it has to be given as a time.
- The limits of 1:30/km and 20:00/km are allowed, and are compared with the unrounded pace. They
  don't apply to a predicted pace, or to a runner's pace for an effort.

### Repeats and ladders
- Brackets close on the line that opens them, and repeats nest less than 200 deep.
- A `between` recovery belongs to the brackets that it's in, and comes after the work in them. So
  in `3 x (4 x 400 m hard, 3 min easy between)` it separates the three sets.
- Some step has to take a ladder's last rung, so its own `between` recovery can't be the only one.
- A range has to land on its last length, within 10,000 rungs. Its rise takes the unit before it.
- A time such as `1:30` takes no unit from another rung, and is a mistake where it would take hours,
  as in `1:30-2 h`.
- The rule of ten times holds for a range's first length too. In it, `1:30 min` counts as 1.5 min.
- Only the first 10,001 steps are unfolded.

### What a mistake leaves out
- A mistake is underlined, and loses at most its own part of the line, which ends at the next comma
  that's neither in a number nor in the part's own brackets. The rest is still drawn and added up.
  Only a second name, a bad name and repeats that nest too deeply lose more, and never another line.
  Within its part:
  - A whole step, repeat or runner's pace is kept if stray text follows it. So `400 m in 1 min 30 s`
    is listed as 1:00, beside its mistake.
  - A step or repeat is left out if its target is wrong or out of place, as it is after `between`, a
    closing bracket or any stray text, such as in `400 m hard x 4 @ 5k pace`. That's so even if the
    stray text could be another step, as in `1 km easy 400 m @ 4:00/km`. Any `@`, `at` or `in`
    counts as a target.
  - A result with anything after it but a comma is left out, since `half in 1 h 35 min` mustn't
    count as an hour. One that's left out doesn't make a later one at its distance a second one.
  - A bracket that's still open is read as if it closed at the end of the line.

### Runners
- A pace needs its unit, and is under an hour.
- Runners' names differ by more than their capitals, and have no slash or backslash. A line with a
  bad name makes no runner. If it's the chosen runner's, the first stands in, even in an export.
- A line's first colon ends its name. With a digit on each side it's taken to be in a time, as in
  `Ann easy 5:40/km`, unless a number, a unit and `in` follow it, as in `Group 2:5k in 20:00`. If
  that number begins with two digits and a comma, it has to be a good result. So
  `Group 2:10,000 m in 40:00` has a name, and `Ann 5k in 20:30,800 m in 2:30` has none.
- A runner who's gone is chosen again if they come back before I choose another. Until then, a
  Ctrl-E that picks up a different stand-in writes nothing. If there were no runners at the start,
  the one on the screen counts as chosen when a change is picked up.

### Picking up the runners
- A change that's picked up counts as opening the file afresh, and the caret goes to its end.
- Unsaved runners don't hold a change back if they're the very text that the file now has. Holding
  one back isn't a warning for Ctrl-O, which needs a refused save.
- A runners' file that's a pipe or a device is only read at the start. Later, it "can't be read".
- While the editor asks whether to save before quitting, Tab, Shift-Tab, Ctrl-R and Ctrl-E do
  nothing, so it doesn't look at the runners' file.

### The screen
- A line ends wherever the editor shows a line break, even a word processor's soft one.
- The caret lights a whole repeat from its count, a bracket, a gap or a unit that rungs share. From
  a ladder's rung, it lights the steps that take that length.
- A round such as 2/4 is that of the innermost repeat.
- With more steps than columns, a bar stands for several steps.
- The list of steps needs a screen of 76 columns, and the strip needs one of 13 rows. The list is
  ten columns wider while any step has a target.

### Exports
- An export replaces that runner's last export of a workout with the same file name, apart from any
  .txt, and innermost folder. One that's refused leaves the last one as it was.
- An export is refused if its file's first line names another workout or runner, as when
  tuesday.txt for Mary-Ann meets tuesday-Mary.txt for Ann, or week1/tuesday.txt meets
  week1-tuesday.txt.
- In the Target column, a tab that I typed becomes a space.

### Saving
- Someone else has changed a file if it has appeared, or differs from what was opened, picked up or
  last saved. Ctrl-S and "save and quit" are then refused, however often they're pressed. The
  warning stays on the top line, and in any dialog, while that text has unsaved changes.
- Ctrl-O is refused if the file has changed again since the last refusal, even back to what it first
  held. With no warning, or in a dialog, it does nothing.
- Any save brings back a removed file, but quitting doesn't ask about one whose text is unchanged.
  A removed folder isn't made again: a save says "Not saved", and works once the folder is back.
- A rescue that can't be written to unsaved/ is printed, so it's lost if the terminal has closed.
