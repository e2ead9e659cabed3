# Workouts in Shorthand

A terminal editor for interval workouts. As you type, it unfolds repeats and ladders into steps,
estimates each one at a runner's paces, and draws the effort as a strip of bars. The steps that come
from the words at the caret light up. It exports the numbered sequence that a watch would follow.

    stet build
    tmp/main tuesday.txt
    tmp/main tuesday.txt --runners club.txt --limit 30

The file needn't exist yet. `--limit` is how many steps the watch holds, which is 50 by default.

```
╭ tuesday.txt ───────────────────────────╮╭ Steps ─────────────────────────────╮
│15 min easy                             ││  2 ▶hard       800 m   ~3:28 1/4  ┃│
│4 x (800 m hard, 2 min easy between)    ││  3  easy      ~333 m    2:00 1/4  ┃│
│3 min rest                              ││  4 ▶hard       800 m   ~3:28 2/4  ┃│
│200-400-600 m (sprint, walk between)    ││  5  easy      ~333 m    2:00 2/4   │
│10 min easy                             ││  6 ▶hard       800 m   ~3:28 3/4   │
╰────────────────────────────────────────╯╰────────────────────────────────────╯
╭ Effort ──────────────────────────────────────────────────────────────────────╮
│                   ▁▁▁▁   ▁▁▁▁   ▁▁▁▁   ▁▁▁▁    █   ██      ███               │
│                   ████   ████   ████   ████    █   ██      ███               │
│▁▁▁▁▁▁▁▁▁▁▁▁▁▁▁▁▁▁▁████▁▁▁████▁▁▁████▁▁▁████    █   ██      ███▁▁▁▁▁▁▁▁▁▁▁▁▁  │
│████████████████████████████████████████████▁▁▁▁█▅▅▅██▅▅▅▅▅▅████████████████  │
│                   ▲▲▲▲   ▲▲▲▲   ▲▲▲▲   ▲▲▲▲                                  │
│╵0:00              ╵15:00     ╵~23:56       ╵~34:52         ╵~46:34           │
╰──────────────────────────────────────────────────────────────────────────────╯
 Example: ~58:40, ~10,166 m, 15 steps   watch limit 50, ~ is an estimate
```

`~` marks an estimate, `?` a value that needs a pace or a result that the runner doesn't have, and
`!` a step that the watch has no room for.

## The shorthand

| Write | For |
|-|-|
| `15 min easy, 1.5 km tempo, 1:30 rest` | Steps, separated by commas or lines. The units are m, km, mi, s, min and h |
| `4 x (800 m hard, 2 min easy)` | A repeat. Without brackets, only the next step is repeated |
| `4 x (800 m hard, 2 min easy between)` | A recovery that's left off after the last repeat |
| `2 x (3 x (200 m hard, 30 s rest between), 3 min easy between)` | Repeats in repeats |
| `400-800-1200 m hard` | A ladder, whose rungs can be in any order |
| `400 to 1200 m by 400 (hard, 2 min easy between)` | A ladder that grows evenly. An effort with no length takes the rung's |
| `6 x 400 m @ 5k pace, 1 km tempo at 4:20/km, 400 m in 90 s` | Steps with targets |
| `2 km easy # on grass` | A comment |

The efforts are rest, walk, easy (or jog), steady, tempo, hard and sprint.

A rung with no unit takes the next one that's written, so `400-800 m-1k` is 2,200 m. If that's km,
mi, min or h, and the rung's number is more than ten times the one that the unit is written on, it's
a mistake, and the rung needs its own unit. That catches `400-800-1k` and `30-60-2 min`. A slip
within ten times goes unnoticed, so `20-2 min` begins with 20 minutes, even if you meant seconds.

A comma is never a decimal point. With a digit directly on each side, it belongs to the number, and
a length may have one only between its thousands, in meters and under 100,000, as in `1,200 m`. So
`1,5 km`, `1,500 km` and `400,800 m` are mistakes, and their step, ladder, repeat or result is left
out whole. Write `1.5 km` and `400-800 m`.

A comma with a space after it always separates, so `7, 5 km` and `1 h, 35 min` are each two entries.
The same goes for one straight after a time with a colon. So `400 m in 1:30,200 m easy` is two
steps, and `5k in 19:58,4` is a result of 19:58 and a mistake.

A number of meters never has a point, even where its unit is written on another rung. So `1.000 m`
and `400.0 m` are mistakes, and are left out whole. Other units have decimals, so `2.30 min` is
2:18.

The runners are kept in runners.txt in the current folder, or in the file that `--runners` names.
Until that exists, there's one called Example. Each has a line:

    Ann: easy 5:40/km, tempo 4:35/km, hard 4:05/km, 5k in 20:00, half in 1:33:00
    Ben: easy 9:00/mi, hard 6:45/mi, 10 km in 50:00

A further colon may end a second name, so it's a mistake, unless it's directly between two digits or
in a comment. Its entry and the rest of the line are left out. A name that ends in a digit can go
unnoticed, as in `Ann: 10k in 42:00, Group 2:5k in 25:00, easy 6:00/km`, where Ann gets that easy
pace. A save adds no line break, so check for one before you append to the file.

## Targets and results

A step may have one target, after its effort or in place of it. It's then estimated from that, and
needs no pace for its effort. `at` means `@`.

| Write | For |
|-|-|
| `@ 4:00/km`, `@ 6:30/mi` | That pace, for everyone |
| `@ 5k pace` | The chosen runner's pace in that race |
| `in 90 s`, `in 1:30` | The time for a step that has its own distance. Neither is an estimate |

A race is a distance from 400 m to 100 km, or `mile`, `half` or `marathon`, which are 1,609, 21,098
and 42,195 m. With no effort written, a race pace is sprint under 1,500 m, hard up to 10,000 m,
tempo up to the half, and steady beyond. Any other target is hard.

A pace or a race pace also works on a ladder's rungs, as in `400-800-1200 m @ 5k pace`, and any
target on a recovery, before its `between`. A rest takes none, and nor does a closing bracket. If
stray text comes before a target, as in `400 m hard x 4 @ 5k pace`, the step or repeat is left out.

A runner's line may have one result for each race, such as `5k in 20:00`. A race pace is the race's
time divided by its distance, unrounded. Without a result at that distance, the time is predicted
from the result that's nearest in meters, or the longer on a tie, to the nearest second:

    time = that result's time × (wanted distance ÷ its distance)^1.06

A runner with no results gets `?` for a race pace, and that workout can't be exported for them. A
result or a written target that's faster than 1:30/km or slower than 20:00/km is a mistake, and is
left out. That catches `half in 1:35`, which means 95 seconds.

The list of steps and the export show each target's pace to the nearest second, with `~` if it's
predicted. A written pace keeps its unit. Any other takes that of the runner's first pace, or km if
they have none. The export also has each target as it was typed, in a last column.

## Keys

| Key | Does |
|-|-|
| Tab, Shift-Tab | Chooses the next or the previous runner |
| Ctrl-R | Switches between editing the workout and the runners |
| Ctrl-S | Saves both, but never over someone else's change. That's refused, with a warning. It also brings back a file that was removed |
| Ctrl-O | While that warning shows, saves both, and overwrites each file that it names |
| Ctrl-E | Exports for the chosen runner, to a file such as exports/tuesday-Ann.steps |
| Ctrl-Z, Ctrl-Y | Undoes and redoes |
| Page Up, Page Down | Scrolls the steps |
| F1 | Shows the shorthand |
| Ctrl-Q | Quits, and asks first if there are unsaved changes |

If the workout's path names a folder, that goes into the export. So week2/tuesday.txt is exported to
exports/week2-tuesday-Ann.steps, which begins `week2/tuesday, for Ann`. Only the innermost folder
counts, as it's written on the command line, and not if it's `.` or `..`. So 2026/week2/tuesday.txt
and 2027/week2/tuesday.txt share an export.

The editor looks at the runners' file when you press Tab, Shift-Tab, Ctrl-R or Ctrl-E, just before
the key does its job, and at no other time. It never picks up the workout's own file.

| If the runners' file | Then | The bottom line begins |
|-|-|-|
| Has changed or appeared | It becomes the runners' text, which can't be undone | Runners updated. |
| Has, but the runners have unsaved changes | What you typed is kept and used. Undo it to pick the file up, or press Ctrl-S and then Ctrl-O to overwrite the file | Runners not updated: unsaved changes. |
| Can't be read, or isn't text | The runners are kept | Can't read the runners. |
| Is missing, or as it was | The runners are kept | As usual |

The chosen runner stays chosen by name. If they're gone, the first runner stands in, but the Ctrl-E
that finds them gone writes nothing, and says so. Press it again to export for the stand-in.

If the terminal closes, or SIGTERM, SIGINT or SIGQUIT stops the editor, unsaved changes go to a new
file in unsaved/. After `kill -9` or a power cut, they're lost.

## What's proved

The proofs about steps begin once the text has been read, and hold for any workout of up to 10,000
steps. A longer one has no totals, and always overflows.

**Steps and totals**
- Repeats and ladders unfold in order, with a `between` recovery after every round but the last.
  Each step has its round's number, its target, and its own length or else that round's rung.
- A range such as `400 to 1200 m by 400` that's accepted climbs evenly from its first length to its
  last, with each rung at the nearest meter or second. Reading its three numbers is only tested.
- Estimating never changes a step's written length. With no target, its other measure is an
  estimate, which is the nearest second or meter at the runner's pace for that effort. With no such
  pace it's unknown, and a rest covers exactly 0 m. The size of each unit is only tested.
- Each total is the sum of the steps' whole seconds or meters. It's unknown if any of them is, and
  otherwise it's an estimate if any of them is.
- A time, a distance or a target's pace is worded with `~` exactly when it's an estimate, and as
  `?` exactly when it's unknown. Its digits, and putting it on the screen, are only tested.
- A workout overflows exactly when it has more steps than the limit, and at the first that doesn't
  fit. Flagging that on the screen is only tested.

**Targets**
- A step with a pace or a race pace is estimated at that pace, unrounded. One with a time has that
  time and its distance exactly. The runner's paces for efforts change neither. Reading a target,
  and the effort that it implies, are only tested.
- A race pace comes from the runner's result in that race. Without one, it's predicted from their
  result that's nearest in meters, or the longer on a tie, and only then counts as an estimate. It's
  unknown exactly when they have no results. The formula, and reading the results, are only tested.
- The pace that's given for a target is the nearest second, and a written one keeps its unit.
  Choosing the unit for any other is only tested.
- The check of a result or a written target passes exactly the paces from 1:30/km to 20:00/km. That
  each one is checked is only tested.

**The caret and the strip**
- The caret picks the smallest step, rung or repeat that it touches in the text. That lights every
  step that comes from it, and no other. Which words belong to each part is only tested, and so is
  that they don't overlap, which the proof relies on.
- Every step is in exactly one bar. A bar has the hardest effort of its steps, and counts as lit, or
  as overflowing, exactly when any of them does. The bars' widths are at least a column each, and
  fit in the strip together. Drawing them is only tested.

**Exports**
- A workout is fit to export exactly when no mistake was found in it, it neither overflows nor is
  empty, and it has no race pace for a runner with no results. No other is written. Finding the
  mistakes is only tested.
- An export is only written after a check that its file isn't another workout's or runner's. That
  the check tells them apart is only tested.
- An export is of the text in the editor, for the runner with the chosen name, or else the first.
  It has one row for each step, in order, with its number, effort, written length, distance and
  time, and then the totals. A step with a target also has that target and its pace, which is never
  unknown. Lining the rows up as text, the headings, notes, rounds and other paces, keeping a
  target as it was typed, and the file's name are only tested.

**Picking up the runners**
- Looking at the runners' file never writes to it. A key that looks saves nothing, and never changes
  the workout or its caret.
- A look never loses what you've typed in the runners. It either changes nothing, or makes what it
  read the runners' text.
- An export comes after a look, and uses the same runner, paces, results and steps that the editor
  has just after it. If that look finds the chosen runner gone, nothing is exported.
- The rest is only tested: that a change does get picked up, that it doesn't then count as unsaved,
  and that the chosen runner stays chosen. So are reading the right file, which keys look, finding
  who's gone, and the bottom line.

**Saving**

Here, picking up the runners' file counts as opening it.
- A text counts as unsaved exactly when it differs from what was opened or last saved. Saving never
  changes the text. Opening a file is only tested.
- Changes only count as saved once they've been written, and the file is checked first. Ctrl-S and
  "save and quit" only write it if it's missing, or still holds what was opened or last saved.
- Someone else's change is only overwritten when you ask for that, and only if it's the change that
  the editor has noted for its warning. Noting the right change, showing the warning, that only
  Ctrl-O asks, and that each text goes to its own file are only tested.
- A save doesn't skip a file that has been removed, even if its text is unchanged. A file that never
  existed is only written once its text has changed. That Ctrl-S tries both files is only tested.
- "Save and quit" only quits if nothing is left unsaved, and neither save failed.
- If the editor is interrupted or can't use the terminal, it runs a rescue. That writes each text
  with unsaved changes to a new file, or else prints it. That a signal leads there, with the latest
  text, is only tested.

## What's only tested

Besides what's named above, that's reading the shorthand and the runners, the keys, and all that's
drawn.
- Generated shorthand is compared with plain models, for its steps and totals, and for the steps
  that light up at every place of the caret. Generated exports are read back.
- Generated numbers with misplaced commas, or with points in meters, are put in each place that
  takes one. Generated times are followed by a comma, steps by stray text and a target, and a
  runner's entries by a second name. What's read has to be just the parts that are sound.
- Generated predictions are compared with the formula in exact arithmetic.
- Saves and looks are compared with a plain model while someone else writes and removes the files.
  Saves also meet a second editor, a failing disk, a power cut and a signal.
- Generated keys are pressed while runners join, leave and change their results, and the screen and
  the exports are compared with a plain model.
- Generated keys are pressed while someone else writes the files, and what's overwritten is compared
  with what the screen had warned of.
- Scripts run the built program on a real terminal, with the longest export.

The check for someone else's change is made as the file is saved. Two of these editors take turns,
but if another program writes in the instant before the new file takes its place, that's lost.

## What's checked as it runs

An index or a sum that isn't proved safe is checked, and so is that every unfolded step has a
length, that one with a time to meet has a distance, and that a predicted time is in range. Only a
bug could fail one. The editor would then say so, and go back to how it was before that key.
