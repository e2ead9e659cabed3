# Workouts in Shorthand

This is a terminal editor for coaches who write interval workouts for a sports watch. You type a
line such as `4 x (800 m hard, 2 min easy)`. As you type, it unfolds repeats and ladders into steps,
estimates each one at a runner's paces, and draws the effort as a strip of bars. It exports the
numbered sequence that a watch would follow, as plain text that isn't for any one make of watch.

## A first workout

Build the editor, and open a workout. Neither that file nor a file of runners has to exist yet.

    stet build
    tmp/main tuesday.txt

1. Press Ctrl-R to edit the runners. There's one called Example, and the caret is on the line below.
   Type this line to add Ann:

       Ann: easy 5:40/km, hard 4:30/km, 5k in 20:00

2. Press Ctrl-R to go back to the workout, and Tab to choose Ann.
3. Type the workout, with Enter between its lines:

       10 min easy
       3 x (800 m hard, 2 min easy between)
       10 min easy

4. Press the up arrow. The caret is now in `800 m hard`, so the steps that come from it light up.
5. Press Ctrl-S to save tuesday.txt and runners.txt, and then Ctrl-E to export.

On a terminal of 80 columns by 24 rows, you now see this:

```
╭ tuesday.txt ───────────────────────────╮╭ Steps ─────────────────────────────╮
│10 min easy                             ││  1  easy    ~1,765 m   10:00       │
│3 x (800 m hard, 2 min easy between)    ││  2 ▶hard       800 m   ~3:36 1/3   │
│10 min easy                             ││  3  easy      ~353 m    2:00 1/3   │
│                                        ││  4 ▶hard       800 m   ~3:36 2/3   │
│                                        ││  5  easy      ~353 m    2:00 2/3   │
│                                        ││  6 ▶hard       800 m   ~3:36 3/3   │
│                                        ││  7  easy    ~1,765 m   10:00       │
│                                        ││                                    │
│                                        ││                                    │
│                                        ││                                    │
│                                        ││                                    │
╰────────────────────────────────────────╯╰────────────────────────────────────╯
╭ Effort ──────────────────────────────────────────────────────────────────────╮
│                      ▁▁▁▁▁▁▁▁    ▁▁▁▁▁▁▁▁    ▁▁▁▁▁▁▁▁                        │
│                      ████████    ████████    ████████                        │
│▁▁▁▁▁▁▁▁▁▁▁▁▁▁▁▁▁▁▁▁▁▁████████▁▁▁▁████████▁▁▁▁████████▁▁▁▁▁▁▁▁▁▁▁▁▁▁▁▁▁▁▁▁▁▁  │
│████████████████████████████████████████████████████████████████████████████  │
│                      ▲▲▲▲▲▲▲▲    ▲▲▲▲▲▲▲▲    ▲▲▲▲▲▲▲▲                        │
│╵0:00                 ╵10:00      ╵~15:36     ╵~21:12                         │
╰──────────────────────────────────────────────────────────────────────────────╯
 Ann: ~34:48, ~6,636 m, 7 steps   watch limit 50, ~ is an estimate

 Exported 7 steps to exports/tuesday-Ann.steps
```

Press Ctrl-Q to quit. The file exports/tuesday-Ann.steps holds this:

```
tuesday, for Ann

Step  Effort  Until  Distance    Time     Pace  Round
   1  easy    10:00  ~1,765 m   10:00  5:40/km
   2  hard    800 m     800 m   ~3:36  4:30/km  1/3
   3  easy     2:00    ~353 m    2:00  5:40/km  1/3
   4  hard    800 m     800 m   ~3:36  4:30/km  2/3
   5  easy     2:00    ~353 m    2:00  5:40/km  2/3
   6  hard    800 m     800 m   ~3:36  4:30/km  3/3
   7  easy    10:00  ~1,765 m   10:00  5:40/km
      Total          ~6,636 m  ~34:48

~ Estimated from the runner's pace.
```

`~` marks an estimate, and `?` marks a value that needs a pace or a result that the runner doesn't
have. On the screen, `!` marks a step that the watch has no room for.

There are two options. `--runners` names the runners' file, which is otherwise runners.txt in the
current folder. `--limit` is how many unfolded steps the watch holds, which is 50 by default and
10,000 at most.

    tmp/main tuesday.txt --runners club.txt --limit 30

## Keys

| Key | What it does |
|-|-|
| Tab, Shift-Tab | Chooses the next or the previous runner |
| Ctrl-R | Switches between editing the workout and the runners |
| Ctrl-S | Saves the workout and the runners |
| Ctrl-O | Saves over someone else's change, once you've been warned of it |
| Ctrl-E | Exports the workout for the chosen runner |
| Ctrl-Z, Ctrl-Y | Undoes and redoes |
| Page Up, Page Down | Scrolls the steps |
| F1 | Shows the shorthand |
| Ctrl-Q | Quits, and asks first if there are unsaved changes |

## The shorthand

| Write this | To get this |
|-|-|
| `15 min easy, 1.5 km tempo, 1:30 rest` | Steps, separated by commas or lines. The units are m, km, mi, s, min and h |
| `4 x (800 m hard, 2 min easy)` | A repeat. Without brackets, only the next step is repeated |
| `4 x (800 m hard, 2 min easy between)` | A recovery that's left off after the last repeat |
| `2 x (3 x (200 m hard, 30 s rest between), 3 min easy between)` | Repeats in repeats |
| `400-800-1200 m hard` | A ladder, whose rungs can be in any order |
| `400 to 1200 m by 400 (hard, 2 min easy between)` | A ladder that grows evenly. An effort with no length takes the rung's |
| `6 x 400 m @ 5k pace, 1 km tempo at 4:20/km, 400 m in 90 s` | Steps with targets |
| `2 km easy # on grass` | A comment |

The efforts are rest, walk, easy (or jog), steady, tempo, hard and sprint.

## Runners

Each runner has a line, with their paces for the efforts and any race results:

    Ann: easy 5:40/km, hard 4:30/km, 5k in 20:00
    Hal: easy 9:00/mi, 10 km in 50:00, half in 1:52:00

Until the runners' file exists, there's one runner, called Example. The first runner is chosen at
the start. Whoever is chosen stays chosen by name, and the first stands in while that name is gone.

## Targets and results

A step may have one target, after its effort or in place of it. It's then estimated from that, and
needs no pace for its effort. `at` means `@`.

| Write this | To get this |
|-|-|
| `@ 4:00/km`, `@ 6:30/mi` | That pace, for everyone |
| `@ 5k pace` | The chosen runner's pace in that race |
| `in 90 s`, `in 1:30` | The time for a step that has its own distance. Neither is an estimate |

A race is a distance from 400 m to 100 km, or `mile`, `half` or `marathon`, which are 1,609, 21,098
and 42,195 m. With no effort written, a race pace is sprint under 1,500 m, hard up to 10,000 m,
tempo up to the half, and steady beyond. Any other target is hard.

A pace or a race pace also works on a ladder's rungs, as in `400-800-1200 m @ 5k pace`, and any
target on a recovery, before its `between`. A rest takes none, and nor does a closing bracket.

A runner's line may have one result for each race, such as `5k in 20:00`. A race pace is the race's
time divided by its distance, unrounded. Without a result at that distance, the time is predicted
from the result that's nearest in meters, or the longer on a tie, to the nearest second:

    time = that result's time × (wanted distance ÷ its distance)^1.06

A runner with no results gets `?` for a race pace, and that workout can't be exported for them. A
result or a written target that's faster than 1:30/km or slower than 20:00/km is a mistake, and is
left out. That catches `half in 1:35`, which means 95 seconds.

The list of steps and the export show each target's pace to the nearest second, with `~` if it's
predicted. A written pace keeps its unit. Any other takes that of the runner's first pace, or km if
they have none. The export also has each target as it was typed, in a last column.

## Exporting

Ctrl-E exports the text on the screen, whether or not it's saved. It refuses a workout that's empty,
has a mistake, is too long for the watch, or needs a result that the runner doesn't have. A missing
pace for an effort doesn't stop it, and nor does a mistake in the runners.

If the workout's path names a folder, that goes into the export. So week2/tuesday.txt is exported to
exports/week2-tuesday-Ann.steps, which begins `week2/tuesday, for Ann`. Only the innermost folder
counts, as it's written on the command line, and not if it's `.` or `..`. So 2026/week2/tuesday.txt
and 2027/week2/tuesday.txt share an export.

## Saving

Ctrl-S saves both texts, and brings back a file that was removed. It never saves over someone else's
change. That save is refused, with a warning. While the warning shows, Ctrl-O saves both texts, and
overwrites each file that the warning names.

The check for someone else's change is made as the file is saved. Two of these editors take turns,
but if another program writes in the instant before the new file takes its place, that's lost.

If the terminal closes, or SIGTERM, SIGINT or SIGQUIT stops the editor, unsaved changes go to a new
file in unsaved/. After `kill -9` or a power cut, they're lost.

## When the runners' file changes

The editor looks at the runners' file when you press Tab, Shift-Tab, Ctrl-R or Ctrl-E, just before
the key does its job, and at no other time. It never picks up the workout's own file.

| If the runners' file | Then | The bottom line begins |
|-|-|-|
| Has changed or appeared | It becomes the runners' text, which can't be undone | Runners updated. |
| Has changed or appeared, but the runners have unsaved changes | What you typed is kept and used. Undo it to pick the file up, or press Ctrl-S and then Ctrl-O to overwrite the file | Runners not updated: unsaved changes. |
| Can't be read, or isn't text | The runners are kept | Can't read the runners. |
| Is missing, or as it was | The runners are kept | As usual |

If Ctrl-E picks up a change and finds the chosen runner gone, it writes nothing, and says so. Press
it again to export for the stand-in.

## Fine points of what you type

### Units in a ladder

A rung with no unit takes the next one that's written, so `400-800 m-1k` is 2,200 m. If that's km,
mi, min or h, and the rung's number is more than ten times the one that the unit is written on, it's
a mistake, and the rung needs its own unit. That catches `400-800-1k` and `30-60-2 min`. A slip
within ten times goes unnoticed, so `20-2 min` begins with 20 minutes, even if you meant seconds.

### Commas and points

A comma is never a decimal point. With a digit directly on each side, it belongs to the number, and
a length may have one only between its thousands, in meters and under 100,000, as in `1,200 m`. So
`1,5 km`, `1,500 km` and `400,800 m` are mistakes, and their step, ladder, repeat or result is left
out whole. Write `1.5 km` and `400-800 m`.

A comma with a space after it always separates, so `7, 5 km` and `1 h, 35 min` are each two entries.
The same goes for one straight after a time with a colon. So `400 m in 1:30,200 m easy` is two
steps, and `5k in 19:58,4` is a result of 19:58 and a mistake.

A number of meters never has a point, even where its unit is written on another rung. So `1.000 m`
and `400.0 m` are mistakes, and are left out whole. Other units have decimals, so `2.30 min` is
2:18.

### Two runners on one line

After a runner's name, a further colon may end a second name. So it's a mistake, unless it's
directly between two digits or in a comment. Its entry and the rest of the line are left out. A name
that ends in a digit can go unnoticed, as in `Ann: 10k in 42:00, Group 2:5k in 25:00, easy 6:00/km`,
where Ann gets that easy pace. A save adds no line break, so check for one before you append to the
file.

## What's proved, and what's only tested

`stet prove` checks the proofs. What's only tested is tried on examples and generated inputs, by
`stet test --scripts`.

Reading the shorthand and the runners is only tested, and so are the keys and all that's drawn. The
proofs about steps begin once the text has been read, and hold for any workout of up to 10,000
steps. A longer one has no totals, and always overflows.

### Steps and totals

These are **proved**:
- Repeats and ladders unfold in order, with a `between` recovery after every round but the last.
  Each step has its round's number, its target, and its own length or else that round's rung.
- A range such as `400 to 1200 m by 400` that's accepted climbs evenly from its first length to its
  last, with each rung at the nearest meter or second.
- Estimating never changes a step's written length. With no target, its other measure is an
  estimate, which is the nearest second or meter at the runner's pace for that effort. With no such
  pace it's unknown, and a rest covers exactly 0 m.
- Each total is the sum of the steps' whole seconds or meters. It's unknown if any of them is, and
  otherwise it's an estimate if any of them is.
- A time, a distance or a target's pace is worded with `~` exactly when it's an estimate, and as
  `?` exactly when it's unknown.
- A workout overflows exactly when it has more steps than the limit, and at the first that doesn't
  fit.

These are **only tested**:
- A range's three numbers are read correctly, and each unit has the right size.
- A figure has the right digits, and reaches the screen.
- An overflow is flagged on the screen.

### Targets

These are **proved**:
- A step with a pace or a race pace is estimated at that pace, unrounded. One with a time has that
  time and its distance exactly. The runner's paces for efforts change neither.
- A race pace comes from the runner's result in that race. Without one, it's predicted from their
  result that's nearest in meters, or the longer on a tie, and only then counts as an estimate. It's
  unknown exactly when they have no results.
- The pace that's given for a target is the nearest second, and a written one keeps its unit.
- The check of a result or a written target passes exactly the paces from 1:30/km to 20:00/km.

These are **only tested**:
- Targets and results are read correctly, and a target implies the right effort.
- A prediction follows the formula.
- A pace that wasn't written is given in the right unit.
- Each result and each written target goes through that check of its pace.

### The caret and the strip

These are **proved**:
- The caret picks the smallest step, rung or repeat that it touches in the text. That lights every
  step that comes from it, and no other. This relies on the first of the tested points below.
- Every step is in exactly one bar. A bar has the hardest effort of its steps, and counts as lit, or
  as overflowing, exactly when any of them does. The bars' widths are at least a column each, and
  fit in the strip together.

These are **only tested**:
- The right words belong to each step, rung and repeat, and they don't overlap.
- The bars are drawn as they were worked out.

### Exports

These are **proved**:
- A workout is fit to export exactly when no mistake was found in it, it neither overflows nor is
  empty, and it has no race pace for a runner with no results. No other is written.
- An export is only written after a check that its file isn't another workout's or runner's.
- An export is of the text in the editor, for the runner with the chosen name, or else the first.
  It has one row for each step, in order, with its number, effort, written length, distance and
  time, and then the totals. A step with a target also has that target and its pace, which is never
  unknown.

These are **only tested**:
- The mistakes in a workout are found.
- The file has the right name, and the check of it tells workouts and runners apart.
- The rows line up as text, and the headings, notes, rounds and other paces are right.
- A target is kept as it was typed.

### Picking up the runners

A look is the editor's check of the runners' file for a change.

These are **proved**:
- Looking at the runners' file never writes to it. A key that looks saves nothing, and never changes
  the workout or its caret.
- A look never loses what you've typed in the runners. It either changes nothing, or makes what it
  read the runners' text.
- An export comes after a look, and uses the same runner, paces, results and steps that the editor
  has just after it. If that look finds the chosen runner gone, nothing is exported.

These are **only tested**:
- The right keys look, and they read the right file.
- A change does get picked up, and doesn't then count as unsaved.
- The chosen runner stays chosen, and a look finds who's gone.
- The bottom line says how the look went.

### Saving and rescue

Here, picking up the runners' file counts as opening it.

These are **proved**:
- A text counts as unsaved exactly when it differs from what was opened or last saved. Saving never
  changes the text.
- Changes only count as saved once they've been written, and the file is checked first. Ctrl-S and
  "save and quit" only write it if it's missing, or still holds what was opened or last saved.
- Someone else's change is only overwritten when you ask for that, and only if it's the change that
  the editor has noted for its warning.
- A save doesn't skip a file that has been removed, even if its text is unchanged. A file that never
  existed is only written once its text has changed.
- "Save and quit" only quits if nothing is left unsaved, and neither save failed.
- If the editor is interrupted or can't use the terminal, it runs a rescue. That writes each text
  with unsaved changes to a new file, or else prints it.

These are **only tested**:
- Opening a file gives its text.
- The editor notes the right change, and shows the warning. Only Ctrl-O asks to overwrite.
- Ctrl-S tries both files, and each text goes to its own.
- A signal leads to the rescue, with the latest text.

### What's checked as it runs

An index or a sum that isn't proved safe is checked, and so is that every unfolded step has a
length, that one with a time to meet has a distance, and that a predicted time is in range. Only a
bug could fail one. The editor would then say so, and go back to how it was before that key.

### How it's tested

- Generated shorthand is compared with plain models, for its steps and totals, and for the steps
  that light up at every place of the caret. Generated exports are read back.
- Generated numbers with misplaced commas, or with points in meters, are put in each place that
  takes one. Generated times are followed by a comma, steps by stray text and a target, and a
  runner's entries by a second name. What's read has to be just the parts that are sound.
- Generated predictions are compared with the formula in exact arithmetic.
- Saves and looks are compared with a plain model while someone else writes and removes the files.
  Saves also meet a second editor, a failing disk, a power cut and a signal.
- Generated keys are pressed while runners join, leave and change their results, and the screen and
  the exports are compared with a plain model.
- Generated keys are pressed while someone else writes the files, and what's overwritten is compared
  with what the screen had warned of.
- Scripts run the built program on a real terminal, with the longest export.
