# Workouts in Shorthand

A terminal editor for interval workouts. As you type, it unfolds repeats and ladders into steps,
estimates each one at a runner's paces, and draws the effort as a strip of bars. The steps that come
from the words at the caret light up. It exports the numbered sequence that a watch would follow.

    stet build
    tmp/main tuesday.txt
    tmp/main tuesday.txt --runners club.txt --limit 30

The file needn't exist yet. `--limit` is how many steps the watch holds, which is 50 by default.

```
╭ tuesday.txt ───────────────────────────╮╭ Steps ─────────────────────────────╮
│15 min easy                             ││  2 ▶hard       800 m   ~3:28 1/4  ┃│
│4 x (800 m hard, 2 min easy between)    ││  3  easy      ~333 m    2:00 1/4  ┃│
│3 min rest                              ││  4 ▶hard       800 m   ~3:28 2/4  ┃│
│200-400-600 m (sprint, walk between)    ││  5  easy      ~333 m    2:00 2/4   │
│10 min easy                             ││  6 ▶hard       800 m   ~3:28 3/4   │
╰────────────────────────────────────────╯╰────────────────────────────────────╯
╭ Effort ──────────────────────────────────────────────────────────────────────╮
│                   ▁▁▁▁   ▁▁▁▁   ▁▁▁▁   ▁▁▁▁    █   ██      ███               │
│                   ████   ████   ████   ████    █   ██      ███               │
│▁▁▁▁▁▁▁▁▁▁▁▁▁▁▁▁▁▁▁████▁▁▁████▁▁▁████▁▁▁████    █   ██      ███▁▁▁▁▁▁▁▁▁▁▁▁▁  │
│████████████████████████████████████████████▁▁▁▁█▅▅▅██▅▅▅▅▅▅████████████████  │
│                   ▲▲▲▲   ▲▲▲▲   ▲▲▲▲   ▲▲▲▲                                  │
│╵0:00              ╵15:00     ╵~23:56       ╵~34:52         ╵~46:34           │
╰──────────────────────────────────────────────────────────────────────────────╯
 Example: ~58:40, ~10,166 m, 15 steps   watch limit 50, ~ is an estimate
```

`~` marks an estimate, `?` a value that needs a pace the runner doesn't have, and `!` a step that
the watch has no room for.

## The shorthand

| Write | For |
|-|-|
| `15 min easy, 1.5 km tempo, 1:30 rest` | Steps, separated by commas or lines. The units are m, km, mi, s, min and h |
| `4 x (800 m hard, 2 min easy)` | A repeat. Without brackets, only the next step is repeated |
| `4 x (800 m hard, 2 min easy between)` | A recovery that's left off after the last repeat |
| `2 x (3 x (200 m hard, 30 s rest between), 3 min easy between)` | Repeats in repeats |
| `400-800-1200 m hard` | A ladder, whose rungs can be in any order |
| `400 to 1200 m by 400 (hard, 2 min easy between)` | A ladder that grows evenly. An effort with no length takes the rung's |
| `2 km easy # on grass` | A comment |

The efforts are rest, walk, easy (or jog), steady, tempo, hard and sprint.

The runners are kept in runners.txt in the current folder, or in the file that `--runners` names.
Until that exists, there's one called Example. Each has a line:

    Ann: easy 5:40/km, tempo 4:35/km, hard 4:05/km
    Ben: easy 9:00/mi, hard 6:45/mi

## Keys

| Key | Does |
|-|-|
| Tab, Shift-Tab | Chooses the next or the previous runner |
| Ctrl-R | Switches between editing the workout and the runners |
| Ctrl-S | Saves both |
| Ctrl-E | Exports for the chosen runner, to a file such as exports/tuesday-Ann.steps |
| Ctrl-Z, Ctrl-Y | Undoes and redoes |
| Page Up, Page Down | Scrolls the steps |
| F1 | Shows the shorthand |
| Ctrl-Q | Quits, and asks first if there are unsaved changes |

If the terminal closes or a signal stops the editor, unsaved changes go to a new file in unsaved/.

## What's proved

These hold for any workout once it has been read, up to 10,000 steps. A longer one has no totals,
and always overflows.

- Each total is the sum of the steps' whole seconds or meters. It counts as an estimate if any of
  them does, and as unknown if any of them is.
- Estimating never changes a step's written length. Its other measure counts as an estimate, and
  is the nearest second or meter at the runner's pace for that effort.
- Repeats and ladders unfold in order, with a `between` recovery after every round but the last.
  Giving each round its number and its rung's length is only tested.
- A workout overflows exactly when it has more steps than the limit, and at the first that doesn't
  fit.
- An export is refused exactly when a mistake was found, or the workout overflows or is empty. Then
  no export is written.
- The widths of the strip's bars are at least a column each, and fit in the strip together.

## What's only tested

Reading the shorthand and the paces, including finding mistakes and working out a ladder's rungs.
Generated shorthand is compared with a plain model, from the text to the totals. Also only tested
are choosing the runner, which steps light up, what's drawn and exported (including the `~`), the
keys, and saving. Scripts run the built program on a real terminal, with the longest export.
