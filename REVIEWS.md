# Reviews

## 2027-01-07, at 0686737

Two small bugs were found, both in reading text. Each shows a mistake on the screen, so neither is
silent. None was found in picking up the runners, in saving or in the arithmetic.

### What was tried
All of it was on the built program, in a terminal.
- Picking up: a runners' file that was rewritten, renamed into place, emptied, cut short, not text,
  a folder, a pipe, or the workout's own file. Links that were pointed elsewhere, and folders that
  appeared or were replaced. Two editors, keys in a burst, and a runner who left and came back.
- Saving and rescue: a conflict, undo after one, a removed file, and a terminal that closed.
- About 70 odd workouts and runners' lines, odd names, CR LF, tabs, a paste, and screens down to 10
  by 3.
- 400 generated workouts with nested repeats, ladders and targets, each exported just after a
  pick-up. All 11,137 steps, and the totals, matched a separate model in exact fractions.
- 10,000 steps with 10,000 runners, a ladder of 10,000 rungs, and 199 nested repeats. The slowest
  took under 2 s to start, take a dozen keys and export.

### Bugs

**1. A comma after a time such as 20:00 isn't a separator if a three-digit length comes next.**
- Input: the workout `5 x 1 km @ 5k pace`, the runner
  `Ann: 10k in 45:00, 5k in 20:00,800 m in 2:30`, and Ctrl-E.
- Right answer: three results, and five steps of ~4:00 at 4:00/km, as with a space after the comma.
  Commas separate entries, and README.md only allows one inside a length in meters. No space is
  needed anywhere else: `20:00,10k in 42:00` and `1:33:00,1500 m in 5:00` both work.
- What it did: it dropped both the 5k and the 800 m, and exported five steps of ~4:19 at ~4:19/km,
  predicted from the 10k. The screen said that the list of runners has a mistake, and Ctrl-R gives
  that as "A time such as 1:30 or 1:05:00 needs no unit."
- In a workout, `4 x (400 m in 1:30,200 m easy between)` should be 7 steps. It has none, with the
  same message, and can't be exported. `400 m in 90 s,200 m easy` and `400 m in 1:30,1200 m easy`
  both work.

**2. A step is estimated without its target if a stray number comes before the target.**
- Input: the workout `400 m hard x 4 @ 5k pace`, and the runner `Ann: hard 4:30/km, 5k in 20:00`.
- Right answer: a mistake, and no steps, as for `400 m hard x @ 5k pace`. NOTES.md says that a step
  is left out if its target comes after a stray word or a closing bracket, and rule 11 that it's
  never estimated at another pace.
- What it did: it said "Expected a comma.", but listed and added up the step as ~1:48, which is
  Ann's hard pace. At the target it would be ~1:36. The export is refused, so only the screen is
  wrong. `400 m hard 4x @ 5k pace` and `4 x (400 m hard) 2 @ 5k pace` keep their steps too.

### For the owner to decide
Each of these was seen, and follows the written rules or falls between them. Worst first.
1. **Should there be a way back from a pick-up?** Add Cy and save. Another program empties the file,
   and you press Tab. The editor held the last copy of the runners, and Ctrl-Z can't bring it back.
   Two editors can do this alone: one saves Cy, the file is removed, and Ctrl-S in the other writes
   its older runners. The first then picks those up, and Cy is lost.
2. **Should Ctrl-E export while a change is held back?** With one unsaved letter in the runners, it
   exports Ann's old 20:00 though the file has 19:00. The bottom line says so, until the next key.
   Typing can only be kept by Ctrl-O, which loses the 19:00. This is NOTES.md's open question.
3. **Should Tab or Ctrl-R say that the chosen runner is gone?** Choose Ben, and have another program
   remove him. Ctrl-R says only "Runners updated.", and the next Ctrl-E exports for Ann at once.
4. **Should a runner who replaces Example count as chosen?** Start with no runners' file, rename
   Example to Ann, and save. Another program adds Cy above her. Ctrl-R now switches to Cy, though
   Ann is still there, and Ctrl-E in its place says "Not exported, because Example is gone."
5. **Should a pick-up that loses a result stop that export?** If Ann's line is cut short after
   `10k in 45:00`, Ctrl-E says "Runners updated. Exported", with ~4:19/km predicted in place of her
   4:00/km. A mistyped result, such as `5k in 19:58.4`, also gives way to a prediction, with a
   warning on the screen but none in the export.
6. **Should `400 m in 1 min 30 s` be left out, as a result written that way is?** It's a mistake,
   and isn't exported, but it's listed and added up as exactly 1:00, at 2:30/km.

Three gaps that README.md or NOTES.md names behave as they say, and earlier tickets accepted them.
`20-2 min hard` is exported as 22 minutes, 2027/week2 replaces the export of 2026/week2, and unsaved
changes are lost if the terminal closes while unsaved/ can't be written.

### What's called proved
README.md said that a changed runners' file is always picked up, unless the runners are unsaved, and
that a look keeps the chosen name. In a scratch copy, the claims of `App.pick_up_runners` and
`look_at_runners` were all still proved when:
- `App.pick_up_runners` called every changed file of over 100 bytes unreadable;
- `look_at_runners` ignored every file of over 200 bytes;
- `look_at_runners` chose another name after each pick-up.

The committed code does none of these. README.md now calls those two rules only tested.

## 2027-01-07, a second review, at 4125de0

One bug was found. It shows a mistake on the screen, but still exports a wrong pace. The code hasn't
changed since the review above, so its two bugs and six questions are still open.

### What was tried
All of it was on the built program, in a terminal, and mostly where the first review didn't look.
- About 130 more workouts and runners' lines: decimal commas and points, ranges of paces, ladders
  in ladders, mixed units, lines that run together, and notes among the results.
- Editing: each Ctrl key, Alt keys, the mouse, pastes with control characters, resizing, and keys
  inside both dialogs. After each of 40 runs of 80 random keys, undo brought the first text back.
- Drawing: underlines after tabs, CR LF, wide characters and wrapped lines. In 1,093 random moves,
  among scrolls and resizes, the caret's line and its lit steps were always in view.
- Files: 20 odd paths through a save, an export and a rescue. Links and pipes as exports, one file
  as both texts, bad options, and signals while it asks whether to quit.
- Typing into 10,000 steps, 10,000 lines of mistakes or 2,000 runners took under 50 ms a key.

### Bugs

**1. A result with a decimal comma counts as a race of just the digits after the comma.**
- Input: the workout `5 x 1 km @ 5k pace`, the runner `Ann: 7,5 km in 32:00, 5k in 20:00`, and
  Ctrl-E.
- Right answer: `7,5 km in 32:00` is a mistake and is left out, so there are five steps of ~4:00 at
  4:00/km. That's what `7,500 km` gives. README.md says that a comma is never a decimal point, and
  NOTES.md's rule 9 that a length which the rule on commas refuses never reaches an export.
- What it did: it took 32:00 as Ann's 5k, refused her real one as a second result, and exported five
  steps at 6:24/km, with no `~` on the pace. The screen said that the list of runners has a mistake,
  but Ctrl-R underlines only the `7` and her real result, and says "This distance already has a
  result. Write just one." The export has no warning.
- It can be far too fast as well. `Ann: 2,4 km in 10:30` is exported at ~2:40/km, where she should
  need a result. With `2.4 km` it's ~4:34/km.
- In a workout, `4 x (1,5 km hard, 2 min easy between)` is listed and added up with four steps of
  5,000 m. That isn't exported, but the message is "This needs a unit", and not about the comma.

### For the owner to decide
Each of these was seen, and follows the written rules or falls between them. Worst first.
1. **Should results still count after what looks like another runner's name?** Type
   `Ann: easy 5:40/km, 10k in 42:00, hard 4:05/km` with no Enter, and save, which adds no line break.
   Then run `echo 'Ben: easy 6:00/km, 5k in 25:00' >> runners.txt`. Ctrl-E says "Runners updated.
   Exported", and Ann's 5k pace is Ben's 5:00/km, unmarked, in place of her ~4:02/km. The screen
   says only that the list has a mistake.
2. **Should `half in 1 h, 35 min` be left out, as it is without the comma?** It counts as a half in
   one hour, and 5k pace is exported as ~2:37/km. The `35` is shown as a mistake.
3. **Should a point that's likely a slip be a mistake?** `10.000 m easy` is exported as 10 m, and
   `2.30 min easy` as 2:18. The result `5k in 19.30 min` counts as 19:18. None shows a mistake.
4. **Should the strip give way before the text does?** On a screen of 40 by 13, export
   `1 km @ 5k pace` for a runner with no results. The messages wrap, and the text has no row left,
   though the strip keeps five.
5. **Should `tue` and `tue.txt` share an export?** Each replaces the other's exports/tue-Ann.steps
   without a word, though NOTES.md only says that of workouts with the same file name.
