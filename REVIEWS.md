# Reviews

## 2027-01-07, at 0686737

Two small bugs were found, both in reading text. Each shows a mistake on the screen, so neither is
silent. None was found in picking up the runners, in saving or in the arithmetic.

### What was tried
All of it was on the built program, in a terminal.
- Picking up: a runners' file that was rewritten, renamed into place, emptied, cut short, not text,
  a folder, a pipe, or the workout's own file. Links that were pointed elsewhere, and folders that
  appeared or were replaced. Two editors, keys in a burst, and a runner who left and came back.
- Saving and rescue: a conflict, undo after one, a removed file, and a terminal that closed.
- About 70 odd workouts and runners' lines, odd names, CR LF, tabs, a paste, and screens down to 10
  by 3.
- 400 generated workouts with nested repeats, ladders and targets, each exported just after a
  pick-up. All 11,137 steps, and the totals, matched a separate model in exact fractions.
- 10,000 steps with 10,000 runners, a ladder of 10,000 rungs, and 199 nested repeats. The slowest
  took under 2 s to start, take a dozen keys and export.

### Bugs

**1. A comma after a time such as 20:00 isn't a separator if a three-digit length comes next.**
- Input: the workout `5 x 1 km @ 5k pace`, the runner
  `Ann: 10k in 45:00, 5k in 20:00,800 m in 2:30`, and Ctrl-E.
- Right answer: three results, and five steps of ~4:00 at 4:00/km, as with a space after the comma.
  Commas separate entries, and README.md only allows one inside a length in meters. No space is
  needed anywhere else: `20:00,10k in 42:00` and `1:33:00,1500 m in 5:00` both work.
- What it did: it dropped both the 5k and the 800 m, and exported five steps of ~4:19 at ~4:19/km,
  predicted from the 10k. The screen said that the list of runners has a mistake, and Ctrl-R gives
  that as "A time such as 1:30 or 1:05:00 needs no unit."
- In a workout, `4 x (400 m in 1:30,200 m easy between)` should be 7 steps. It has none, with the
  same message, and can't be exported. `400 m in 90 s,200 m easy` and `400 m in 1:30,1200 m easy`
  both work.

**2. A step is estimated without its target if a stray number comes before the target.**
- Input: the workout `400 m hard x 4 @ 5k pace`, and the runner `Ann: hard 4:30/km, 5k in 20:00`.
- Right answer: a mistake, and no steps, as for `400 m hard x @ 5k pace`. NOTES.md says that a step
  is left out if its target comes after a stray word or a closing bracket, and rule 11 that it's
  never estimated at another pace.
- What it did: it said "Expected a comma.", but listed and added up the step as ~1:48, which is
  Ann's hard pace. At the target it would be ~1:36. The export is refused, so only the screen is
  wrong. `400 m hard 4x @ 5k pace` and `4 x (400 m hard) 2 @ 5k pace` keep their steps too.

### For the owner to decide
Each of these was seen, and follows the written rules or falls between them. Worst first.
1. **Should there be a way back from a pick-up?** Add Cy and save. Another program empties the file,
   and you press Tab. The editor held the last copy of the runners, and Ctrl-Z can't bring it back.
   Two editors can do this alone: one saves Cy, the file is removed, and Ctrl-S in the other writes
   its older runners. The first then picks those up, and Cy is lost.
2. **Should Ctrl-E export while a change is held back?** With one unsaved letter in the runners, it
   exports Ann's old 20:00 though the file has 19:00. The bottom line says so, until the next key.
   Typing can only be kept by Ctrl-O, which loses the 19:00. This is NOTES.md's open question.
3. **Should Tab or Ctrl-R say that the chosen runner is gone?** Choose Ben, and have another program
   remove him. Ctrl-R says only "Runners updated.", and the next Ctrl-E exports for Ann at once.
4. **Should a runner who replaces Example count as chosen?** Start with no runners' file, rename
   Example to Ann, and save. Another program adds Cy above her. Ctrl-R now switches to Cy, though
   Ann is still there, and Ctrl-E in its place says "Not exported, because Example is gone."
5. **Should a pick-up that loses a result stop that export?** If Ann's line is cut short after
   `10k in 45:00`, Ctrl-E says "Runners updated. Exported", with ~4:19/km predicted in place of her
   4:00/km. A mistyped result, such as `5k in 19:58.4`, also gives way to a prediction, with a
   warning on the screen but none in the export.
6. **Should `400 m in 1 min 30 s` be left out, as a result written that way is?** It's a mistake,
   and isn't exported, but it's listed and added up as exactly 1:00, at 2:30/km.

Three gaps that README.md or NOTES.md names behave as they say, and earlier tickets accepted them.
`20-2 min hard` is exported as 22 minutes, 2027/week2 replaces the export of 2026/week2, and unsaved
changes are lost if the terminal closes while unsaved/ can't be written.

### What's called proved
README.md said that a changed runners' file is always picked up, unless the runners are unsaved, and
that a look keeps the chosen name. In a scratch copy, the claims of `App.pick_up_runners` and
`look_at_runners` were all still proved when:
- `App.pick_up_runners` called every changed file of over 100 bytes unreadable;
- `look_at_runners` ignored every file of over 200 bytes;
- `look_at_runners` chose another name after each pick-up.

The committed code does none of these. README.md now calls those two rules only tested.
