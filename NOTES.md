# Notes

## Open questions
- **What is the watch's step limit?** SPEC.md gives no number. It's 50 unless `--limit` sets
  another, and it counts unfolded steps, as if the watch had no repeat step of its own.
- **Should a workout that overflows be exported?** It isn't, since a watch couldn't follow it.
- **Which watch is the export for?** None is named, so it's a numbered list in plain text.

## Rules that must always hold
1. The total time and distance are exactly the sums of the steps, in whole seconds and meters.
2. A length that I wrote is never changed. The other one comes from the chosen runner's pace, and
   is marked as an estimate, as is any total that includes it.
3. Repeats and ladders unfold in the order that I wrote them, and a recovery marked `between` comes
   after every round but the last.
4. A workout that's too long for the watch is flagged at the first step that doesn't fit, and one
   that fits is never flagged.
5. An export is the whole workout. Nothing is exported while it has a mistake or overflows.
6. The steps that light up are the ones that the words at the caret produced.
7. What I typed isn't thrown away unless I say so, and saving doesn't silently overwrite someone
   else's changes.
