# Notes

## Open questions
SPEC.md is a short brief, so these were decided here. The owner may want them otherwise.
- **Is a reground cutter suitable?** No: the diameter has to be exactly the same, since a path that's cut without G41 or G42 can't make up for any difference.
- **May one cutter stand in for two?** No. Two alike are usually a rougher and a finisher, with their own wear offsets.
- **What if a line uses another cutter's offset?** The edit stops. It may be a slip or a trick, and guessing could crash the spindle. So a program that uses two radius offsets for one cutter is refused too.
- **Which tool does `M6 T2` load?** T2, as `T2 M6` does. Some older controls load the waiting tool and then fetch T2, and their programs aren't supported.
- **What if a program has no setup comment?** It's taken to be for the `--from` machine, and gets a comment, so that it can't be remapped twice.

## Rules that must always hold
1. My coordinates, feeds and speeds never change. Nor does anything else but tool numbers, offset numbers and the setup comment.
2. Every line is cut by a cutter of the same shape and diameter as before, which reaches at least as far.
3. Every offset belongs to the cutter that's in the spindle at that line, and never to the one that's waiting.
4. Two of my cutters never become one.
5. If a cutter is missing, or a line isn't understood, nothing is written.
6. A program that's already labeled for the target machine is left alone.
