# Reviews

## 2027-01-07, at b5dcaa0
Two small bugs, both in the warnings about comments. None was found in a program that's written.
The examples go from example/vf2.csv to example/dmu50.csv, and `|` is a line break.

### What was tried, on the built command
- 20,000 drawn jobs with subprograms, repeats, offsets, choices and lists in mm and inches, against
  a model written for this review. About half were accepted. Every exit code and output agreed.
- 20,000 damaged programs, with no panic, and a second run on each that was accepted.
- example/die.nc cut short at every byte, a program twice in one file, and look-alike labels.
- About 45 forms of `--use`, odd line endings and encodings, and odd or huge numbers in the lists.
- Links, pipes, its own output, a full output device, eight runs at once, a file that's replaced
  during `--in-place`, and a run that's killed. Nothing was lost.
- A million tool changes, calls or warnings, 9,999 subprograms, and a line of 14 MB each took about
  a second or less. 3,000 alike cutters took 5 s.

### Bugs, worst first
1. **With `--in-place`, warnings name the wrong line when a label is added above them.**
   - Input: w.nc holds `O1|(T1 ROUGHER)|(T2 FINISHER)|T1 M6|T2 M6|M30`. Run it with `--in-place`.
   - Right answer: `w.nc:3` for T1 and `w.nc:4` for T2. The warnings say what a comment "still
     says", and that's where those comments are in the only w.nc that's left.
   - What it did: it named `w.nc:2` for T1, which is the new setup comment, and `w.nc:3` for T2,
     which is the rougher's comment.
2. **An alloy's temper is warned of as a tool.**
   - Input: `(A356-T6 CASTING)|(6061 T6 PLATE)|(6061-T6)|T6 M6|M30`, with the VF2's 8 mm flat
     listed as T6.
   - Right answer: no warning. NOTES.md says that an alloy's temper isn't a tool.
   - What it did: `warning: a comment still says T6, which is now T3`, for lines 1 and 2.

### For the owner to decide
Each follows the written rules, exits with 0, and could still hurt. The worst are first.
1. **A note can be taken for the label.** `(SETUP FOR DMU50, OLD MACHINE: VF2)|T3 M6|M30` counts as
   labeled for the VF2, so the DMU50's end mill becomes T14, a drill, with no warning. The other way
   round, a VF2 program headed `(SETUP ON VF2, NEXT MACHINE: DMU50)` or
   `(SETUP BACKUP_MACHINE=DMU50)` is called already labeled, and keeps the VF2's numbers.
2. **A choice that comes too late isn't mentioned.** Remap die.nc with `--in-place`, see that T2
   landed on the worn T3, and run it again with `--use T2=T9`. It says that the file is unchanged,
   but not that the choice wasn't followed. The program still cuts with T3.
3. **A list that's cut short in its last number is believed.** If the `--from` list ends with
   `2,2,22,flat,8,2` for a reach of 25, the finisher becomes the 20 mm stub. The report gives only
   the new cutter's sizes, so it doesn't show the 2.
4. **Comments that name old offsets get no warning.** `(SET D21 TO 6.02, CHECK H1)` stays, though
   those are now D57 and H7. Nor do `(TOOL NO. 1)`, `(T#1)`, `(2041-T1)` or `TOOLS 1,2` get one.
5. **`--out` replaces whatever is there without a word,** so repeating a command loses any tuning
   that was done on the new copy.
6. **`T1|M6 T2|G1 X1.|M30` is accepted** and judged as cutting with T2. NOTES.md says that older
   controls, which would load T1, aren't supported, but nothing refuses this or warns of it.
7. **Some moves are allowed with the last job's cutter.** Both `G0 Z-5.` and `G1 F90.|G53 Z-300.`
   are accepted before the first M6.
8. **A copy that stops after the `M2` of `M29`** is taken for a whole program.

An earlier ticket accepted these, and they're still as described:
- An unlabeled program that's already for the target is remapped, even under `(FOR DMU 50)`.
- A file with the target's label exits with 0 even if it's cut short, or if an unlabeled program
  comes before or after the labeled one.
- `MACHINE=DMU50 EVO` counts as DMU50.
- A cut with no length offset on is accepted.
