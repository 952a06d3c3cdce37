# Reviews
Each review describes the program as it was then. None of the four bugs below is still open: the
warnings' lines are fixed, and the owner has kept the other three as rules, which are in NOTES.md.
Four of the gaps are closed too: a note taken for the label, a late choice, ditto marks, and a
plunge beside M6.

## 2027-01-07, at b5dcaa0
Two small bugs, both in the warnings about comments. None was found in a program that's written.
The examples go from example/vf2.csv to example/dmu50.csv, and `|` is a line break.

### What was tried, on the built command
- 20,000 drawn jobs with subprograms, repeats, offsets, choices and lists in mm and inches, against
  a model written for this review. About half were accepted. Every exit code and output agreed.
- 20,000 damaged programs, with no panic, and a second run on each that was accepted.
- example/die.nc cut short at every byte, a program twice in one file, and look-alike labels.
- About 45 forms of `--use`, odd line endings and encodings, and odd or huge numbers in the lists.
- Links, pipes, its own output, a full output device, eight runs at once, a file that's replaced
  during `--in-place`, and a run that's killed. Nothing was lost.
- A million tool changes, calls or warnings, 9,999 subprograms, and a line of 14 MB each took about
  a second or less. 3,000 alike cutters took 5 s.

### Bugs, worst first
1. **With `--in-place`, warnings name the wrong line when a label is added above them.**
   - Input: w.nc holds `O1|(T1 ROUGHER)|(T2 FINISHER)|T1 M6|T2 M6|M30`. Run it with `--in-place`.
   - Right answer: `w.nc:3` for T1 and `w.nc:4` for T2. The warnings say what a comment "still
     says", and that's where those comments are in the only w.nc that's left.
   - What it did: it named `w.nc:2` for T1, which is the new setup comment, and `w.nc:3` for T2,
     which is the rougher's comment.
2. **An alloy's temper is warned of as a tool.**
   - Input: `(A356-T6 CASTING)|(6061 T6 PLATE)|(6061-T6)|T6 M6|M30`, with the VF2's 8 mm flat
     listed as T6.
   - Right answer: no warning. NOTES.md says that an alloy's temper isn't a tool.
   - What it did: `warning: a comment still says T6, which is now T3`, for lines 1 and 2.

### For the owner to decide
Each follows the written rules, exits with 0, and could still hurt. The worst are first.
1. **A note can be taken for the label.** `(SETUP FOR DMU50, OLD MACHINE: VF2)|T3 M6|M30` counts as
   labeled for the VF2, so the DMU50's end mill becomes T14, a drill, with no warning. The other way
   round, a VF2 program headed `(SETUP ON VF2, NEXT MACHINE: DMU50)` or
   `(SETUP BACKUP_MACHINE=DMU50)` is called already labeled, and keeps the VF2's numbers.
2. **A choice that comes too late isn't mentioned.** Remap die.nc with `--in-place`, see that T2
   landed on the worn T3, and run it again with `--use T2=T9`. It says that the file is unchanged,
   but not that the choice wasn't followed. The program still cuts with T3.
3. **A list that's cut short in its last number is believed.** If the `--from` list ends with
   `2,2,22,flat,8,2` for a reach of 25, the finisher becomes the 20 mm stub. The report gives only
   the new cutter's sizes, so it doesn't show the 2.
4. **Comments that name old offsets get no warning.** `(SET D21 TO 6.02, CHECK H1)` stays, though
   those are now D57 and H7. Nor do `(TOOL NO. 1)`, `(T#1)`, `(2041-T1)` or `TOOLS 1,2` get one.
5. **`--out` replaces whatever is there without a word,** so repeating a command loses any tuning
   that was done on the new copy.
6. **`T1|M6 T2|G1 X1.|M30` is accepted** and judged as cutting with T2. NOTES.md says that older
   controls, which would load T1, aren't supported, but nothing refuses this or warns of it.
7. **Some moves are allowed with the last job's cutter.** Both `G0 Z-5.` and `G1 F90.|G53 Z-300.`
   are accepted before the first M6.
8. **A copy that stops after the `M2` of `M29`** is taken for a whole program.

An earlier ticket accepted these, and they're still as described:
- An unlabeled program that's already for the target is remapped, even under `(FOR DMU 50)`.
- A file with the target's label exits with 0 even if it's cut short, or if an unlabeled program
  comes before or after the labeled one.
- `MACHINE=DMU50 EVO` counts as DMU50.
- A cut with no length offset on is accepted.

## 2027-01-07, at 01bbae1
A second look at the same code, where the first didn't. Two small bugs, both with letters outside
ASCII. Neither changes a program that's written. The examples are given as above.

### What was tried, on the built command
- NOTES.md's rules 11 and 13: 18,000 drawn files with no subprograms, against builds of 42402b6 and
  d7c048b. All got the same answers.
- 60,000 files with up to four subprograms, each called many times with different cutters, against
  42402b6's answer for the calls written out. The outputs and reports agreed, and every refusal
  named a real fault, at the right line and with the right calls.
- About 35 lists as a spreadsheet or a hand would write them: a byte order mark, other separators
  and encodings, stray quotes, empty pockets, and taps and special shapes in mixed units.
- About 80 odd programs and setup comments, machines with names such as `TOOLS` and `T2`, and a
  remap there and back.
- Closed and slow streams, a limit on file size, hard and dangling links, extended attributes, and
  long or non-UTF-8 file names. Nothing was lost. File permissions weren't tried, as this ran as root.
- Ten million lines took 3 s and 1.2 GB, or 5 s and 1.5 GB as a subprogram. A subprogram of a million
  lines, called from four levels in many different modes, took 3 s.

### Bugs, worst first
1. **A special shape's name isn't matched in either case if it has a letter such as Ä.**
   - Input: `T2 M6|M30`, with `2,2,22,special FRÄSER,8,20` in the `--from` list and
     `3,3,23,special Fräser,8,20` in the `--to` list, both in mm.
   - Right answer: T2 becomes T3, as it does with `FRASER` and `Fraser`. The lists are UTF-8, and
     NOTES.md says that shapes may be in either case.
   - What it did: it exited with 1, and said that the target has no cutter for T2. With
     `--use T2=T3`, it said that T3 is the wrong shape.
2. **The end of a word is warned of as a tool, after such a letter.**
   - Input: `(QUALITÄT 2)|T2 M6|M30`, in UTF-8 or Latin-1.
   - Right answer: no warning, as for `(QUALITAET 2)`. NOTES.md says that a tool's T has no letter
     just before it. It only limits letters to ASCII in the rule about the target's name.
   - What it did: `warning: a comment still says T2, which is now T3`.

### For the owner to decide
Each follows the written rules, and could still hurt. The worst are first.
1. **Two ditto marks in a list's notes can put the wrong cutter in the spindle.** CSV takes all that
   lies between them for one cell, so two rows become one. Give the `--to` list the columns
   `tool,length_offset,radius_offset,note,shape,diameter,reach`, and the rows
   `2,2,52,",flat,12,40|3,3,53,",flat,8,28`. The 8 mm finisher then becomes T2, the 12 mm cutter. It
   exits with 0, and the report calls T2 an 8 mm flat. If the notes are the last column, the second
   cutter is dropped without a word.
2. **A rapid plunge may share a line with M6.** `T1 M6|G0 G43 H1 Z5.|T2 M6 G43 H2 Z-4.|M30` is
   accepted. A control that moves first would go to Z-4 with T1 still in the spindle. A ticket allows
   rapid moves on that line, but doesn't mention one that goes down with the next cutter's H.
3. **A cutter's replacement can differ from one program of a folder to the next.** Let both lists
   have alike 8 mm flats as T1, the rougher, and T2, the finisher. `T1 M6|T2 M6|M30` keeps both, but
   `T2 M6|M30` is moved to the rougher. And a choice of the finisher's replacement doesn't keep it
   from the rougher, in a program that only roughs.
4. **A remap often can't be undone,** and `--in-place` keeps no copy. die.nc goes to the DMU50, but
   is refused on the way back, since the VF2's own T1 and T2 have less reach than their replacements.
5. **A comment's tool gets no warning if the program doesn't call it.** In
   `(IF IT CHATTERS USE T3)|T1 M6|T2 M6|M30`, T3 has become another cutter, the program's finisher.
6. **A note can be taken for the list of tools.** `(SETUP MACHINE=VF2 ORIGINAL_TOOLS=T1,T2)` becomes
   `ORIGINAL_TOOLS=T7,T3`, with no warning. `(SETUP MACHINE=VF2 CHECK TOOLS: SEE SHEET)` is refused.
7. **Most metric cutters can't be matched from a list in inches.** 8 mm has no exact size in inches,
   so 0.31496, 0.314961 and 0.315 are all the wrong diameter for it, even with `--use`.
