# Notes

## Open questions
None.

## Rules that must always hold
1. My coordinates, feeds and speeds never change. Nor does anything else but tool numbers, offset numbers and the setup comment.
2. Every line is cut by a cutter of the same shape and diameter as before, which reaches at least as far. Nothing is cut with whatever the last job left in the spindle.
3. Two of my cutters never become one, even if they're alike. They're usually a rougher and a finisher, with their own wear offsets.
4. In a remapped program, a cutter that I chose for gets the one that I chose, and never another.
5. Every time a line runs, on every call and every repeat, its offsets belong to the cutter that's then in the spindle, and never to the one that's waiting.
6. In a remapped program, no line with an M6 cuts or moves in Z.
7. A remapped program never calls code that wasn't remapped with it.
8. If a cutter is missing, or a line isn't understood, nothing is written.
9. A program with no end is never remapped.
10. A program that's already labeled for the target machine is left alone. One that's been remapped is labeled for it, so a second run changes nothing.
11. If a comment names the target machine, my program is only remapped when its setup comment says that it's for the `--from` machine.
12. A comment with a word between SETUP and MACHINE never labels my program, and is never changed.
13. A cutter's numbers and sizes all come from one line of its list, and no listed cutter is dropped. No cell may have a line break.

## Other rules
These add to SPEC.md and README.md.

### Files and spelling
- `--out` can't name an input.
- A program that's a folder, is missing or can't be opened is a bad input file, with `--in-place` too.
- Letters, shapes, headings and machine names may be in either case. A program's lines may end with LF, CR LF or CR, and its comments may be in any encoding that extends ASCII.
- Only ASCII letters and digits count as such, or match in either case. So `special FRÄSER` isn't `special Fräser`, and `(QUALITÄT 2)` names T2.

### Tool lists
- Every cutter has one H and one D, and no two share a T, an H or a D. So a program that uses two radius offsets for one cutter is refused.
- Sizes have at most 6 decimal places, and a tap's pitch is a length even in inches.
- A list's lines end with LF or CR LF. A lone CR makes a bad list, and inside quotes it's reported as a line break. No other character counts as one.
- A machine's name has only letters, digits, -, _ and dots, and the two lists can't have the same one.

### Matches and choices
- Cutters are matched from the shortest reach up. Ties go to the lower tool number, on both machines.
- A cutter that only waits, or is only in the setup comment's list, still needs a replacement, so a choice for it counts.
- A choice for a cutter that the program doesn't need may be unsuitable, or name the same replacement as another choice.
- Every choice that makes a bad command line is quoted, and not just the first. A bad choice doesn't count as the first of two for its cutter.

### Tool changes and offsets
- T0, H0 and D0 mean no tool and no offset, and stay as they are.
- A number with a leading zero keeps its width: T01 becomes T07, and T1 becomes T7.
- Within a line, T acts first, then M6, and then H and D. A line can have only one of each, and can't turn an offset both on and off.
- A line that begins with / can't have T, M6, H, D, G40 to G43 or G49.
- M6 needs a T since the last M6, and an H or a D needs a cutter that this program loaded.
- G43, G41 or G42 with no number uses the last one that was given, which has to be 0 or the loaded cutter's.
- Changing to another cutter with a radius offset in force is refused. With a length offset in force, a cut or a move in Z is refused until the new H or G49.
- A D other than 0 is refused from a drilling cycle's own line onward, but the line that cancels the cycle, by G80 or G0 to G3, may have one. An H is always an offset.

### Cuts and moves in Z
- A cut is a line with a drilling cycle's code, or with a coordinate or an L while a cycle or a feed may be on. The X of a G4 isn't one, unless its line also has G1, G2 or G3, as `G1 G4 X1.` does. Nor is a line with G28, G30, G52 or G53, unless it has its own G1, G2 or G3, or a cycle is still on.
- So a G53 move with G1 left on isn't a cut. Some controls do feed there, but to a point on the machine that no offset changes.
- A subprogram's O line, an M98 line and an M99 line are never cuts.
- A program is taken to begin with no offset or cycle on, but perhaps in G1 and G90. So a move with no G0 before it may be a cut.
- Only G0 ends a feed, and a G0, G80 or G91 on a line that begins with / only counts for that line.
- A line with an M6 that's both a cut and a move in Z is refused as a move in Z.
- Before its first M6, a program may go home, or make any other move that isn't a cut.
- A cutter may cut with no length offset on, after G49 or with no G43. That's only right if the work offset is set for that cutter on the new machine.
- A feed after `T0 M6` is allowed, since the spindle is then empty on both machines.

### Programs and subprograms
- The main program's O can only be on the first line of code. It may be any number, but no subprogram can have the same one, and it can't be called.
- Only subprograms may follow the main program's M2 or M30, and no code may follow a closing %.
- A program with no end is refused at its last line of code. If subprograms follow a main program with no M2 or M30, the first one's O line is named.
- The words of an M98, an M99 or a subprogram's O line may be in any order, and none may be given twice, even N.
- An M2 or M30 in a subprogram is refused even on a line that begins with /.
- A call is refused at its own line if its subprogram isn't in the file, is already running or would be a fifth level.
- A subprogram is refused at its O line if it never runs or its number was used before, and at its last line of code if it has no M99.
- If a subprogram's line is refused as it runs, the message ends with the calls that led there, nearest first.

### Labels
- A MACHINE field is MACHINE and then = or a colon, with or without blanks between. A setup comment begins with SETUP, and has such a field.
- A program with two setup comments, or with two MACHINE fields in one, is refused.
- The name in a label runs to a blank, a comma, a colon or a semicolon, so VF2#2 and VF2/VF3 aren't VF2. The end of a name, as in BIG-MACHINE, is never taken for a field.
- What follows that name is a note, so `MACHINE=DMU50 EVO` is a label for DMU50, and `MACHINE=VF2,VF3` is one for VF2.
- A comment names the target if it has the target's name with no letter or digit just before or after it. An unlabeled program is refused at the first comment that does, or that has a MACHINE field. Where there's a setup comment, it alone decides.
- One setup comment labels the whole file, even from inside a subprogram. A new one goes after the main program's O line, or else after the opening %, or else at the top.
- A program that's labeled for the target is printed or saved to `--out` as it is, and `--in-place` doesn't touch it. It exits with 0 even if it needs a tool that the target lacks, or an unlabeled program follows it in the file.

### Warnings
- A comment names a tool by T or TOOL and its number, with no letter just before. An alloy's temper isn't a tool, but it's only recognized after four digits and a hyphen, as in 6061-T6. So A356-T6 and 6061 T6 name a tool, and so does a T after a line's or a program's number, as in N1000-T6.
- Warnings of ignored choices come last, by tool number. They and the refusals write a choice plainly, so `t04=t5` is `T4=T5`.
- If a program is labeled for the target, a choice gets its warning even when the program already has that cutter.
