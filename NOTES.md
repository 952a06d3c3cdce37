# Notes

## Open questions
None.

## Rules that must always hold
1. My coordinates, feeds and speeds never change. Nor does anything else but tool numbers, offset numbers and the setup comment.
2. Every line is cut by a cutter of the same shape and diameter as before, which reaches at least as far. Nothing is cut with whatever the last job left in the spindle.
3. Every offset belongs to the cutter that's in the spindle at that line, and never to the one that's waiting.
4. Two of my cutters never become one.
5. If a cutter is missing, or a line isn't understood, nothing is written.
6. A program that's already labeled for the target machine is left alone. One that's been remapped is labeled for it, so a second run changes nothing.
7. If a comment names the target machine, my program is only remapped when its setup comment says that it's for the `--from` machine.
8. A program with no end is never remapped.
9. Every time a subprogram's line runs, on every call and every repeat, its offsets belong to the cutter that's then in the spindle.
10. A remapped program never calls code that wasn't remapped with it.
11. A file with no M98 or M99 gets the same exit code and output as it did before subprograms were accepted, except where rules 14 to 16 change them.
12. In a remapped program, a cutter that I chose for gets the one that I chose, and never another.
13. Without `--use`, every program gets the same exit code, output and report as it did before there was a `--use`, except where rules 14 to 16 change them, and for the lines that warnings name with `--in-place`.
14. A comment with a word between SETUP and MACHINE never labels my program, and is never changed.
15. A cutter's numbers and sizes all come from one line of its list, and no listed cutter is dropped. No cell may have a line break.
16. In a remapped program, no line with an M6 cuts or moves in Z.

## Other rules
- A replacement has exactly the same diameter, so a reground cutter isn't suitable: a path that's cut without G41 or G42 can't make up for any difference.
- One cutter never stands in for two, even if they're alike. They're usually a rougher and a finisher, with their own wear offsets.
- `--use` never forces a cutter that doesn't suit, or makes two cutters one.
- The cutters that I chose for are matched first, and the others share what's left. If that leaves one with no replacement, the program is refused.
- Cutters are matched from the shortest reach up. Ties go to the lower tool number, on both machines.
- A cutter that only waits, or is only in the setup comment's list, still needs a replacement, so a choice for it counts.
- A choice for a cutter that the program doesn't need keeps nothing back from the others. It needn't suit, and may name the same replacement as another choice.
- Warnings of ignored choices come last, by tool number. They and the refusals write a choice plainly, so `t04=t5` is `T4=T5`.
- Every choice that makes a bad command line is quoted, and not just the first. A bad choice doesn't count as the first of two for its cutter.
- T0, H0 and D0 mean no tool and no offset, and stay as they are.
- A number with a leading zero keeps its width: T01 becomes T07, and T1 becomes T7.
- Within a line, T acts first, then M6, and then H and D. A line can have only one of each, and can't turn an offset both on and off.
- `M6 T2` loads T2, as `T2 M6` does. Programs for older controls, which load the waiting tool and then fetch T2, aren't supported.
- A line that uses another cutter's offset is refused, and so is a program that uses two radius offsets for one cutter.
- A D other than 0 is refused on any line where a drilling cycle may be on, from the cycle's own line onward, since some controls take it for a clearance. The line that cancels the cycle, by G80 or G0 to G3, may have one. An H is always an offset.
- M6 needs a T since the last M6, and an H or a D needs a cutter that this program loaded.
- G43, G41 or G42 with no number uses the last one that was given, which has to be 0 or the loaded cutter's.
- Changing to another cutter with a radius offset in force is refused. With a length offset in force, a cut or a move in Z is refused until the new H or G49. G52, G53, and G28 or G30 with `G91 Z0`, don't count as moves in Z.
- A cut is a line with a drilling cycle's code, or with a coordinate or an L while a cycle or a feed may be on. The X of a G4 isn't one, unless its line also has G1, G2 or G3, as `G1 G4 X1.` does. Nor is a line with G28, G30, G52 or G53, unless it has its own G1, G2 or G3, or a cycle is still on.
- So a G53 move with G1 left on isn't a cut. Some controls do feed there, but to a point on the machine that no offset changes.
- Before its first M6, a program may move in rapid, even in Z, and go home. A line that may cut is refused, which includes a move with no G0 before it.
- A line with an M6 can't be a cut or a move in Z, since a control that moves first would make it with the cutter from before. One that's both is refused as a move in Z.
- A cutter may cut with no length offset on, after G49 or with no G43. That's only right if the work offset is set for that cutter on the new machine.
- A feed after `T0 M6` is allowed, since the spindle is then empty on both machines.
- A program is taken to begin with no offset or cycle on, but perhaps in G1 and G90. Only G0 ends a feed, and a G0, G80 or G91 on a line that begins with / only counts for that line.
- A line that begins with / can't have T, M6, H, D, G40 to G43 or G49.
- A file holds one main program and its subprograms, and one with no code is refused. The main program's O can only be on the first line of code. Only subprograms may follow its M2 or M30, and no code may follow a closing %.
- An end is an M2 or M30 on a line that doesn't begin with /, or a % line after the code. A program with none is refused at its last line of code. If subprograms follow, only M2 or M30 will do, and without one the first subprogram's O line is named.
- Every rule applies to the lines in the order that they run, with each call replaced by its subprogram, once for each repeat. A subprogram's O line, an M98 line and an M99 line are never cuts.
- The words of those three lines may be in any order, and none may be given twice, even N.
- An M2 or M30 in a subprogram is refused even on a line that begins with /.
- The main program's O may be any number, but no subprogram can have the same one, and it can't be called.
- A call is refused at its own line if its subprogram isn't in the file, is already running or would be a fifth level.
- A subprogram is refused at its O line if it never runs or its number was used before, and at its last line of code if it has no M99.
- If a subprogram's line is refused as it runs, the message ends with the calls that led there, nearest first.
- Letters, shapes, headings and machine names may be in either case. Lines may end with LF, CR LF or CR, and comments may be in any encoding that extends ASCII.
- Only ASCII letters count as letters, or match in either case. So `special FRÄSER` isn't `special Fräser`, and `(QUALITÄT 2)` names T2.
- A MACHINE field is MACHINE followed by = or a colon. A setup comment is any that begins with SETUP, and has no letter and nothing outside ASCII from there to its first MACHINE field. A program with two setup comments, or with two MACHINE fields in one, is refused.
- The name in a label runs to a blank, a comma, a colon or a semicolon, so VF2#2 and VF2/VF3 aren't VF2. The end of a name, as in BIG-MACHINE, is never taken for a field.
- What follows that name is a note, so `MACHINE=DMU50 EVO` is a label for DMU50, and `MACHINE=VF2,VF3` is one for VF2.
- A program with no setup comment is refused at the first comment that has the target's name, with no letter or digit just before or after it, or has MACHINE and then = or a colon, with or without blanks between. Only ASCII letters and digits count, since a comment's encoding isn't known. Where there's a setup comment, it alone decides.
- A comment names a tool by T or TOOL and its number, with no letter just before. An alloy's temper isn't a tool, but it's only recognized after four digits and a hyphen, as in 6061-T6. So A356-T6 and 6061 T6 name a tool, and so does a T after a line's or a program's number, as in N1000-T6.
- One setup comment labels the whole file, even from inside a subprogram. A new one goes after the main program's O line, or else after the opening %, or else at the top.
- A program that's labeled for the target is printed or saved to `--out` as it is, and `--in-place` doesn't touch it.
- Nothing else is checked in such a program. It exits with 0 even if it calls a tool that the target lacks, or an unlabeled program follows it in the file. Choices that make a good command line aren't followed, and each gets a warning, even if the program already has that cutter.
- In a list, every cutter has one H and one D, and no two share a T, an H or a D. Sizes have at most 6 decimal places, and a tap's pitch is a length even in inches.
- A list's lines end with LF or CR LF. A lone CR makes a bad list, and inside quotes it's reported as a line break. No other character counts as one.
- A machine's name has only letters, digits, -, _ and dots, and the two lists can't have the same one.
- `--out` can't name an input.
- A program that's a folder, is missing or can't be opened is a bad input file, with `--in-place` too.
