# toolremap

Changes the tool numbers in a hand-tuned milling program to suit another machine. It matches real
cutters, and keeps each one's length and radius offsets attached.

    stet build -o tmp/toolremap
    tmp/toolremap example/die.nc --from example/vf2.csv --to example/dmu50.csv --out tmp/die.nc

It reports its matches on standard error, to check against the machine before the first cut:

    VF2        DMU50        cutter on DMU50
    T1 H1 D21  T7 H7 D57    bull 0.5, diameter 12 mm, reach 40 mm
    T2 H2 D22  T3 H3 D53    flat, diameter 8 mm, reach 28 mm
    T3 H3 D23  T14 H14 D64  drill 118, diameter 6.8 mm, reach 45 mm

Without `--out` it prints the new program, and with `--in-place` it replaces the old one. It exits
with 0 if the program is ready for the target machine, 1 if it's refused, 2 for a bad command line,
tool list or input file, and 3 if the output can't be written or the program can't be replaced.

## Limits to know first
- `--out` overwrites without asking, and `--in-place` keeps no copy. Keep your original: a remap
  often can't be reversed, since the replacements reach further than the cutters that they replace.
- Diameters must be exactly equal, since a path that's cut without G41 or G42 can't make up any
  difference. So a reground cutter won't match, and nor will most metric ones in an inch list.
- A list that's cut short in its last number is believed, so a reach of 25 may be read as 2.
- Alike cutters may be matched differently from one program to the next, unless each is chosen.
- Comments that name offsets, or tools that the program doesn't need, get no warning.
- A field such as `ORIGINAL_TOOLS=` in the setup comment is taken for its list of tools.
- `M6 T2` is always taken to load T2, though older controls load the waiting tool and then fetch T2.
- Rapid and G53 moves may come before the first M6, even in Z, with the last job's cutter loaded.

## Tool lists
A list is a CSV file in UTF-8. Its columns may be in any order, and others are ignored.

    machine,VF2
    units,mm
    tool,length_offset,radius_offset,shape,diameter,reach
    1,1,21,bull 0.5,12,35

Every row has to be on one line. A line break inside any cell, even an ignored one, makes a bad
list, so every quote has to be closed on its own line. Write a ditto mark as `""""`, as a
spreadsheet does.

The units are `mm` or `inch`, and the two lists may differ. A shape is `flat`, `ball`, `face`,
`reamer`, `bull RADIUS`, `drill ANGLE`, `spot ANGLE`, `chamfer ANGLE`, `tap PITCH`, or `special NAME`
for anything else, which is matched by its name.

Each cutter that the program calls gets its own replacement: the shortest free one with the same
shape, the same diameter and at least the same reach. If any are missing, they're all named, and
nothing is written.

## Choosing a replacement
The lists don't say which cutter is worn, so you can choose:

    tmp/toolremap example/die.nc --from example/vf2.csv --to example/dmu50.csv --use T2=T9

T2 of the `--from` list then becomes T9 of the `--to` list, with T9's H and D, and its row in the
report ends with `(chosen)`. Give `--use` once for each cutter, in any order. The T may be in either
case, and leading zeros don't count. The other cutters are matched as usual, from what's left.

- **A choice still has to suit.** The program is refused if a chosen cutter has another shape or
  diameter or less reach, if it's chosen for two cutters that the program needs, or if that leaves
  another with no replacement.
- **One command line can serve a folder of programs.** A choice for a cutter that a program doesn't
  need has no effect, apart from a warning when it's remapped.
- **A choice can't change a program that's already labeled for the target.** It's left alone, with a
  warning for each choice. To choose again, start from the original program.
- **Some choices are a bad command line,** whatever the program holds: any other form, T0, a tool
  that isn't in its list, and a second choice for the same cutter.

## Programs
| | The supported subset |
|-|-|
| Tools | `T` fetches a cutter, and `M6` loads the one that's waiting or is called on its line |
| Offsets | `H` for G43 and G49, and `D` for G40 to G42. On any line, they have to be the loaded cutter's |
| Subprograms | `M98` with `P` and `L`, and `O` to `M99`, in the same file |
| Other G codes | 0–4, 9, 17–21, 28, 30, 52–59, 61, 64, 73, 74, 76, 80–91, 94, 95, 98, 99 |
| Other M codes | 0–5, 7–9, 19, 29, 30 |
| Other words | A B C F I J K L N O P Q R S X Y Z, each with a plain number |
| Marks | `(comments)`, `%` on its own line, `;` at a line's end, and `/` at its start |

Anything else is refused with its line number, including macros, M97 and G10. So is a cut
before the first tool change, a cut or a move in Z with an offset that's still in force from an
earlier cutter, a D other than 0 while a drilling cycle may be on, and a file with no code or with
two main programs.

A line with an M6 can't cut or move in Z, up or down, since some controls move first. G52, G53, and
G28 or G30 with `G91 Z0`, aren't moves in Z. Those, and rapid moves with no Z, may share the line.

A program has to have an end, or it may have been cut short. That's an M2 or M30 on a line that
doesn't begin with `/`, or a `%` line after the code. A copy that stops inside `M29`, just after the
2, can't be told from one that ends with M2.

The setup comment labels a program with its machine, and may end with a list of its tools:

    (SETUP MACHINE=VF2 VISE ON THE LEFT TOOLS=T1,T2,T3)

Those two fields are rewritten, and a program with no label gets one. A program that's labeled for
the target machine is left alone, and one that's labeled for a third machine is refused. Other
comments never change, but there's a warning for each that names one of the program's tools by its
old number, as `T1` or `TOOL 1`. It names the comment's line in the input, or with `--in-place`, its
new line.

There can be no letter, and nothing outside ASCII, between SETUP and the first MACHINE field. So
`(SETUP 2: MACHINE=VF2)` is a label, but `(SETUP OP1 MACHINE=VF2)` is an ordinary comment.

A program with no label is refused if a comment names the target machine, or has `MACHINE=` or
`MACHINE:`. Add a setup comment to say which machine it's for. **Any other unlabeled program is
taken to be for the `--from` machine,** so one that's already for the target, and doesn't say so, is
remapped to the wrong cutters.

## Subprograms
The main program comes first and ends with M2 or M30. Its subprograms follow in any order, before
any closing `%`:

    T1 M6
    G0 G43 H1 Z1. D21
    M98 P1001 L3 (ROUGH, THREE PASSES)
    T2 M6
    G0 G43 H2 Z-4. D22
    M98 P1001 (FINISH)
    M30
    O1001
    G91 G1 Z-2. F180.
    G90 G41 X19.8
    G40 X0.
    M99

The P, the L and a subprogram's O are digits alone, from 1 to 9999. An M98, M99 or subprogram's O
line may also have an N, comments and a closing `;`, but nothing else. Calls nest four deep at most.

The file is judged as if each call were replaced by its subprogram's lines, once for each repeat,
but it's written in its own order. So these two cutters can share the contour, since each gives its
own D. If the contour said D21, the finisher would be refused:

    die.nc:10: D21 doesn't belong to the loaded cutter, T2, which has D22 (called from line 6)

A call to a subprogram that isn't in the file is refused, since the control's copy would still have
the old numbers. So is a subprogram that never runs, calls itself, has no M99 or shares its number.

## How it's checked
**Proved,** for every program that's remapped. A rule about a line holds each time that the line
runs, on every call and every repeat.
- Coordinates, feeds and speeds never change. The same words are on the same lines, and only a T, an
  H or a D can have another number. Only a 0 becomes 0. Every H and D is taken for an offset.
- Wherever a drilling cycle may be on, there's no D but D0, so a cycle's clearance never changes.
- Every other byte is copied too, apart from what's inside the setup comment, or the line that's
  added to hold one.
- Every word outside a comment is in the subset, so no T, M6, H or D is passed over.
- Every cutter that the new program fetches or loads is from the target's list, with the same shape
  and diameter as before and at least the same reach. So if one has no replacement, there's no new
  program.
- Two cutters that are loaded never become one, and one never becomes two.
- Every T in the code for a cutter that you chose for becomes the one that you chose, and that's the
  one in the spindle wherever the old one would have been.
- Every H and D is 0 or belongs to the cutter that's loaded at its line, in both programs.
- So does an offset that's left on from an earlier line: the radius at every line, and the length at
  every cut or move in Z. A cut with no offset on is allowed.
- No cut comes before the first tool change, though a rapid move may, even in Z.
- No line with an M6 cuts or moves in Z. A G53 move with G1 left on is neither. NOTES.md says just
  what counts as a cut or a move in Z.
- The main program has no M99, and has an end on or after its last line of code. If subprograms
  follow, that's an M2 or M30.
- Every call is to just one subprogram, which is in the new file. Calls nest four deep at most, and
  a call's line does nothing else.
- Every line of code is reached, unless an M2 or M30 comes early. Refusing that is only tested.

**Also proved:**
- A program is left alone if it's labeled for the target, and only then. None of the rules above is
  checked in it.
- A comment with a word between SETUP and its first MACHINE field is never taken for the label, and
  is never changed.
- A program isn't remapped if it's labeled for a third machine, or has no code.
- If a comment names the target or has a MACHINE field, the program is only remapped when it's
  labeled for the `--from` machine.
- The whole program is sent to be printed or saved, and nothing is sent if it's refused.

**Checked on every run:** before it writes, the command checks that the new program is labeled for
the target and that no two edits overlap, and panics if not. Given that label, it's proved that a
second run changes nothing, whatever is chosen.

**Where the proofs stop.**
- They take the two tool lists and your choices as given. Reading those and passing them on is only
  tested, so it isn't proved that the choice you typed is the one that's followed.
- They assume that the control starts with no offset or drilling cycle on, that `M6 T2` loads T2,
  and that an H or a D takes effect on its own line.
- They don't rule out a panic, or say that any program is accepted.

The claims are on `remap` in src/remap.stet, and src/rules.stet has their terms. How they take a
control to read a program is in src/reading.stet, meaning.stet, moves.stet, flow.stet and
labels.stet.

**Only tested:**
- That good programs are accepted, that a match is found whenever there is one, and that it's the
  shortest where there's no choice.
- That a choice which a program doesn't need has no effect.
- Reading the command line and the tool lists. That includes turning inches into millimeters, taking
  each cutter from just one line, and dropping none.
- The report of matches, the warnings, the messages and the exit codes.
- Inside the setup comment, that its list of tools gets the right numbers and its other words stay,
  and where a new one goes.
- Which line a refusal names, and the calls that it lists.
- That a subprogram is refused if it has no M99 of its own, an M2 or M30, a `/` or other code on its
  O or M99 line, or the main program's number.
- The other refusals in NOTES.md, such as a bare M6, code after M30 and a second program.
- That four levels of L9999, or of a hundred calls each, take under a second.
- The writing itself: that a crash, a failing disk or a second run at the same time never leaves a
  file half edited.

Generated programs are compared with three plain models. One draws moves, drilling cycles, ways home
and lines with /. Another draws both tool lists, the label's place, its list of tools and the
choices. The third draws subprograms, and writes each call out in full. Two million lines go through
the built command, both as a main program and as a subprogram, and with 1,000 choices.

It only knows what the lists say, and hasn't been tried on a real control. Work offsets, holder
clearance, travel and the values in the offset registers are still for the machinist to check.
