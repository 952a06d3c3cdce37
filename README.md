# toolremap

toolremap moves a hand-tuned milling program to another mill, where the cutters sit in different
pockets. It finds a suitable cutter there for each one that the program needs, and rewrites the
tool (T), length offset (H) and radius offset (D) numbers to match. Your coordinates, feeds and
speeds never change.

## Remapping a program
You need the program, and a list of each machine's tools. From the top of this checkout, these
commands build toolremap and move the example die from a VF2 to a DMU50:

    stet build -o tmp/toolremap
    tmp/toolremap example/die.nc --from example/vf2.csv --to example/dmu50.csv --out tmp/die.nc

Here are a few of its lines, before and after:

    example/die.nc                           tmp/die.nc
    (SETUP MACHINE=VF2 TOOLS=T01,T02,T03)    (SETUP MACHINE=DMU50 TOOLS=T07,T03,T14)
    T01 M06 (ROUGH THE OPENING)              T07 M06 (ROUGH THE OPENING)
    T02                                      T03
    G43 H01 Z25. M08                         G43 H07 Z25. M08
    G01 Z-6. F180.                           G01 Z-6. F180.
    M06 (FINISH)                             M06 (FINISH)
    G41 D22 X20.004 F260.                    G41 D53 X20.004 F260.

The command reports its matches on standard error. Check them at the machine before the first cut:

    VF2        DMU50        cutter on DMU50
    T1 H1 D21  T7 H7 D57    bull 0.5, diameter 12 mm, reach 40 mm
    T2 H2 D22  T3 H3 D53    flat, diameter 8 mm, reach 28 mm
    T3 H3 D23  T14 H14 D64  drill 118, diameter 6.8 mm, reach 45 mm

Without `--out` it prints the new program, and with `--in-place` it replaces the old one. It exits
with 0 if the program is ready for the target machine, 1 if it's refused, 2 for a bad command line,
tool list or input file, and 3 if the output can't be written or the program can't be replaced.

## Limits to know first
- `--out` overwrites without asking, and `--in-place` keeps no copy. Keep your original: a remap
  often can't be reversed, since the replacements reach further than the cutters that they replace.
- Diameters must be exactly equal, since a path that's cut without G41 or G42 can't make up any
  difference. So a reground cutter won't match, and nor will most metric ones in an inch list.
- A list that's cut short in its last number is believed, so a reach of 25 may be read as 2.
- Alike cutters may be matched differently from one program to the next, unless each is chosen.
- Comments that name offsets, or tools that the program doesn't need, get no warning.
- A field such as `ORIGINAL_TOOLS=` in the setup comment is taken for its list of tools.
- `M6 T2` is always taken to load T2, though older controls load the waiting tool and then fetch T2.
- Rapid and G53 moves may come before the first M6, even in Z, with the last job's cutter loaded.

## Tool lists
A list is a CSV file in UTF-8. Its columns may be in any order, and others are ignored.

    machine,VF2
    units,mm
    tool,length_offset,radius_offset,shape,diameter,reach
    1,1,21,bull 0.5,12,35

Every row has to be on one line. A line break inside any cell, even an ignored one, makes a bad
list, so every quote has to be closed on its own line. Write a ditto mark as `""""`, as a
spreadsheet does.

The units are `mm` or `inch`, and the two lists may differ. A shape is `flat`, `ball`, `face`,
`reamer`, `bull RADIUS`, `drill ANGLE`, `spot ANGLE`, `chamfer ANGLE`, `tap PITCH`, or `special NAME`
for anything else, which is matched by its name.

Each cutter that the program needs gets its own replacement: the shortest free one with the same
shape, the same diameter and at least the same reach. If any are missing, they're all named, and
nothing is written.

## Choosing a replacement
The lists don't say which cutter is worn, so you can choose:

    tmp/toolremap example/die.nc --from example/vf2.csv --to example/dmu50.csv --use T2=T9

T2 of the `--from` list then becomes T9 of the `--to` list, with T9's H and D, and its row in the
report ends with `(chosen)`. Give `--use` once for each cutter, in any order. The T may be in either
case, and leading zeros don't count. The other cutters are matched as usual, from what's left.

- **A choice still has to suit.** The program is refused if a chosen cutter has another shape or
  diameter or less reach, if it's chosen for two cutters that the program needs, or if that leaves
  another with no replacement.
- **One command line can serve a folder of programs.** A choice for a cutter that a program doesn't
  need has no effect, apart from a warning when it's remapped.
- **A choice can't change a program that's already labeled for the target.** It's left alone, with a
  warning for each choice. To choose again, start from the original program.
- **Some choices are a bad command line,** whatever the program holds: any other form, T0, a tool
  that isn't in its list, and a second choice for the same cutter.

## Programs
A program has to keep to this subset of machine code:

| | The supported subset |
|-|-|
| Tools | `T` fetches a cutter, and `M6` loads the one that's waiting or is named on its line |
| Offsets | `H` for G43 and G49, and `D` for G40 to G42. On any line, they have to be the loaded cutter's |
| Subprograms | `M98` with `P` and `L`, and `O` to `M99`, in the same file |
| Other G codes | 0–4, 9, 17–21, 28, 30, 52–59, 61, 64, 73, 74, 76, 80–91, 94, 95, 98, 99 |
| Other M codes | 0–5, 7–9, 19, 29, 30 |
| Other words | A B C F I J K L N O P Q R S X Y Z, each with a plain number |
| Marks | `(comments)`, `%` on its own line, `;` at a line's end, and `/` at its start |

Anything else is refused with its line number, including macros, M97 and G10. So is a cut
before the first tool change, a cut or a move in Z with an offset that's still in force from an
earlier cutter, and a file with no code or with two main programs. A D other than 0 is refused while
a drilling cycle may be on, since some controls take it for a clearance.

A line with an M6 can't cut or move in Z, up or down, since some controls move first. G52, G53, and
G28 or G30 with `G91 Z0`, aren't moves in Z. Those, and rapid moves with no Z, may share the line.

A program has to have an end, or it may have been cut short. That's an M2 or M30 on a line that
doesn't begin with `/`, or a `%` line after the code. A copy that stops inside `M29`, just after the
2, can't be told from one that ends with M2.

The setup comment labels a program with its machine, and may end with a list of its tools:

    (SETUP MACHINE=VF2 VISE ON THE LEFT TOOLS=T1,T2,T3)

Those two fields are rewritten, and a program with no label gets one. A program that's labeled for
the target machine is left alone, and one that's labeled for a third machine is refused. Other
comments never change, but there's a warning for each that names one of the program's tools by its
old number, as `T1` or `TOOL 1`. It names the comment's line in the input, or with `--in-place`, its
new line.

There can be no letter, and nothing outside ASCII, between SETUP and the first MACHINE field. So
`(SETUP 2: MACHINE=VF2)` is a label, but `(SETUP OP1 MACHINE=VF2)` is an ordinary comment.

A program with no label is refused if a comment names the target machine, or has `MACHINE=` or
`MACHINE:`. Add a setup comment to say which machine it's for. **Any other unlabeled program is
taken to be for the `--from` machine,** so one that's already for the target, and doesn't say so, is
remapped to the wrong cutters.

## Subprograms
The main program comes first and ends with M2 or M30. Its subprograms follow in any order, before
any closing `%`:

    T1 M6
    G0 G43 H1 Z1. D21
    M98 P1001 L3 (ROUGH, THREE PASSES)
    T2 M6
    G0 G43 H2 Z-4. D22
    M98 P1001 (FINISH)
    M30
    O1001
    G91 G1 Z-2. F180.
    G90 G41 X19.8
    G40 X0.
    M99

The P, the L and a subprogram's O are digits alone, from 1 to 9999. An M98, M99 or subprogram's O
line may also have an N, comments and a closing `;`, but nothing else. Calls nest four deep at most.

The file is judged as if each call were replaced by its subprogram's lines, once for each repeat,
but it's written in its own order. So these two cutters can share the contour, since each gives its
own D. If the contour said D21, the finisher would be refused:

    die.nc:10: D21 doesn't belong to the loaded cutter, T2, which has D22 (called from line 6)

A call to a subprogram that isn't in the file is refused, since the control's copy would still have
the old numbers. So is a subprogram that never runs, calls itself, has no M99 or shares its number.

## How it's checked
Some of what toolremap does is **proved**: Stet, the language that it's written in, has checked that
it holds for every possible program. The rest is **only tested**, by trying many examples. None of
it has been tried on a real control, and toolremap only knows what the lists say. Work offsets,
holder clearance, travel and the values in the offset registers are still for you to check.

### What's proved
These hold for every program that's remapped. What's said of a line holds each time that the line
runs, on every call and every repeat.

**Your tuning stays.** The same words are on the same lines, and only a T, an H or a D can have
another number. Only a 0 becomes 0. Everything else is copied exactly, apart from what's inside the
setup comment, or the line that's added to hold one. Every H and D is taken for an offset, but
there's no D except D0 wherever a drilling cycle may be on, so a cycle's clearance never changes.

**The right cutter does the work.** Every cutter that the new program fetches or loads is in the
target's list, with the same shape and diameter as before and at least the same reach. If one has no
replacement, there's no new program. Two cutters that are loaded never become one, and one never
becomes two. If you chose a replacement, every T in the code for that cutter gets it, and it's in
the spindle wherever the old one would have been.

**Offsets stay with their cutters.** Every H and D is 0 or belongs to the cutter that's loaded at
its line, in both programs. In the new one, so does an offset that's left on from an earlier line:
the radius at every line, and the length at every cut or move in Z. A cut with no offset on is
allowed.

**Nothing is cut until the tool change is done.** No cut comes before the first M6, and no line with
an M6 cuts or moves in Z. A rapid move isn't a cut, and a G53 move with G1 left on counts as
neither. NOTES.md says just what a cut is.

**The program is whole.** It has code, and every word outside a comment is in the subset, so no T,
M6, H or D is passed over. The main program has no M99, and has an end on or after its last line of
code. If subprograms follow, that's an M2 or M30. Each M98 calls just one subprogram in the new
file, and its line does nothing else. Calls nest four deep at most. Every line of code is reached,
unless an M2 or M30 comes early. Refusing that is only tested.

Two more things are proved, about which programs are remapped at all.

**The label decides.** A program is left alone if it's labeled for the target, and only then.
Nothing above is checked in it. A program that's labeled for a third machine is never remapped. If a
comment names the target or has a MACHINE field, the program is only remapped when it's labeled for
the `--from` machine. A comment with a word between SETUP and its first MACHINE field is never taken
for the label, and is never changed.

**You get all of it or none.** The whole program is sent to be printed or saved, and nothing is sent
if it's refused.

### What's checked on every run
Before it writes, toolremap checks that the new program is labeled for the target and that no two of
its edits overlap. If either check fails, it stops with an internal error. Given that label, it's
proved that a second run changes nothing, whatever you choose.

### What the proofs assume
They assume that the control starts with no offset or drilling cycle on, that `M6 T2` loads T2, and
that an H or a D takes effect on its own line. They start from the tool lists and your choices as
toolremap has read them. They don't rule out that it stops with an internal error.

### What's only tested
- **Reading your lists and choices.** Tests check that inches are turned into millimeters, that each
  cutter comes from just one line and none is dropped, and that the choice you typed is the one
  that's followed.
- **Accepting good programs.** Tests also check that a match is found whenever there is one, that
  it's the shortest unless you chose, and that a choice which isn't needed has no effect.
- **The setup comment's contents.** Tests check that its tools get the right numbers, that its other
  words stay, and where a new one goes.
- **The other refusals.** These include a bare M6, code after M30 and a second program. They also
  include a subprogram that has no M99 of its own, an M2 or M30, a `/` or other code on its O or M99
  line, or the main program's number.
- **What you're told.** That means the report of matches, the warnings, the exit codes, and each
  message with the lines that it names.
- **Saving the file.** Tests check that a crash, a failing disk or a second run at the same time
  never leaves it half edited.
- **Large jobs.** Two million lines go through the built command, as a main program, as a subprogram
  and with 1,000 choices. Four levels of a hundred calls, each with L9999, take under a second.

Many of the tests make up programs, tool lists and choices at random, and compare toolremap's answer
with one that's worked out in a slower, simpler way.

## Working on the code
`stet prove --thorough` checks the proofs, and `stet test --thorough --scripts` runs the tests.
NOTES.md has the rules that must always hold, and the finer ones that this page leaves out.

| To find | Look in src/ at |
|-|-|
| The whole job, and the claims about it | remap.stet, with its terms in rules.stet |
| Which checks a program gets, and in what order | checks.stet |
| Where programs and subprograms begin and end | layout.stet |
| The command's files, and what it reports | main.stet and report.stet |
| How the claims take a control to read a program | reading.stet, meaning.stet, moves.stet, flow.stet and labels.stet |
| The slow models | model.tests for moves, shops.tests for lists and choices, and unrolling.tests for subprograms |

In the code, a *tool word* is a T, an H or a D. A T *fetches* a cutter, an M6 *loads* it, and only
an M98 *calls*. Each script in test/ tries one subject on the built command.
