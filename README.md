# toolremap

Changes the tool numbers in a hand-tuned milling program to suit another machine. It matches real
cutters, and keeps each one's length and radius offsets attached.

    stet build -o tmp/toolremap
    tmp/toolremap example/die.nc --from example/vf2.csv --to example/dmu50.csv --out tmp/die.nc

It reports its matches on standard error, to check against the machine before the first cut:

    VF2        DMU50        cutter on DMU50
    T1 H1 D21  T7 H7 D57    bull 0.5, diameter 12 mm, reach 40 mm
    T2 H2 D22  T3 H3 D53    flat, diameter 8 mm, reach 28 mm
    T3 H3 D23  T14 H14 D64  drill 118, diameter 6.8 mm, reach 45 mm

Without `--out` it prints the new program, and with `--in-place` it replaces the old one. It exits
with 0 if the program is ready for the target machine, 1 if it's refused, 2 for a bad command line,
tool list or input file, and 3 if the output can't be written or the program can't be replaced.

## Tool lists
A list is a CSV file in UTF-8. Its columns may be in any order, and others are ignored.

    machine,VF2
    units,mm
    tool,length_offset,radius_offset,shape,diameter,reach
    1,1,21,bull 0.5,12,35

The units are `mm` or `inch`, and the two lists may differ. A shape is `flat`, `ball`, `face`,
`reamer`, `bull RADIUS`, `drill ANGLE`, `spot ANGLE`, `chamfer ANGLE`, `tap PITCH`, or `special NAME`
for anything else, which is matched by its name.

Each cutter that the program calls gets its own replacement: the shortest free one with the same
shape, the same diameter and at least the same reach. If any are missing, they're all named, and
nothing is written.

## Programs
| | The supported subset |
|-|-|
| Tools | `T` fetches a cutter, and `M6` loads the one that's waiting or is called on its line |
| Offsets | `H` with G43 and G49, and `D` with G40 to G42. They have to be the loaded cutter's |
| Other G codes | 0–4, 9, 17–21, 28, 30, 52–59, 61, 64, 73, 74, 76, 80–91, 94, 95, 98, 99 |
| Other M codes | 0–5, 7–9, 19, 29, 30 |
| Other words | A B C F I J K L N O P Q R S X Y Z, each with a plain number |
| Marks | `(comments)`, `%` on its own line, `;` at a line's end, and `/` at its start |

Anything else is refused with its line number, including macros, subprograms and G10. So is a cut
before the first tool change, and a cut or a move in Z with an offset that's still in force from an
earlier cutter.

The setup comment labels a program with its machine, and may end with a list of its tools:

    (SETUP MACHINE=VF2 VISE ON THE LEFT TOOLS=T1,T2,T3)

Those two fields are rewritten, and a program with no label gets one. A program that's labeled for
the target machine is left alone, and one that's labeled for a third machine is refused. Other
comments never change, but there's a warning for each that names a tool by its old number.

## How it's checked
**Proved,** of the T, M6, H and D that were read from a program, and the new numbers for them:
- At every line, the spindle holds a cutter from the target's list with the same shape and diameter
  as before, and at least the same reach.
- Every H and D that's named belongs to the cutter that's loaded at its line. None is added or lost,
  and only a 0 becomes 0.
- Two cutters never become one, and one never becomes two.

It's also proved that the writer copies every byte outside the spans that it's told to replace.

**Checked on every run:** a new number only ever overwrites digits that follow its own T, H or D.

**Only tested:** reading programs and tool lists, and passing the new numbers to the writer; the
setup comment, and leaving a labeled program alone; offsets that stay in force without being named;
that good programs are accepted, and a match is found whenever there is one; and that a refusal, a
crash or a second run at the same time never leaves a file half edited. Generated programs are
compared with a plain model, and one of two million lines goes through the built command.

It only knows what the lists say. Work offsets, holder clearance, travel and the values in the
offset registers are still for the machinist to check.
