#!/bin/sh
# Remaps the files with subprograms that are the most work, between two machines with 100 cutters.
. "$(dirname "$0")/helpers.sh"

write_alike_list OLD 100 0
write_alike_list NEW 100 7

# Each of these takes the machine, and what's added to every tool's number.

# Four levels of a hundred calls, each with L9999. Each level chooses another of the four cutters
# that a control holds, so the last subprogram begins in a hundred million different states.
write_nested() {
  awk -v name="$1" -v shift="$2" 'BEGIN {
    print "(SETUP MACHINE=" name ")"
    for (level = 0; level < 4; level++) {
      if (level > 0) print "O" level
      for (t = 1 + shift; t <= 100 + shift; t++) {
        print "T" t (level == 0 ? " M6 H" t : level == 1 ? " M6 D" t + 2000 : level == 2 ? " M6" : "")
        print "M98 P" level + 1 " L9999"
      }
      print (level == 0 ? "M30" : "M99")
    }
    print "O4\nG1 X1. F100.\nM99"
  }'
}

# Every cutter runs a contour of two million lines.
write_long() {
  awk -v name="$1" -v shift="$2" 'BEGIN {
    print "%\nO1\n(SETUP MACHINE=" name ")"
    for (t = 1 + shift; t <= 100 + shift; t++) print "T" t " M6\nG0 G43 H" t " D" t + 2000 "\nM98 P2 L5"
    print "M30\nO2\nG41"
    for (i = 0; i < 2000000; i++) print "G1 X" i ".125 Y-7.5 Z-0.032 F1200."
    print "G40\nM99\n%"
  }'
}

write_nested OLD 0 > nested.nc
timeout 1 "$PROGRAM" nested.nc --from old.csv --to new.csv > out.nc 2> report
write_nested NEW 7 | cmp - out.nc

write_long OLD 0 > long.nc
"$PROGRAM" long.nc --from old.csv --to new.csv --in-place 2> report
write_long NEW 7 | cmp - long.nc
