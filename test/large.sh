#!/bin/sh
# Remaps a program of two million lines, the size of a die's finishing passes, between two machines
# with 1,000 alike cutters each.
. "$(dirname "$0")/helpers.sh"

# The second argument is added to each tool's number.
write_program() {
  awk -v name="$1" -v shift="$2" 'BEGIN {
    print "%\nO1\n(SETUP MACHINE=" name ")\nT" 1 + shift
    for (t = 1; t <= 1000; t++) {
      print "M6\nT" t % 1000 + 1 + shift "\nG43 H" t + shift " Z5.\nG41 D" t + shift + 2000
      for (i = 0; i < 2000; i++) print "G1 X" i ".125 Y-" t ".5 Z-0.032 F1200."
      print "G40"
    }
    print "M30\n%"
  }'
}

write_alike_list OLD 1000 0
write_alike_list NEW 1000 7
write_program OLD 0 > die.nc
"$PROGRAM" die.nc --from old.csv --to new.csv --in-place 2> report
write_program NEW 7 | cmp - die.nc

# And back again, with a choice for every cutter.
choices=$(awk 'BEGIN { for (t = 1000; t >= 1; t--) print "--use T" t + 7 "=T" t }')
"$PROGRAM" $choices die.nc --from new.csv --to old.csv --in-place 2> report
write_program OLD 0 | cmp - die.nc
test "$(grep -c ' (chosen)$' report)" = 1000

# Now those choices come too late.
"$PROGRAM" $choices die.nc --from new.csv --to old.csv --in-place 2> report
write_program OLD 0 | cmp - die.nc
test "$(grep -c ' was ignored$' report)" = 1000
