#!/bin/sh
# Runs the built command on the example.
. "$(dirname "$0")/helpers.sh"

"$PROGRAM" die.nc --from vf2.csv --to dmu50.csv > out.nc
sed -e 's/T03/T14/; s/H03/H14/' -e 's/T02/T03/; s/H02/H03/; s/D22/D53/' \
  -e 's/T01/T07/; s/H01/H07/; s/D21/D57/; s/VF2/DMU50/' die.nc > expected.nc
diff expected.nc out.nc

"$PROGRAM" out.nc --from vf2.csv --to dmu50.csv > again.nc
cmp out.nc again.nc

# Without its drill, the other machine gets no program at all.
grep -v drill dmu50.csv > no-drill.csv
code=0
"$PROGRAM" die.nc --from vf2.csv --to no-drill.csv > refused.nc 2> err || code=$?
test "$code" = 1
test ! -s refused.nc
grep -qF 'DMU50 has no cutter for T3' err
