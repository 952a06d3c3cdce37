#!/bin/sh
# Chooses replacements on a machine that has two 8 mm flats and two bull noses.
set -eu
cp "$(dirname "$0")"/../example/vf2.csv .
cat > dmu50.csv <<END
machine,DMU50
units,mm
tool,length_offset,radius_offset,shape,diameter,reach
3,3,53,flat,8,28
5,5,55,ball,6,24
7,7,57,bull 0.5,12,40
9,9,59,flat,8,50
12,32,62,bull 0.5,12,40
14,14,64,drill 118,6.8,45
END

# Takes the exit code, some of the message, a sed script that gives the output, and the options.
check() {
  expected_code=$1 message=$2 edits=$3 code=0
  shift 3
  "$PROGRAM" "$@" die.nc --from vf2.csv --to dmu50.csv > out.nc 2> err || code=$?
  test "$code" = "$expected_code"
  grep -qF -- "$message" err
  sed "$edits" die.nc | diff - out.nc
}

printf '%s\n' '(SETUP MACHINE=VF2 TOOLS=T01,T02)' 'T01 M06' T02 'G00 G43 H01 Z25.' 'G01 Z-6. F180.' \
  'G00 Z25.' M06 'G00 G43 H02 Z25.' 'G01 G41 D22 X20.004 F260.' 'G40 X0.' M30 > die.nc
rougher='s/VF2/DMU50/; s/T01/T07/; s/H01/H07/'
check 0 'reach 50 mm (chosen)' "$rougher; s/T02/T09/; s/H02/H09/; s/D22/D59/" --use T2=T9
check 0 "the program doesn't need T4, so --use T4=T5 was ignored" \
  "$rougher; s/T02/T03/; s/H02/H03/; s/D22/D53/" --use T4=T5
check 2 2=9 d --use 2=9
check 2 T2=T08 d --use T2=T08
check 2 T9=T3 d --use T9=T3
check 2 T02=T9 d --use T2=T9 --use T02=T9

printf '%s\n' O2041 'T1 M6' 'G0 G43 H1 Z1. D21' 'M98 P10 L2' 'M98 P20' M30 \
  O10 'G1 G41 X19.8 F180.' 'G40 X0.' M99 O20 'T2 M6' 'G0 G43 H2 Z1. D22' 'M98 P10' M99 > die.nc
check 0 'reach 40 mm (chosen)' 's/T1/T12/; s/H1/H32/; s/D21/D62/; s/T2/T9/; s/H2/H9/; s/D22/D59/
  1a\
(SETUP MACHINE=DMU50)' --use t02=t009 --use T1=T12

# A choice is marked even where it's what the usual rules would give.
printf '%s\n' '(SETUP MACHINE=VF2)' 'T3 M6' 'G0 G43 H3 Z25.' 'G81 Z-8. R2. F70.' G80 M30 > die.nc
check 0 'reach 45 mm (chosen)' 's/VF2/DMU50/; s/T3/T14/; s/H3/H14/' --use T3=T14

"$PROGRAM" --help | grep -qF -- '--use T2=T9'
