#!/bin/sh
# Chooses replacements on a machine that has two 8 mm flats and two bull noses.
. "$(dirname "$0")/helpers.sh"

write_list DMU50 mm 'shape,diameter,reach|3,3,53,flat,8,28|5,5,55,ball,6,24|7,7,57,bull 0.5,12,40
9,9,59,flat,8,50|12,32,62,bull 0.5,12,40|14,14,64,drill 118,6.8,45'

# The program, after this sed script.
edited() { lines "$program" | sed "$1" | tr '\n' '|'; }

program='(SETUP MACHINE=VF2 TOOLS=T01,T02)|T01 M06|T02|G00 G43 H01 Z25.|G01 Z-6. F180.
G00 Z25.|M06|G00 G43 H02 Z25.|G01 G41 D22 X20.004 F260.|G40 X0.|M30|'
rougher='s/VF2/DMU50/; s/T01/T07/; s/H01/H07/'
check "$program" 0 "$(edited "$rougher; s/T02/T09/; s/H02/H09/; s/D22/D59/")" \
  'reach 50 mm (chosen)' --use T2=T9
check "$program" 0 "$(edited "$rougher; s/T02/T03/; s/H02/H03/; s/D22/D53/")" \
  "the program doesn't need T4, so --use T4=T5 was ignored" --use T4=T5
check "$program" 2 '' 2=9 --use 2=9
check "$program" 2 '' T2=T08 --use T2=T08
check "$program" 2 '' T9=T3 --use T9=T3
check "$program" 2 '' T02=T9 --use T2=T9 --use T02=T9

program='T1 M6|G0 G43 H1 Z1. D21|M98 P10 L2|M98 P20|M30
O10|G1 G41 X19.8 F180.|G40 X0.|M99|O20|T2 M6|G0 G43 H2 Z1. D22|M98 P10|M99|'
chosen=$(edited 's/T1/T12/; s/H1/H32/; s/D21/D62/; s/T2/T9/; s/H2/H9/; s/D22/D59/')
check "O2041|$program" 0 "O2041|(SETUP MACHINE=DMU50)|$chosen" \
  'reach 40 mm (chosen)' --use t02=t009 --use T1=T12

# A choice is marked even where it's what the usual rules would give.
program='(SETUP MACHINE=VF2)|T3 M6|G0 G43 H3 Z25.|G81 Z-8. R2. F70.|G80|M30|'
check "$program" 0 "$(edited 's/VF2/DMU50/; s/T3/T14/; s/H3/H14/')" \
  'reach 45 mm (chosen)' --use T3=T14

"$PROGRAM" --help | grep -qF -- '--use T2=T9'
