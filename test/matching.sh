#!/bin/sh
# Matches cutters that only just suit, and refuses those that nearly do.
. "$(dirname "$0")/helpers.sh"

write_list VF2 mm 'shape,diameter,reach|1,1,21,bull 0.5,12,35|2,2,22,flat,8,25
3,3,23,drill 118,6.8,45|4,4,24,ball,6,20|5,5,25,flat,8,25'
write_list DMU50 mm 'shape,diameter,reach|1,1,51,flat,8,20|3,3,53,flat,8,28|7,7,57,bull 0.5,12,40
14,14,64,drill 118,6.8,45'

stub="DMU50's T1 (flat, diameter 8 mm, reach 20 mm)"
check 'T2 M6|G0 G43 H2 Z5.|M30|' 1 '' \
  "--use T2=T1 can't be followed: $stub has too little reach for T2" --use t02=t1

# A cutter that only waits can't share its twin's replacement.
check 'T2 M6|T5|G0 G43 H2 Z5.|M30|' 1 '' \
  'DMU50 has no cutter for T5 (flat, diameter 8 mm, reach 25 mm); its T3 already replaces T2'

# Inches are converted exactly, even in a tap's pitch, and a tie goes to the lower number.
write_list VF2 inch 'shape,diameter,reach|1,1,21,flat,0.5,1.25|2,2,22,tap 0.05,0.25,0.75'
write_list DMU50 mm 'shape,diameter,reach|4,104,54,flat,12.7,31.749|6,106,56,flat,12.7,31.75
5,105,55,flat,12.7,31.75|10,110,60,tap 1.25,6.35,20|11,111,61,tap 1.27,6.35,25'
before='T01 M06\r|G00 G43 H01 Z1.\r|G01 G41 D21 X.5 F12.\r|G40 X0.\r|T02 M06\r|G00 G43 H02 Z1.\r'
after='T05 M06\r|G00 G43 H105 Z1.\r|G01 G41 D55 X.5 F12.\r|G40 X0.\r|T11 M06\r|G00 G43 H111 Z1.\r'
rest='G84 Z-.4 R.1 F25.\r|G80\r|M30\r|%\r|'
check "%\r|O7\r|$before|$rest" 0 "%\r|O7\r|(SETUP MACHINE=DMU50)\r|$after|$rest" \
  'tap 1.27, diameter 6.35 mm, reach 25 mm'
