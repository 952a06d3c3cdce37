#!/bin/sh
# Tries a false label, ditto marks, a plunge beside M6 and two warnings, from the VF2 to the DMU50.
. "$(dirname "$0")/helpers.sh"

write_list DMU50 mm 'shape,diameter,reach|3,3,53,flat,8,28|7,7,57,bull 0.5,12,40|9,9,59,flat,8,50
14,14,64,drill 118,6.8,45'
check 'O2041|(SETUP FOR DMU50, OLD MACHINE: VF2)|T3 M6|M30|' 1 '' 'die.nc:2: this comment may say'
check '(SETUP BACKUP_MACHINE=DMU50)|T3 M6|M30|' 1 '' 'die.nc:1: this comment may say'
check 'T1 M6|G0 G43 H1 Z5.|T2 M6 G43 H2 Z-4.|M30|' 1 '' 'die.nc:3: this may move in Z'

labeled='(SETUP MACHINE=DMU50)|T3 M6|G0 G43 H3 Z5.|M30|'
check "$labeled" 0 "$labeled" \
  'warning: the program is already labeled for DMU50, so --use T2=T9 was ignored' --use t02=t9
check 'O1|(T1 ROUGHER)|(T2 FINISHER)|T1 M6|T2 M6|M30|' 0 '' \
  'die.nc:4: warning: a comment still says T2, which is now T3' --in-place

write_list DMU50 mm 'note,shape,diameter,reach|2,2,52,",flat,12,40|3,3,53,",flat,8,28'
check 'T2 M6|M30|' 2 '' 'dmu50.csv:4: a quote'
write_list DMU50 mm 'shape,diameter,reach,note\r|9,9,59,flat,8,50,carbide\r
2,2,52,flat,12,40,"\r|3,3,53,flat,8,28,"\r'
check 'T2 M6|M30|' 2 '' 'dmu50.csv:5: a quote'

# This only comes close to each refusal.
write_list DMU50 mm 'shape,diameter,reach,note|3,3,53,flat,8,28,"new, 3/8"" shank"
7,7,57,"bull 0.5",12,40,""""|14,14,64,drill 118,6.8,45,""""'
before='(SETUP ON VF2, NEXT MACHINE: DMU50)|(SETUP 2: MACHINE=VF2)
T1 M6 G0 X0. Y0.|G43 H1 Z5.|T2 M6 G91 G28 Z0|G90 G43 H2 Z5.|T3 M6 G53 Z0.|M30|'
after='(SETUP ON VF2, NEXT MACHINE: DMU50)|(SETUP 2: MACHINE=DMU50)
T7 M6 G0 X0. Y0.|G43 H7 Z5.|T3 M6 G91 G28 Z0|G90 G43 H3 Z5.|T14 M6 G53 Z0.|M30|'
check "$before" 0 "$after" 'cutter on DMU50'
