#!/bin/sh
# Reads tool lists as a spreadsheet or a hand would write them.
. "$(dirname "$0")/helpers.sh"

# Two ditto marks don't join two rows.
write_list DMU50 mm 'note,shape,diameter,reach|2,2,52,",flat,12,40|3,3,53,",flat,8,28'
check 'T2 M6|M30|' 2 '' 'dmu50.csv:4: a quote'
write_list DMU50 mm 'shape,diameter,reach,note\r|9,9,59,flat,8,50,carbide\r
2,2,52,flat,12,40,"\r|3,3,53,flat,8,28,"\r'
check 'T2 M6|M30|' 2 '' 'dmu50.csv:5: a quote'

# These quotes are all closed on their own lines.
write_list DMU50 mm 'shape,diameter,reach,note|3,3,53,flat,8,28,"new, 3/8"" shank"
7,7,57,"bull 0.5",12,40,""""|14,14,64,drill 118,6.8,45,""""'
check 'T1 M6|T2 M6|T3 M6|M30|' 0 '(SETUP MACHINE=DMU50)|T7 M6|T3 M6|T14 M6|M30|' 'cutter on DMU50'
