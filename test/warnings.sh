#!/bin/sh
# Warns of comments that have old numbers, and of choices that are ignored.
. "$(dirname "$0")/helpers.sh"

check 'O1|(T1 ROUGHER)|(T2 FINISHER)|T1 M6|T2 M6|M30|' 0 '' \
  'die.nc:4: warning: a comment still says T2, which is now T3' --in-place

labeled='(SETUP MACHINE=DMU50)|T3 M6|G0 G43 H3 Z5.|M30|'
check "$labeled" 0 "$labeled" \
  'warning: the program is already labeled for DMU50, so --use T2=T9 was ignored' --use t02=t9

check 'O1|(TOOL 1 ROUGHS)|T1 M6|M30|' 0 'O1|(SETUP MACHINE=DMU50)|(TOOL 1 ROUGHS)|T7 M6|M30|' \
  "die.nc:2: warning: a comment still says T1, which is now T7
toolremap: warning: the program doesn't need T2, so --use T2=T3 was ignored
toolremap: warning: the program doesn't need T3" --use T3=T14 --use T2=T3
