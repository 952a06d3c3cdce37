#!/bin/sh
# Warns of comments that have old numbers, and of choices that are ignored.
. "$(dirname "$0")/helpers.sh"

check 'O1|(T1 ROUGHER)|(T2 FINISHER)|T1 M6|T2 M6|M30|' 0 '' \
  'die.nc:4: warning: a comment still says T2, which is now T3' --in-place

labeled='(SETUP MACHINE=DMU50)|T3 M6|G0 G43 H3 Z5.|M30|'
check "$labeled" 0 "$labeled" \
  'warning: the program is already labeled for DMU50, so --use T2=T9 was ignored' --use t02=t9
