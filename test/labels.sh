#!/bin/sh
# Tells a label from a note that looks like one.
. "$(dirname "$0")/helpers.sh"

check 'O2041|(SETUP FOR DMU50, OLD MACHINE: VF2)|T3 M6|M30|' 1 '' 'die.nc:2: this comment may say'
check '(SETUP BACKUP_MACHINE=DMU50)|T3 M6|M30|' 1 '' 'die.nc:1: this comment may say'

note='(SETUP ON VF2, NEXT MACHINE: DMU50)'
check "$note|(SETUP 2: MACHINE=VF2)|T3 M6|M30|" 0 "$note|(SETUP 2: MACHINE=DMU50)|T14 M6|M30|" \
  'cutter on DMU50'

check 'O1|(SETUP MACHINE=VF2#2)|T1 M6|M30|' 1 '' \
  'die.nc:2: the program is labeled for VF2#2, and not for VF2'

# Only the label's two fields change, and a tool that's only listed there is reported too.
check '(SETUP MACHINE=vf2 D2 STEEL TOOLS=T1, T003)|M6 t1|G0 G43 h1 Z5.|G49 H0 D0|T0 M6|M2|' 0 \
  '(SETUP MACHINE=DMU50 D2 STEEL TOOLS=T7, T014)|M6 t7|G0 G43 h7 Z5.|G49 H0 D0|T0 M6|M2|' \
  'T3 H3 D23  T14 H14 D64'
