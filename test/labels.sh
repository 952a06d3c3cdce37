#!/bin/sh
# Tells a label from a note that looks like one.
. "$(dirname "$0")/helpers.sh"

check 'O2041|(SETUP FOR DMU50, OLD MACHINE: VF2)|T3 M6|M30|' 1 '' 'die.nc:2: this comment may say'
check '(SETUP BACKUP_MACHINE=DMU50)|T3 M6|M30|' 1 '' 'die.nc:1: this comment may say'

note='(SETUP ON VF2, NEXT MACHINE: DMU50)'
check "$note|(SETUP 2: MACHINE=VF2)|T3 M6|M30|" 0 "$note|(SETUP 2: MACHINE=DMU50)|T14 M6|M30|" \
  'cutter on DMU50'
