#!/bin/sh
# Tries the moves that may share a line with an M6, and one that may not.
. "$(dirname "$0")/helpers.sh"

check 'T1 M6|G0 G43 H1 Z5.|T2 M6 G43 H2 Z-4.|M30|' 1 '' 'die.nc:3: this may move in Z'

before='T1 M6 G0 X0. Y0.|G43 H1 Z5.|T2 M6 G91 G28 Z0|G90 G43 H2 Z5.|T3 M6 G53 Z0.|M30|'
after='T7 M6 G0 X0. Y0.|G43 H7 Z5.|T3 M6 G91 G28 Z0|G90 G43 H3 Z5.|T14 M6 G53 Z0.|M30|'
check "(SETUP MACHINE=VF2)|$before" 0 "(SETUP MACHINE=DMU50)|$after" 'cutter on DMU50'
