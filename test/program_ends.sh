#!/bin/sh
# Tells a subprogram that nothing calls from a second main program. Comments have no say.
. "$(dirname "$0")/helpers.sh"

check 'O1|T1 M6|(M98 P10)|M30|O10|G1 X5. F100.|M99|' 1 '' 'die.nc:5: this subprogram never runs'
check 'O1|T1 M6|(M99)|M30|O10|G1 X5. F100.|M30|' 1 '' \
  "die.nc:5: there's code after the program's end"
