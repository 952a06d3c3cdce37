# What the scripts share. Each starts in an empty folder, with the built command in $PROGRAM.
# In every argument here, a | is a line break.
set -eu
cp "$(dirname "$0")"/../example/* .

lines() { printf %b "$1" | tr '|' '\n'; }

# Takes the machine, its units, and the rest of its list from the fourth heading on.
write_list() {
  lines "machine,$1|units,$2|tool,length_offset,radius_offset,$3|" > "$(echo "$1" | tr A-Z a-z).csv"
}

# Takes the machine, how many cutters it has, and what's added to each tool's number. The cutters
# differ only in reach, and each one's D is 2000 more than its T and H.
write_alike_list() {
  write_list "$1" mm "shape,diameter,reach$(awk -v count="$2" -v shift="$3" 'BEGIN {
    for (t = 1; t <= count; t++) printf "|%d,%d,%d,ball,6,%d", t + shift, t + shift, t + shift + 2000, t
  }')"
}

# Remaps a program from the VF2 to the DMU50. Takes the program, the exit code, the output, some of
# the messages, and the options.
check() {
  lines "$1" > die.nc
  expected_code=$2 output=$3 messages=$(lines "$4") code=0
  shift 4
  "$PROGRAM" "$@" die.nc --from vf2.csv --to dmu50.csv > out.nc 2> err || code=$?
  case "$code $(cat err)" in
    "$expected_code "*"$messages"*) lines "$output" | diff - out.nc ;;
    *) echo "expected $expected_code and \"$messages\", but got $code and \"$(cat err)\""; exit 1 ;;
  esac
}
