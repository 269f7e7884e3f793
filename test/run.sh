#!/bin/sh
# Runs the built program, $PROGRAM, on large inputs.
set -eu

# Runs the program, and checks that it succeeds and that its last line matches a pattern.
expect_last_line() {
  pattern=$1
  shift
  { "$@" || echo "exit code $?"; } | tail -n 1 > last
  grep -qx -- "$pattern" last || { echo "$*: expected '$pattern', but got: $(cat last)"; exit 1; }
}

# The largest crowd waits out a cut, and then drains through the smallest share.
cat > crowd.txt <<'END'
shelter arena 1000000 of 1000000
reader county 1
cut arena
arrive arena 1000000
tick 100
END
expect_last_line 'changes: 1000000 recorded, 1 accepted, 999999 pending' "$PROGRAM" run crowd.txt
echo settle >> crowd.txt
expect_last_line 'changes: 1000000 recorded, 1000000 accepted, 0 pending' "$PROGRAM" run - < crowd.txt

all_accepted='changes: \([1-9][0-9]*\) recorded, \1 accepted, 0 pending'
expect_last_line "$all_accepted" "$PROGRAM" random --ticks 100000 --delay 100 --repeats 100
expect_last_line "$all_accepted" "$PROGRAM" random --ticks 1000 --shelters 1000 \
  --tolerance 1000 --tolerance 1000000

# A script with as many shelters as a tolerance allows is read in seconds.
awk 'BEGIN { for (n = 1; n <= 1000000; n++) print "shelter s" n " 5 of 10" }' > shelters.txt
echo 'reader county 1000000' >> shelters.txt
expect_last_line 'changes: 0 recorded, 0 accepted, 0 pending' timeout 60 "$PROGRAM" run shelters.txt
