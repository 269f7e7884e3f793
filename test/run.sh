#!/bin/sh
# Runs the built program, $PROGRAM, on large inputs.
set -eu

# Runs the program, and checks that it succeeds and that its last line matches a pattern.
expect_last_line() {
  pattern=$1
  shift
  { "$@" || echo "exit code $?"; } | tail -n 1 > last
  grep -qx -- "$pattern" last || { echo "$*: expected '$pattern', but got: $(cat last)"; exit 1; }
}

# The largest crowd waits out a cut, and then drains through the smallest share.
cat > crowd.txt <<'END'
shelter arena 1000000 of 1000000
reader county 1
cut arena
arrive arena 1000000
tick 100
END
expect_last_line 'changes: 1000000 recorded, 1 accepted, 999999 pending' "$PROGRAM" run crowd.txt
echo settle >> crowd.txt
expect_last_line 'changes: 1000000 recorded, 1000000 accepted, 0 pending' "$PROGRAM" run - < crowd.txt

# The largest recounts, each way. The first fills the largest share, and the second waits behind it.
cat > recounts.txt <<'END'
shelter arena 1000000 of 1000000
reader county 1000000
recount arena 0
recount arena 0
recount arena 1000000
END
expect_last_line 'changes: 2000000 recorded, 1000000 accepted, 1000000 pending' \
  "$PROGRAM" run recounts.txt
echo settle >> recounts.txt
expect_last_line 'changes: 2000000 recorded, 2000000 accepted, 0 pending' \
  "$PROGRAM" run recounts.txt

# Finding a stretch doesn't slow a save or a recount, however long the pending list is.
awk 'BEGIN {
  print "shelter arena 0 of 1000000\nreader county 1"
  for (n = 1; n <= 100000; n++) print "recount arena 1000000\nrecount arena 999999"
  print "settle\nrecount arena 0\nrecount arena 999999"
}' > stretches.txt
expect_last_line 'changes: 3199997 recorded, 3199996 accepted, 1 pending' \
  timeout 60 "$PROGRAM" run stretches.txt

all_accepted='changes: \([1-9][0-9]*\) recorded, \1 accepted, 0 pending'
expect_last_line "$all_accepted" "$PROGRAM" random --ticks 100000 --delay 100 --repeats 100
expect_last_line "$all_accepted" "$PROGRAM" random --ticks 1000 --shelters 1000 \
  --tolerance 1000 --tolerance 1000000

# A script with as many shelters as a tolerance allows is read in seconds.
awk 'BEGIN { for (n = 1; n <= 1000000; n++) print "shelter s" n " 5 of 10" }' > shelters.txt
echo 'reader county 1000000' >> shelters.txt
expect_last_line 'changes: 0 recorded, 0 accepted, 0 pending' timeout 60 "$PROGRAM" run shelters.txt

# No kind of line is slower to read for the names before it. The last line stops it from running.
awk 'BEGIN {
  for (n = 1; n <= 200000; n++) print "reader r" n " 1000000"
  for (n = 1; n <= 200000; n++) {
    shelter = "s" 5 * n
    reader = "r" n
    print "arrive", shelter, 1; print "leave", shelter, 1; print "recount", shelter, 10
    print "shift", reader, 1, "from", shelter, "to", "s" (5 * n - 1)
    print "cut", shelter; print "cut", shelter, reader
    print "mend", shelter; print "mend", shelter, reader
    print "crash", shelter; print "restart", reader
  }
  print "dance"
}' | cat shelters.txt - > names.txt
code=0
timeout 60 "$PROGRAM" run names.txt 2> mistake || code=$?
[ "$code" = 2 ] && grep -q 'line 3200002: .*"dance"' mistake \
  || { echo "names.txt: exit code $code: $(cat mistake)"; exit 1; }

# A shelter that's cut off owes the most that it can, a bed at a time. That doesn't slow the ticks,
# and one more shift then passes it all on.
awk 'BEGIN {
  print "shelter a 5 of 10\nshelter b 5 of 10\nshelter c 5 of 10\nreader county 1000000\ncut a"
  for (n = 1; n <= 333333; n++) print "shift county 1 from a to b"
  print "tick 1000000\nshow\nshift county 666665 from b to c\nsettle"
}' > shifts.txt
timeout 60 "$PROGRAM" run shifts.txt > timeline
expect_last_line '  awaited by county: 333333 from a to b' grep awaited timeline
tail -n 4 timeline > last
grep -q ' 1/1/999998 .* end$' last || { echo "shifts.txt: $(cat last)"; exit 1; }

# The most loans that a tolerance allows are all made, awaited and returned.
awk 'BEGIN {
  print "shelter arena 1000000 of 1000000"
  for (n = 1; n < 500000; n++) print "shelter s" n " 5 of 10"
  print "reader county 1000000\nlend county on\narrive arena 1000000\ntick 2\nshow\nsettle"
}' > loans.txt
timeout 60 "$PROGRAM" run loans.txt > timeline
expect_last_line 'changes: 1000000 recorded, 1000000 accepted, 0 pending' cat timeline
expect_last_line 499999 grep -c 'awaited by county: 1 from' timeline
for verb in lends returns; do
  count=$(tr ';' '\n' < timeline | grep -c "county $verb 1 from")
  [ "$count" = 499999 ] || { echo "loans.txt: county $verb $count times"; exit 1; }
done
