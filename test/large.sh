#!/bin/sh
# Runs the built program, $PROGRAM, on the longest trace and on a busy one. It starts in an empty
# folder.
set -eu
. "$(dirname "$0")/reports.sh"

# Prints what $property should give: a summary with the counts $1, and an entry for every
# 100,000th cycle from $2 through $3.
slow_grants() {
  echo "FAIL  $property  ($1)"
  awk -v property="$property" -v first="$2" -v last="$3" 'BEGIN {
    for (t = first; t <= last; t += 100000) {
      printf "Trigger at cycle %d failed at cycle %d: %s\n", t, t + 8, property
    }
  }'
}

# 10^18 cycles, with the largest bound. Only the last trigger comes after the response.
cat > longest <<'END'
req 1*1000000000000000000
gnt 0*999999999999999998 1 0
END
property='req -> gnt within 1000000000000000000'
entry="Trigger at cycle 999999999999999999 failed at cycle 1999999999999999999: $property"
printf '%s\n' "FAIL  $property  (1 of 1,000,000,000,000,000,000 triggers failed)" "$entry" |
  expect_report 1 longest "$property"
printf '%s\n' "FAIL  $property  (1 of 999,999,999,999,999,999 triggers failed)" "$entry" |
  expect_report 1 longest "$property" --from 1 --to 1000000000000000000

# Four million runs. Each of a million requests is granted after 8 cycles, except that every
# hundredth takes 9.
awk 'BEGIN {
  for (i = 0; i < 1000000; i++) {
    print "req 1 0*999"
    print (i % 100 == 0 ? "gnt 0*9 1 0*990" : "gnt 0*8 1 0*991")
  }
}' > busy
property='req -> gnt within 8'
slow_grants '10,000 of 1,000,000 triggers failed' 0 999900000 | expect_report 1 busy "$property"

# The same from just after one slow request through another, which is granted outside the range.
slow_grants '8,999 of 899,900 triggers failed' 200000 900000000 |
  expect_report 1 busy "$property" --from 100001 --to 900000000

# The whole trace again, where the slow grants in the first half are cancelled in their last cycle.
awk 'BEGIN {
  for (i = 0; i < 10000; i++) print (i < 5000 ? "rst 0*8 1 0*99991" : "rst 0*100000")
}' >> busy
property='rose(req) && rst!=1 -> fell(!gnt) || req && gnt within 8 unless rst'
slow_grants '5,000 of 1,000,000 triggers failed, 5,000 cancelled' 500000000 999900000 |
  expect_report 1 busy "$property"

# A million cycles that were exported with commas are one word, of which 200 characters are quoted.
awk 'BEGIN { printf "req"; for (i = 0; i < 500000; i++) printf ",0,1"; print "" }' > commas
expect_exit_code 2 commas "$property"
echo "monitor: commas:1: expected a signal's name, but found \"$(head -c 200 commas)...\"" |
  diff - message
