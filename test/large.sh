#!/bin/sh
# Runs the built program, $PROGRAM, on the longest trace and on a busy one. It starts in an empty
# folder.
set -eu

# Checks a trace that has violations, and compares the entries' headings with standard input.
expect_entries() {
  code=0
  "$PROGRAM" "$@" > report < /dev/null || code=$?
  [ "$code" = 1 ] || { echo "$*: expected exit code 1, but got $code"; exit 1; }
  grep '^Trigger' report > entries
  diff - entries
}

# 10^18 cycles, with the largest bound. Only the last trigger comes after the response.
cat > longest <<'END'
req 1*1000000000000000000
gnt 0*999999999999999998 1 0
END
property='req -> gnt within 1000000000000000000'
echo "Trigger at cycle 999999999999999999 failed at cycle 1999999999999999999: $property" |
  expect_entries longest "$property"
echo "Trigger at cycle 999999999999999999 failed at cycle 1999999999999999999: $property" |
  expect_entries longest "$property" --from 1 --to 1000000000000000000

# Four million runs. Each of a million requests is granted after 8 cycles, except that every
# hundredth takes 9.
awk 'BEGIN {
  for (i = 0; i < 1000000; i++) {
    print "req 1 0*999"
    print (i % 100 == 0 ? "gnt 0*9 1 0*990" : "gnt 0*8 1 0*991")
  }
}' > busy
property='req -> gnt within 8'
awk -v property="$property" 'BEGIN {
  for (t = 0; t < 1000000000; t += 100000) {
    printf "Trigger at cycle %d failed at cycle %d: %s\n", t, t + 8, property
  }
}' | expect_entries busy "$property"

# The same from just after one slow request through another, which is granted outside the range.
awk -v property="$property" 'BEGIN {
  for (t = 200000; t <= 900000000; t += 100000) {
    printf "Trigger at cycle %d failed at cycle %d: %s\n", t, t + 8, property
  }
}' | expect_entries busy "$property" --from 100001 --to 900000000
grep -qF '(8,999 of 899,900 triggers failed)' report

# The whole trace again, where the slow grants in the first half are cancelled in their last cycle.
awk 'BEGIN {
  for (i = 0; i < 10000; i++) print (i < 5000 ? "rst 0*8 1 0*99991" : "rst 0*100000")
}' >> busy
property='rose(req) && rst!=1 -> fell(!gnt) || req && gnt within 8 unless rst'
awk -v property="$property" 'BEGIN {
  for (t = 500000000; t < 1000000000; t += 100000) {
    printf "Trigger at cycle %d failed at cycle %d: %s\n", t, t + 8, property
  }
}' | expect_entries busy "$property"
grep -qF '(5,000 of 1,000,000 triggers failed, 5,000 cancelled)' report

# A million cycles that were exported with commas are one word, of which 200 characters are quoted.
awk 'BEGIN { printf "req"; for (i = 0; i < 500000; i++) printf ",0,1"; print "" }' > commas
code=0
"$PROGRAM" commas "$property" 2> message < /dev/null || code=$?
[ "$code" = 2 ] || { echo "commas: expected exit code 2, but got $code"; exit 1; }
echo "monitor: commas:1: expected a signal's name, but found \"$(head -c 200 commas)...\"" |
  diff - message
