#!/bin/sh
# Runs the built program, $PROGRAM, with a property for each of a design's many channels. Each case
# should take about a second. It starts in an empty folder.
set -eu

# Compares the exit code with $1, and the summary and the entries' headings with standard input.
expect_report() {
  expected=$1
  shift
  code=0
  timeout 30 "$PROGRAM" "$@" > report < /dev/null || code=$?
  [ "$code" = "$expected" ] || { echo "$*: expected exit code $expected, but got $code"; exit 1; }
  grep -E '^(PASS|FAIL|Trigger)' report > headings
  diff - headings
}

# Prints the format $2 for each of $1 channels, with the channel's number in place of each @.
for_channels() {
  awk -v count="$1" -v format="$2" 'BEGIN {
    parts = split(format, part, "@")
    for (i = 0; i < count; i++) {
      line = part[1]
      for (j = 2; j <= parts; j++) line = line i part[j]
      print line
    }
  }'
}

# Ten thousand quiet channels, and a state that changes in each of four million cycles.
for_channels 10000 'req@ 1 0*4000001\ngnt@ 0 1 0*4000000' > quiet
echo 'state IDLE DONE' >> quiet
for_channels 2000000 'state A B' >> quiet

# The busy signal is only shown.
for_channels 10000 'req@ -> gnt@ within 1' > own
for_channels 10000 'PASS  req@ -> gnt@ within 1  (1 trigger)' |
  expect_report 0 quiet -f own --show state

# The busy signal is every property's response.
for_channels 10000 'req@ -> state=DONE within 1' > shared
for_channels 10000 'PASS  req@ -> state=DONE within 1  (1 trigger)' |
  expect_report 0 quiet -f shared

# A hundred thousand channels, which each fail three times.
for_channels 100000 'req@ 1*3\ngnt@ 0*3' > stuck
for_channels 100000 'req@ -> gnt@ within 0' > own
{
  for_channels 100000 'FAIL  req@ -> gnt@ within 0  (3 of 3 triggers failed)'
  for t in 0 1 2; do
    for_channels 100000 "Trigger at cycle $t failed at cycle $t: req@ -> gnt@ within 0"
  done
} | expect_report 1 stuck -f own --context 0
