#!/bin/sh
# Runs the built program, $PROGRAM, with a property for each of a design's many channels. Each case
# should take about a second. It starts in an empty folder.
set -eu
. "$(dirname "$0")/reports.sh"

# Prints the format $2 for each of $1 channels, with the channel's number in place of each @.
for_channels() {
  awk -v count="$1" -v format="$2" 'BEGIN {
    parts = split(format, part, "@")
    for (i = 0; i < count; i++) {
      line = part[1]
      for (j = 2; j <= parts; j++) line = line i part[j]
      print line
    }
  }'
}

# Ten thousand quiet channels, and a state that changes in each of four million cycles.
for_channels 10000 'req@ 1 0*4000001\ngnt@ 0 1 0*4000000' > quiet
echo 'state IDLE DONE' >> quiet
for_channels 2000000 'state A B' >> quiet

# The busy signal is only shown.
for_channels 10000 'req@ -> gnt@ within 1' > own
for_channels 10000 'PASS  req@ -> gnt@ within 1  (1 trigger)' |
  expect_report 0 quiet -f own --show state

# The busy signal is every property's response.
for_channels 10000 'req@ -> state=DONE within 1' > shared
for_channels 10000 'PASS  req@ -> state=DONE within 1  (1 trigger)' |
  expect_report 0 quiet -f shared

# The busy signal is one term of every property's own trigger, response and reset.
property='state!=B && state!=IDLE && !gnt@ && req@ || rose(gnt@) -> gnt@ || state=A within 1'
for_channels 10000 "$property unless state=B || fell(req@) && !gnt@" > combined
for_channels 10000 "PASS  $property unless state=B || fell(req@) && !gnt@  (1 trigger)" |
  expect_report 0 quiet -f combined

# The busy signal is every property's trigger, and the range has few of its runs.
for_channels 10000 'state=A -> !req@ within 0' > ranged
for_channels 10000 'PASS  state=A -> !req@ within 0  (5 triggers)' |
  expect_report 0 quiet -f ranged --from 2000000 --to 2000009

# A thousand requests are held while their grant is busy, and then while their reset is.
for_channels 1000 'req@ 1*4000000' | tee busy_grant > busy_reset
for_channels 2000000 'gnt 0 1' >> busy_grant
for_channels 1000 'req@ -> gnt within 8' > held
for_channels 1000 'PASS  req@ -> gnt within 8  (4,000,000 triggers)' |
  expect_report 0 busy_grant -f held

echo 'gnt 1*4000000' >> busy_reset
for_channels 2000000 'rst 0 1' >> busy_reset
property='req@ -> gnt within 8 unless rst'
for_channels 1000 "$property" > held
for_channels 1000 "PASS  $property  (4,000,000 triggers, 2,000,000 cancelled)" |
  expect_report 0 busy_reset -f held

# The grant is steady while ten thousand requests are held, and is only busy afterwards.
for_channels 10000 'req@ 1*3000000 0*4000000\nerr@ 0*7000000' > phases
echo 'gnt 1*3000000' >> phases
for_channels 2000000 'gnt 0 1' >> phases
for_channels 10000 'req@ -> gnt || err@ within 8' > either
for_channels 10000 'PASS  req@ -> gnt || err@ within 8  (3,000,000 triggers)' |
  expect_report 0 phases -f either

# One property with a term for each of a thousand channels, which take turns a thousand times.
awk 'BEGIN {
  for (turn = 0; turn < 1000; turn++) {
    for (i = 0; i < 1000; i++) {
      print "req" i, "0*" 4 * i + 1, 1, "0*" 4000 - 4 * i
      print "gnt" i, "0*" 4 * i + 2, 1, "0*" 3999 - 4 * i
    }
  }
}' > turns
any_request="$(for_channels 999 'req@ ||' | tr '\n' ' ')req999"
any_grant="$(for_channels 999 'gnt@ ||' | tr '\n' ' ')gnt999"
no_request="$(for_channels 999 '!req@ &&' | tr '\n' ' ')!req999"
property="$any_request -> $any_grant within 1 unless $no_request"
echo "PASS  $property  (1,000,000 triggers, 1,000,000 cancelled)" |
  expect_report 0 turns "$property"

# A hundred thousand channels, which each fail three times.
for_channels 100000 'req@ 1*3\ngnt@ 0*3' > stuck
for_channels 100000 'req@ -> gnt@ within 0' > own
{
  for_channels 100000 'FAIL  req@ -> gnt@ within 0  (3 of 3 triggers failed)'
  for t in 0 1 2; do
    for_channels 100000 "Trigger at cycle $t failed at cycle $t: req@ -> gnt@ within 0"
  done
} | expect_report 1 stuck -f own --context 0

# One property that names all of those channels.
property="$(for_channels 99999 'req@ && gnt@ ||' | tr '\n' ' ')req99999 -> !gnt99999 within 0"
echo "$property" > all
echo "PASS  $property  (3 triggers)" | expect_report 0 stuck -f all
