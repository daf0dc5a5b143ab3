# Notes

## Open questions
None.

## Rules that must always hold
1. A trigger at cycle t is reported exactly when neither the response nor the `unless` condition, if
   there is one, is true in cycles t through t+N.
2. A response for one trigger never hides a missing response for another, and one response answers
   every trigger whose window contains it, unless that trigger is cancelled.
3. Every trigger is exactly one of answered, cancelled and failed, and jumping over unchanged
   stretches gives the same verdicts as checking one cycle at a time.
4. Every failed trigger has one entry, no other trigger has any, and the entries are ordered by
   trigger cycle.
5. An entry gives t+N as the failure cycle, and shows the values that the trace really has there.
6. A trace or a property that can't be understood is refused, and never counts as a pass. That
   covers every term, even one that can't affect the verdict.
7. With `--must-trigger`, the exit code is 0 only if no trigger failed and every property had a
   trigger answered.
8. `--must-trigger` never adds, removes or changes an entry.
9. A command that gave a report before `--must-trigger`, bit ranges, `!=`, edges, `&&`, `||`,
   `unless`, `--from` and `--to` were added gives the same report and exit code now.
10. Time and memory go by the run, and not by the cycle or the bound.
11. No cycle outside the range that `--from` and `--to` give is counted as a trigger, or has an
    entry. So the other rules here are about the range's triggers.
12. Every cycle number in a report is the trace's own, whatever the range.
13. An unknown value, however wide, never makes `!=` or `fell` true.
14. A command never gets a verdict while a `--from` or `--to` that it gave is ignored.

## Other rules
- A trigger that's neither answered nor cancelled when the trace ends is a violation, with t+N as
  its failure cycle.
- A trigger that's true for five cycles is five triggers. A cycle is one trigger, however many terms
  are true in it.
- The range only chooses the triggers. Each is judged against the whole trace, by rule 1, so a
  response or an `unless` condition after `--to` still counts, an edge at `--from` goes by the cycle
  before it, and an entry is the same as without the range. A bus that's tested as a bit is refused
  even if it only has a bit's values in the range.
- A `--to` beyond the trace means its last cycle. A `--from` that's beyond the trace's last cycle,
  or greater than `--to`, is refused. If it's both, the message is about `--to`.
- If `--context` is repeated, the last one counts.
- With `--from` or `--to`, the report's first line gives the range, even if that's the whole
  trace.
- A property whose trigger is true in no cycle of the range passes, since `state=ERROR` may rightly
  never happen. With `--must-trigger` it fails: its line reads `FAIL  PROPERTY  (never triggered)`,
  it has no entry, and the exit code is 1.
- A property whose triggers were all cancelled passes too. With `--must-trigger` it fails: its line
  reads `FAIL  PROPERTY  (5 triggers, 5 cancelled)`, it has no entry, and the exit code is 1.
- A property is spelled with one space each side of `->`, `&&`, `||` and `unless`, and its terms as
  they were written.
- An entry's table has one column for each signal that the property names, in order of first
  mention, and then the `--show` signals. What the `unless` condition does after the deadline
  changes nothing else in the entry.
- Entries with the same trigger cycle are in the order of their properties. Properties from files
  come before those on the command line.
- `req` and `!req` are refused for a signal that has any value but 0, 1, x or z (in either case),
  inside `rose` and `fell` too.
- No word is reserved, so a signal can be called `rose`, `within` or `unless`.
- A name has ASCII letters, digits, `_ . / $ [ ]` and bit ranges, and doesn't begin with a digit. A
  value has ASCII letters, digits and `_ . - '`. Case matters in both.
- A bit range is `[`, one or more digits, `:`, one or more digits, and `]`. It can be anywhere in a
  name, and is the only place there for a colon. It's just part of the spelling, and selects no
  bits.
- A property's name ends at the first colon that's outside a bit range. With no such colon, it has
  no name.
- A trace with no signals, a run of 0 cycles, a file with no properties, and a command with no
  properties are all refused.
- Lines end with LF or CR LF. A file with a CR in the middle of a line is refused, even if it's
  in a comment.
- A file needn't end with a newline.
- Where a message says `but found "WORD"`, a word of more than 200 characters (Unicode code points,
  not bytes) is cut to its first 200, followed by `...` inside the quotes. Nothing else in a message
  is cut, not even the command-line property that it begins with, and reports cut nothing.
- Quitting the pager early leaves the exit code as the verdict. A closed pipe, as with `| head`,
  ends the command with 141.
