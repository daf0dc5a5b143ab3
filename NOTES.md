# Notes

## Open questions
None.

## Rules that must always hold
1. A trigger at cycle t is reported exactly when no response occurs in cycles t through t+N.
2. A response for one trigger never hides a missing response for another, and one response answers
   every trigger whose window contains it.
3. Jumping over unchanged stretches gives the same verdicts as checking one cycle at a time.
4. Every failed trigger has one entry, and the entries are ordered by trigger cycle.
5. An entry gives t+N as the failure cycle, and shows the values that the trace really has there.
6. A trace or a property that can't be understood is refused, and never counts as a pass.
7. With `--must-trigger`, the exit code is 0 only if every property was triggered at least once, and
   every trigger was answered in time.
8. `--must-trigger` never adds, removes or changes an entry.
9. A command that gave a report before `--must-trigger` and bit ranges were added gives the same
   report and exit code now.

## Other rules
- A trigger that's unanswered when the trace ends is a violation, with t+N as its failure cycle.
- A trigger that's true for five cycles is five triggers.
- A property whose trigger is true in no cycle passes, since `state=ERROR` may rightly never happen.
  With `--must-trigger` it fails: its line reads `FAIL  PROPERTY  (never triggered)`, it has no
  entry, and the exit code is 1.
- Entries with the same trigger cycle are in the order of their properties. Properties from files
  come before those on the command line.
- `req` and `!req` are refused for a signal that has any value but 0, 1, x or z (in either case).
- A name has ASCII letters, digits, `_ . / $ [ ]` and bit ranges, and doesn't begin with a digit. A
  value has ASCII letters, digits and `_ . - '`. Case matters in both.
- A bit range is `[`, one or more digits, `:`, one or more digits, and `]`. It can be anywhere in a
  name, and is the only place there for a colon. It's just part of the spelling, and selects no bits.
- A property's name ends at the first colon that's outside a bit range. With no such colon, it has
  no name.
- A trace with no signals, a run of 0 cycles, a file with no properties, and a command with no
  properties are all refused.
- Lines end with LF or CR LF. A file with a CR in the middle of a line is refused, even if it's
  in a comment.
- A file needn't end with a newline.
- Where a message says `but found "WORD"`, a word of more than 200 characters (Unicode code points,
  not bytes) is cut to its first 200, followed by `...` inside the quotes. Nothing else in a message
  is cut, not even the command-line property that it begins with, and reports cut nothing.
- Quitting the pager early leaves the exit code as the verdict. A closed pipe, as with `| head`, ends
  the command with 141.
