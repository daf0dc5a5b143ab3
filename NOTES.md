# Notes

## Open questions
None.

## Rules that must always hold
1. Only the cycles in the range that `--from` and `--to` give can be triggers. A trigger at cycle t
   fails exactly when neither the response nor the `unless` condition, if there is one, is true in
   cycles t through t+N of the whole trace.
2. A response for one trigger never hides a missing response for another, and one response answers
   every trigger whose window contains it, unless that trigger is cancelled.
3. Every trigger is exactly one of answered, cancelled and failed, and jumping over unchanged
   stretches gives the same verdicts as checking one cycle at a time.
4. Every failed trigger has one entry, nothing else has any, and the entries are ordered by trigger
   cycle.
5. Every cycle number in a report is the trace's own, whatever the range. An entry gives t+N as the
   failure cycle, and shows the values that the trace really has there.
6. A trace or a property that can't be understood is refused, and never counts as a pass. That
   covers every term, even one that can't affect the verdict.
7. With `--must-trigger`, the exit code is 0 only if no trigger failed and every property had a
   trigger answered. The option never adds, removes or changes an entry.
8. Time and memory go by the run, and not by the cycle or the bound.
9. An unknown value, however wide, never makes `!=` or `fell` true.
10. A command never gets a verdict while a `--from` or `--to` that it gave is ignored.

## Other rules
The report:
- Properties from files come before those on the command line.
- A property is spelled with one space each side of `->`, `&&`, `||` and `unless`, and its terms as
  they were written.
- When `--must-trigger` fails a property whose triggers were all cancelled, its line reads
  `FAIL  PROPERTY  (5 triggers, 5 cancelled)`.
- An entry's table has one column for each signal, in order of first mention. What the `unless`
  condition does after the deadline shows there, and changes nothing else in the entry.
- If `--context` is repeated, the last one counts.
- Quitting the pager early leaves the exit code as the verdict. A closed pipe, as with `| head`,
  ends the command with 141.

Names and values:
- A name has ASCII letters, digits, `_ . / $ [ ]` and bit ranges, and doesn't begin with a digit. A
  value has ASCII letters, digits and `_ . - '`. Case matters in both.
- A bit range is `[`, one or more digits, `:`, one or more digits, and `]`. It can be anywhere in a
  name.
- No word is reserved, so a signal can be called `rose`, `within` or `unless`.

Refusals:
- `req` and `!req` are refused for a signal that has any value but 0, 1, x or z (in either case),
  even outside the range, and inside `rose` and `fell` too.
- A trace with no signals, a run of 0 cycles and a file with no properties are all refused.
- Lines end with LF or CR LF. A file with a CR in the middle of a line is refused, even if it's
  in a comment.
- If a `--from` is both beyond the trace and greater than `--to`, the message is about `--to`.
- The 200 characters that `but found "WORD"` keeps are Unicode code points, and the `...` goes
  inside the quotes. Nothing else in a message is cut, not even the command-line property that it
  begins with, and reports cut nothing.
