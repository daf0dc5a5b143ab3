# Notes

## Open questions
- **What if the trace ends before a trigger's deadline?** SPEC.md says that a trigger is violated
  "exactly when no response occurs in cycles t through t+N", so an unanswered trigger near the end is
  a violation, with t+N as its failure cycle. A longer simulation might have answered it, so the
  report says that the trace ended first. The other reading would call it undecided, and let it pass.
- **Is a trigger that stays true for five cycles one trigger or five?** Five, since SPEC.md judges
  "a trigger at cycle t". The other reading would count only the rising edge.
- **Should a property that never triggers pass?** It does, with exit code 0, since `state=ERROR`
  may rightly never happen. But so do `state=RUNN` for `RUN`, `req=1'b1` for `1`, `req=x` for `X`,
  and a `req` that's `x` throughout. Only the summary's "never triggered" shows it. The alternative
  is to fail such a property, always or by an option.
- **Should a name be allowed a bit range, as in `addr[3:0]`?** It's refused, since a colon ends a
  property's name, so such signals have to be renamed. In a property, the message can quote just a
  piece of it, such as `0]=1`. The alternative is to allow a colon inside brackets.
- **Should a file have to end with a newline?** It needn't. But if `cat` joins such a file to
  another, two lines become one, which can hide a violation: `state IDLE REQ` and `state IDLE` give
  the value `REQstate`, and a last comment swallows the next file's first property. A joined trace
  of several signals is nearly always refused for their lengths. Requiring the newline would expose
  such a file when it's checked alone, and one that was cut short, but would refuse some that were
  written by hand. Nothing can tell once they're joined.

## Rules that must always hold
1. A trigger at cycle t is reported exactly when no response occurs in cycles t through t+N.
2. A response for one trigger never hides a missing response for another, and one response answers
   every trigger whose window contains it.
3. Jumping over unchanged stretches gives the same verdicts as checking one cycle at a time.
4. Every failed trigger has one entry, and the entries are ordered by trigger cycle.
5. An entry gives t+N as the failure cycle, and shows the values that the trace really has there.
6. A trace or a property that can't be understood is refused, and never counts as a pass.

## Other rules
- Entries with the same trigger cycle are in the order of their properties. Properties from files
  come before those on the command line.
- `req` and `!req` are refused for a signal that has any value but 0, 1, x or z (in either case).
- A name has ASCII letters, digits and `_ . / $ [ ]`, and doesn't begin with a digit. A value has
  ASCII letters, digits and `_ . - '`. Case matters in both.
- A trace with no signals, a run of 0 cycles, a file with no properties, and a command with no
  properties are all refused.
- Lines end with LF or CR LF. A file with a CR in the middle of a line is refused, even if it's
  in a comment.
- Quitting the pager early leaves the exit code as the verdict. A closed pipe, as with `| head`, ends
  the command with 141.
