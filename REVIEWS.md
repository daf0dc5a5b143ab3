# Reviews

## 2027-01-07, at 9b3cf15
No wrong verdict, entry or exit code was found. There are two bugs of speed.

**Tried,** on the built program:
- 6,000 random commands against a new cycle-by-cycle model, comparing the whole report and the exit
  code. They had every form of property, odd names and values, ranges at their edges, and bounds and
  contexts of up to 10^18. All agreed.
- Malformed and repeated options, malformed properties, line endings, a byte order mark, bytes that
  aren't UTF-8, and files that were cut short, joined, linked or given twice. Also standard input as
  both files, the report as a trace, and a full or closed output.
- `less` and `more` on a terminal, with an endless report, a piped trace, Ctrl-C and no pager.
- 10^18 cycles, ten million runs (1.6 s and 670 MB), and many properties that share a busy signal.

### Bugs
**1. Properties with held triggers multiply the time that a busy response takes.** A thousand
channels each hold a request, and share a grant that comes every other cycle. The trace is 16 MB.

    awk 'BEGIN { for (i = 0; i < 1000; i++) print "req" i, "1*4000000"
                 for (i = 0; i < 2000000; i++) print "gnt 0 1" }' > held.trace
    seq 0 999 | sed 's/.*/req& -> gnt within 8/' > held.props
    tmp/main held.trace -f held.props

- Right: 1,000 lines of PASS, in about a second. README.md says that once the terms are found, each
  property "takes time by its trigger's runs", and each of these triggers has one run. With requests
  of one cycle, `1 0*3999999`, the command takes 0.3 s.
- Seen: the right report, after **149 s**, with nothing shown until then. Each property adds 0.15 s,
  even with `within 1000000000`. A busy reset does the same: with `gnt 1*4000000`, that busy signal
  as `rst`, and `unless rst`, a hundred properties took 35 s.

**2. A response with `||` takes time by runs that no trigger's window reaches.** The grant is steady
while the requests are held, and is only busy afterwards.

    awk 'BEGIN { for (i = 0; i < 10000; i++) { print "req" i, "1*3000000 0*4000000"
                                               print "err" i, "0*7000000" }
                 print "gnt 1*3000000"
                 for (i = 0; i < 2000000; i++) print "gnt 0 1" }' > phases.trace
    seq 0 9999 | sed 's/.*/req& -> gnt || err& within 8/' > either.props
    tmp/main phases.trace -f either.props

- Right: 10,000 lines of PASS, in about a second, by the same sentence of README.md. Each trigger
  has two runs, and no signal changes while it's true. NOTES.md's rule 10 also says that time
  doesn't go by the cycle.
- Seen: the right report, after **186 s**. It takes 0.3 s without `|| errN`, which is never true. It
  also takes 0.3 s with `--to 999999`, which leaves the same runs but fewer cycles of triggers.

### For the owner to decide
These follow the documents, or aren't ruled out by them, but could hurt a user.

1. **A misspelled value after `!=` passes, even with `--must-trigger`.** On `req 1 0 0` and
   `state IDLE*3`, `req -> state!=IDEL within 2` passes, though the state never leaves IDLE. Should
   a value that the signal never has get a warning?
2. **A bus of unknown bits counts as a response.** On `req 1 0 0` and `data 0000 xxxx 0000`,
   `req -> data!=0000 within 2` passes, since only a lone `x` or `z` is unknown. Should `xxxx` be?
3. **A trace that's cut short or joined can pass.** `gnt 0*2` with `state IDLE REQ` fails
   `state=REQ -> gnt within 0`, but passes as never triggered once the file ends at `RE`. A trace
   that's written in blocks and cut between two just looks shorter. Joining files with no last
   newline hides a trigger too, as README.md warns. Should a trace be able to state its length?
4. **`rose(req)` can miss a request that's never granted.** On `req 1*6` and `gnt 0*6`,
   `rose(req) -> gnt within 2` passes with `--from 1`, as never triggered, since the edge is before
   the range. It also checks only the first of back-to-back requests. README.md gives both rules.
5. **A narrow range doesn't spare the cost of `&&` or `||` on a busy signal.** All of these had
   `--from 100 --to 109`, and a signal of four million runs. A hundred properties with the triggers
   `gnt && reqN` took 18 s and 3.5 GB, at about 32 MB each, so a thousand would exhaust most
   machines. A thousand with the trigger `state=A || state=B` took 70 s, against 0.3 s for
   `state=A`. That's within the costs that README.md gives.
6. **On a terminal with no `less` and no `$PAGER`, there's no report,** even of two lines. The
   command says "the pager didn't start", and exits with 3. Should it just print the report?

## 2027-01-07, again, at 9eecfb4
No wrong verdict, entry or exit code was found. There are two bugs of memory. The code is as it was
for the review above, so its bugs and questions are still open.

**Tried,** on the built program, where that review didn't look:
- 40,000 traces and files of properties, most with a byte or two added, cut or changed, against a
  new grammar and model. All agreed on what's refused, the exit code and the entries' cycles.
- NOTES.md's rule 9, with builds from before each of the last three tickets, on those same inputs.
  Wherever an old build gave a report, today's gave the same bytes and exit code.
- A trace of 4.4 GB with a violation at its very end, from a file and a pipe (11 s and 9.6 GB).
  Also 400,000 names of 500 characters, 10,000 `--file`s and 10,000 `--show`s.
- A pipe, a FIFO, a reader and a pager that each stall for over two minutes. Non-blocking input and
  output, input that breaks midway, a limit on the report's size, and signals while reading or
  writing. None made a partial trace or a lost report look like a verdict.
- Ctrl-Z and `fg` in `less` and `vim`, a pipeline as the pager, and pagers that are blank or killed.
- The memory that many different terms and alternatives take.

### Bugs
**1. Each different `!=` term keeps 32 MB, on a bus that's `x` between transfers.** There's a
property for each of 300 addresses, that the bus moves on from it. The trace is 24 MB.

    awk 'BEGIN { for (i = 0; i < 2000000; i++) print "addr a" i % 1000, "x" }' > idle.trace
    seq 0 299 | sed 's/.*/addr=a& -> addr!=a& within 4/' > moves.props
    tmp/main idle.trace -f moves.props

- Right: 300 lines of PASS, in about 300 MB. README.md says that a term costs "one pass over its
  signal's runs", and gives memory only to the trace, to `&&` and to failed triggers. There's no
  `&&` here, and nothing fails. With `idle` in place of `x`, the command takes 280 MB.
- Seen: the right report, with a peak of **9.9 GB**. A hundred properties took 3.4 GB. At that rate
  all 1,000 addresses need 32 GB, which is more than this machine has, so I didn't run them.

**2. A trigger with `||` takes memory by all its alternatives' runs, even where they coincide.** One
property says that `valid` is acknowledged if any of 128 channels is enabled. With no grouping,
this is the way to write that as one property. The trace is 20 MB.

    awk 'BEGIN { for (i = 0; i < 2000000; i++) print "valid 0 1"
                 for (i = 0; i < 128; i++) print "en" i, "1*4000000"
                 print "ack 1*4000000" }' > any.trace
    any=$(seq 0 127 | sed 's/.*/valid\&\&en&/' | paste -sd'|' | sed 's/|/||/g')
    tmp/main any.trace "$any -> ack within 1"

- Right: one line of PASS, in 4.4 GB at most. That's what README.md allows for the 128 `&&`s, and
  what the same condition takes as a response. It says that a property then takes "memory by its
  stretches of failed triggers", and there are none. The trigger is true in just the cycles that
  `valid` is, and `valid -> ack within 1` takes 0.7 s and 270 MB.
- Seen: the right report, after 38 s and with a peak of **12.2 GB**. With 64 channels it's 6.2 GB.

### For the owner to decide
These follow the documents, or aren't ruled out by them, but could hurt a user.

1. **Asking for two ranges checks only the last, and can exit with 0.** On `req 1 0 0 1 0 0` and
   `gnt 0 0 0 0 1 0`, `req -> gnt within 1` fails with `--from 0 --to 2`. With `--from 3 --to 5`
   added, it passes, even with `--must-trigger`. Only the report's first line shows it. Should a
   repeated `--from` or `--to` be refused?
2. **An unknown value in a trigger hides a request.** On `req 1 0 1 0`, `gnt 1 0 0 0` and
   `mode ON ON x x`, `req && mode!=OFF -> gnt within 1` passes, even with `--must-trigger`, though
   the second request is never granted. Should the summary count the cycles that were unknown?
3. **VHDL's uninitialized `U` counts as a response to `!=`.** On `req 1 0 0` and `gnt U U 0`,
   `req -> gnt within 2` is refused, since `gnt` "isn't a bit". But `req -> gnt!=0 within 2` passes,
   though there's no grant. This is like `xxxx` above. Should `U` be unknown?
4. **A property for each value of a bus takes a pass for each.** With four million runs of `addr`
   over 4,096 values, the 4,096 properties `addr=aN -> ack within 4` took 87 s, against under 1 s
   for one. That's the cost that README.md gives.
5. **Quitting `less -K` with Ctrl-C loses the verdict.** The report was shown, but the command says
   "couldn't show the report: the pager exited with 2", and exits with 3. NOTES.md says that
   quitting early leaves the exit code as the verdict. Does an interrupt count as quitting?
