#!/usr/bin/env python3
# Runs the built program, $PROGRAM, with a terminal and real pagers. It starts in an empty folder.
import os
import pty
import signal
import subprocess
from pathlib import Path

Path("short").write_text("req 0 1*500 0*20\ngnt 0*521\n")
Path("endless").write_text(f"req 1*{10**18}\ngnt 0*{10**18}\n")
Path("granted").write_text("req 1 0\ngnt 0 1\n")


def run(trace, pager, output):
    path = f"{Path.cwd()}:{os.environ['PATH']}"
    env = {**os.environ, "PAGER": pager, "TERM": "xterm", "PATH": path}
    if pager is None:
        del env["PAGER"]
    return subprocess.run(
        [os.environ["PROGRAM"], trace, "req -> gnt within 8"],
        env=env,
        stdin=subprocess.DEVNULL,
        stdout=output,
        stderr=subprocess.PIPE,
        text=True,
        timeout=60,
    )


_, terminal = pty.openpty()

# Output that's redirected doesn't go through the pager.
piped = run("short", "cat > paged", subprocess.PIPE)
assert (piped.returncode, piped.stderr) == (1, ""), piped
assert piped.stdout.count("\nTrigger at cycle ") == 500
assert not Path("paged").exists()

# No byte is lost or repeated where one batch ends and the next begins.
expected = "Checked 521 cycles.\nFAIL  req -> gnt within 8  (500 of 500 triggers failed)\n"
for t in range(1, 501):
    expected += f"\nTrigger at cycle {t} failed at cycle {t + 8}: req -> gnt within 8\n"
    expected += "  There's no response in the rest of the trace.\n  cycle  req  gnt\n"
    for cycle in range(max(t - 2, 0), t + 11):
        mark = {t: "    <- trigger", t + 8: "    <- deadline"}.get(cycle, "")
        if cycle == t + 3:
            expected += "    ...\n"
        elif not t + 3 < cycle < t + 6:
            expected += f"{cycle:7}  {int(1 <= cycle <= 500)}    0{mark}\n"
assert piped.stdout == expected

# On a terminal, the pager gets the same report, which is several batches long.
paged = run("short", "cat > paged", terminal)
assert (paged.returncode, paged.stderr) == (1, ""), paged
assert Path("paged").read_text() == piped.stdout

# Quitting the pager ends even an endless report, and the exit code is still the verdict.
quit_early = run("endless", "head -n 4 > paged", terminal)
assert (quit_early.returncode, quit_early.stderr) == (1, ""), quit_early
assert Path("paged").read_text().endswith("cycle 0 failed at cycle 8: req -> gnt within 8\n")

# A pager that fails isn't mistaken for a verdict.
broken = run("short", "false", terminal)
assert broken.returncode == 3, broken
assert broken.stderr == "monitor: couldn't show the report: the pager exited with 1\n", broken

# Nor does a run that passes exit with 0 if its report was lost.
assert run("granted", "cat > paged", terminal).returncode == 0
assert run("granted", "false", terminal).returncode == 3
with open("short") as read_only:
    unwritten = run("granted", "cat", read_only)
assert unwritten.returncode == 3, unwritten
assert unwritten.stderr.startswith("monitor: couldn't show the report: "), unwritten

# Without PAGER, the pager is whichever `less` is on the path.
Path("less").write_text("#!/bin/sh\ncat > seen-by-less\n")
Path("less").chmod(0o755)
by_default = run("short", None, terminal)
assert (by_default.returncode, by_default.stderr) == (1, ""), by_default
assert Path("seen-by-less").read_text() == expected

# A closed pipe ends even an endless report, quietly and by SIGPIPE, which a shell shows as 141.
reader, writer = os.pipe()
os.close(reader)
closed = run("endless", "cat", writer)
assert (closed.returncode, closed.stderr) == (-signal.SIGPIPE, ""), closed
