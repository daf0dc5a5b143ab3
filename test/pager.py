#!/usr/bin/env python3
# Runs the built program, $PROGRAM, with a terminal and real pagers. It starts in an empty folder.
import os
import pty
import subprocess
from pathlib import Path

Path("short").write_text("req 0 1*500 0*20\ngnt 0*521\n")
Path("endless").write_text(f"req 1*{10**18}\ngnt 0*{10**18}\n")


def run(trace, pager, output):
    return subprocess.run(
        [os.environ["PROGRAM"], trace, "req -> gnt within 8"],
        env={**os.environ, "PAGER": pager, "TERM": "xterm"},
        stdin=subprocess.DEVNULL,
        stdout=output,
        stderr=subprocess.PIPE,
        text=True,
        timeout=60,
    )


_, terminal = pty.openpty()

# Output that's redirected doesn't go through the pager.
piped = run("short", "cat > paged", subprocess.PIPE)
assert (piped.returncode, piped.stderr) == (1, ""), piped
assert piped.stdout.count("\nTrigger at cycle ") == 500
assert not Path("paged").exists()

# On a terminal, the pager gets the same report, which is several batches long.
paged = run("short", "cat > paged", terminal)
assert (paged.returncode, paged.stderr) == (1, ""), paged
assert Path("paged").read_text() == piped.stdout

# Quitting the pager ends even an endless report, and the exit code is still the verdict.
quit_early = run("endless", "head -n 4 > paged", terminal)
assert (quit_early.returncode, quit_early.stderr) == (1, ""), quit_early
assert Path("paged").read_text().endswith("cycle 0 failed at cycle 8: req -> gnt within 8\n")

# A pager that fails isn't mistaken for a verdict.
broken = run("short", "false", terminal)
assert broken.returncode == 3, broken
assert broken.stderr == "monitor: couldn't show the report: the pager exited with 1\n", broken
