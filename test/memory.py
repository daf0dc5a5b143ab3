#!/usr/bin/env python3
# Checks that the number of properties doesn't multiply the memory that the built program, $PROGRAM,
# takes for a busy bus. It starts in an empty folder.
import os
import subprocess
import sys
from pathlib import Path


# Returns the peak memory in MB, for a bus that has `between` after each of its transfers.
def megabytes(between, properties):
    with open("trace", "w") as trace:
        for i in range(200_000):
            trace.write(f"addr a{i % 1000} {between}\n")

    Path("properties").write_text("\n".join(properties))
    child = subprocess.Popen(
        [os.environ["PROGRAM"], "trace", "-f", "properties"],
        stdin=subprocess.DEVNULL,
        stdout=subprocess.DEVNULL,
    )
    _, status, usage = os.wait4(child.pid, 0)
    assert status == 0, (properties[0], status)
    return usage.ru_maxrss // 1024


moves = [f"addr=a{n} -> addr!=a{n} within 4" for n in range(300)]
idle, unknown = megabytes("idle", moves), megabytes("x", moves)
sys.exit(f"{unknown} MB with x, and {idle} MB with idle" if unknown > 1.5 * idle else 0)
