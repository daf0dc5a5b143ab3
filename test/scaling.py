#!/usr/bin/env python3
# Checks that the sizes of the input add up in the built program's time, and don't multiply: for
# every two sizes, making both large takes about as long as making each large in turn. It starts in
# an empty folder.
import itertools
import math
import sys
from pathlib import Path

from measuring import measure

LARGE = {
    "properties with their own signals": 20_000,
    "properties that share a response": 20_000,
    "unused signals": 50_000,
    "answered triggers": 200_000,
    "runs of the response": 200_000,
    "values of a shown signal": 200_000,
    "failures in a row": 100_000,
    "scattered failures": 100_000,
}


# Writes a trace and returns its properties. The sizes that aren't named are 1.
def write_input(large):
    size = {name: LARGE[name] if name in large else 1 for name in LARGE}
    trace, cycles = [], 0

    # Adds `length` cycles, in which a signal that has no runs given stays at 0.
    def add_stretch(length, **runs):
        nonlocal cycles
        cycles += length
        trace.extend(f"{name} {runs.get(name, f'0*{length}')}" for name in ["req", "gnt", "state"])

    n = size["answered triggers"]
    add_stretch(2 * n, req="1 0 " * n, gnt=f"1*{2 * n}")
    n = size["failures in a row"]
    add_stretch(n, req=f"1*{n}")
    n = size["scattered failures"]
    add_stretch(2 * n, req="0 1 " * n)
    n = size["values of a shown signal"]
    add_stretch(n, state=" ".join(f"S{i}" for i in range(n)))
    n = size["runs of the response"]
    add_stretch(2 * n, gnt="0 1 " * n)

    pulse = f"1 0*{cycles - 1}"
    properties = ["req -> gnt within 0"]
    for i in range(size["properties with their own signals"]):
        trace += [f"ask{i} {pulse}", f"ack{i} {pulse}"]
        properties.append(f"ask{i} -> ack{i} within {i}")
    for i in range(size["properties that share a response"]):
        trace.append(f"wait{i} {pulse}")
        properties.append(f"wait{i} -> gnt within {i}")
    trace += [f"unused{i} {pulse}" for i in range(size["unused signals"])]

    Path("trace").write_text("\n".join(trace))
    return properties


def seconds(large, limit):
    options = ["--show", "state", "-C", "0"]
    return measure(write_input(large), options, exit_code=1, max_seconds=limit).seconds


alone = {name: seconds([name], limit=20) for name in LARGE}
too_slow = [f"{name} alone took over 20 s" for name in LARGE if alone[name] == math.inf]
assert not too_slow, too_slow

for first, second in itertools.combinations(LARGE, 2):
    limit = 3 * (alone[first] + alone[second]) + 0.5
    if seconds([first, second], limit) > limit:
        too_slow.append(f"{first}, with {second}: over {limit:.1f} s")

sys.exit("\n".join(too_slow) or 0)
