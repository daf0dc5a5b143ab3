#!/usr/bin/env python3
# Checks that the number of properties doesn't multiply the memory that the built program, $PROGRAM,
# takes for a busy bus. It starts in an empty folder.
import sys

from measuring import measure

# What comes after each address on the bus.
GAPS = ["x", "zzzz", "idle", "done x"]

TERMS = [
    edge.format(f"addr{comparison}a{{0}}")
    for edge in ["{}", "rose({})", "fell({})"]
    for comparison in ["=", "!="]
]

# Each of these holds for any term.
PLACES = [
    "TERM -> on within 0",
    "start -> TERM || end within 1000000",
    "start -> end within 1000000 unless TERM",
    "start -> TERM && on || end within 1000000",
]


def write_trace(gap, transfers):
    cycles = transfers * (1 + len(gap.split()))
    with open("trace", "w") as trace:
        trace.write(f"on 1*{cycles}\nstart 1 0*{cycles - 1}\nend 0*{cycles - 1} 1\n")
        for i in range(transfers):
            trace.write(f"addr a{i % 1000} {gap}\n")


# Returns the peak memory in MB, with each form of property for this many of the addresses.
def megabytes(forms, addresses):
    return measure([form.format(n) for form in forms for n in range(addresses)]).megabytes


too_large = []

moves = ["addr=a{0} -> addr!=a{0} within 4"]
write_trace("idle", 200_000)
idle = megabytes(moves, 300)
write_trace("x", 200_000)
unknown = megabytes(moves, 300)
if unknown > 1.5 * idle:
    too_large.append(f"{unknown} MB with x, and {idle} MB with idle")

for gap in GAPS:
    write_trace(gap, 100_000)
    for term in TERMS + ["addr!=a{0} && addr!=a999"]:
        forms = [place.replace("TERM", term) for place in PLACES]
        one, many = megabytes(forms, 1), megabytes(forms, 40)
        if many > 1.5 * one:
            too_large.append(f"{term} with {gap}: {many} MB for 40 addresses, and {one} MB for one")

sys.exit("\n".join(too_large) or 0)
