#!/usr/bin/env python3
# Checks that properties whose own signals are quiet don't multiply the time that the built program,
# $PROGRAM, takes for the busy signals that they share. It starts in an empty folder.
import sys

from measuring import measure

CHANNELS = 2000
PHASE = 300_000  # The trace has three phases, and the shared signals are busy in the second.

# When a channel's request is held, and the options.
TRIGGERS = {
    "before": (f"1*{PHASE - 9} 0*{2 * PHASE + 9}", []),
    "around": (f"1*{PHASE - 9} 0*{PHASE + 9} 1*{PHASE}", []),
    "in a later range": (f"1*{3 * PHASE}", ["--from", str(2 * PHASE)]),
    "throughout": (f"1*{3 * PHASE}", []),
    "at times of its own": ("0*{late} 1*100000 0*7 1*150000 0*{rest}", []),
}

# What follows each trigger. @ is the channel's number, and every one of these holds.
PROMISES = [
    "gnt within 8",
    "gnt || err@ within 8",
    "err@ || !rst || gnt within 1@",
    "bus!=IDLE || err@ within 8",
    "ack@ within 8 unless rst",
    "gnt within 8 unless rst || err@",
    "gnt within 1@ unless rst",
    "gnt within 8 unless err@",
    "gnt || ack@ within 0",
    "gnt || !gnt within 0 unless rare",
    "gnt || fell(gnt) || rst || bus=B || err@ within 0 unless rose(rst)",
]


def write_trace(request):
    with open("trace", "w") as trace:
        for name, steady, busy in [
            ("gnt", "1", "0 1 0 1 0 1"),
            ("rst", "0", "0*2 1 0*2 1"),
            ("bus", "A", "A x B x A x"),
        ]:
            trace.write(f"{name} {steady}*{PHASE} {f'{busy} ' * (PHASE // 6)} {steady}*{PHASE}\n")
        trace.write(f"rare {'0*999 1 ' * (3 * PHASE // 1000)}\n")
        for i in range(CHANNELS):
            runs = request.format(late=PHASE + i, rest=2 * PHASE - i - 250_007)
            trace.write(f"req{i} {runs}\nack{i} 1*{3 * PHASE}\n")
            trace.write(f"err{i} 0*{PHASE + i} 1 0*{2 * PHASE - i - 1}\n")


def seconds(promise, channels, options):
    properties = [f"req@ -> {promise}".replace("@", str(i)) for i in range(channels)]
    return measure(properties, options, max_seconds=3).seconds


too_slow = []
for when, (request, options) in TRIGGERS.items():
    write_trace(request)
    for promise in PROMISES:
        few, many = seconds(promise, 4, options), seconds(promise, CHANNELS, options)
        if not many < 10 * few + 0.3:
            too_slow.append(f"{promise}, held {when}: {many:.2f} s, and {few:.2f} s for 4 channels")

sys.exit("\n".join(too_slow) or 0)
