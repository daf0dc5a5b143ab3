# Runs the built program, $PROGRAM, and measures it, for the scripts beside this file.
import math
import os
import resource
import subprocess
from pathlib import Path
from typing import NamedTuple


class Cost(NamedTuple):
    seconds: float  # processor time, since other work on the machine changes that least
    megabytes: float  # peak memory


# Checks the properties against the file `trace`, and expects the exit code. The cost is infinite if
# the program had to be stopped at `max_seconds`.
def measure(properties, options=(), exit_code=0, max_seconds=None):
    def limit_time():
        whole = math.ceil(max_seconds)
        resource.setrlimit(resource.RLIMIT_CPU, (whole, whole))

    Path("properties").write_text("\n".join(properties))
    child = subprocess.Popen(
        [os.environ["PROGRAM"], "trace", "-f", "properties", *options],
        stdin=subprocess.DEVNULL,
        stdout=subprocess.DEVNULL,
        preexec_fn=limit_time if max_seconds else None,
    )
    _, status, usage = os.wait4(child.pid, 0)
    if max_seconds and os.WIFSIGNALED(status):
        return Cost(math.inf, math.inf)
    assert os.waitstatus_to_exitcode(status) == exit_code, (properties[0], options, status)
    return Cost(usage.ru_utime + usage.ru_stime, usage.ru_maxrss // 1024)
