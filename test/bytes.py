#!/usr/bin/env python3
# However a test's processes start and end, each one's bytes are counted once.
import itertools
import os
import signal
import subprocess
import sys
import time

from helpers import PROGRAM, read_run

WORK_BYTES = 20_000_000  # Starting Python reads far less.

# A process's parent waits for it, ignores SIGCHLD, or has exited. An abandoned one is seen with a
# parent that ignores SIGCHLD, which then exits just before it does.
KINDS = ["waited", "ignored", "orphaned", "abandoned"]


def work():
    with open("/dev/zero", "rb") as zeros:
        zeros.read(WORK_BYTES)
    time.sleep(0.5)  # Bytes that nobody waits for count only if a sample saw them.


# Runs a chain of processes, each started by the one before. The last to start works first.
def run_chain(kinds):
    if not kinds:
        return
    kind = kinds[0]
    signal.signal(signal.SIGCHLD, signal.SIG_IGN if kind == "ignored" else signal.SIG_DFL)
    ended, alive = os.pipe()
    if os.fork() == 0:
        is_ready, ready = os.pipe()
        go_between = os.getpid()  # It's a parent only after a second fork.
        if kind in ("orphaned", "abandoned"):
            signal.signal(signal.SIGCHLD, signal.SIG_IGN)
            if os.fork() != 0:
                if kind == "abandoned":
                    os.read(is_ready, 1)
                os._exit(0)
        run_chain(kinds[1:])
        work()
        os.write(ready, b".")
        while os.getppid() == go_between:
            time.sleep(0.001)
        os._exit(0)
    os.close(alive)
    os.read(ended, 1)
    if kind != "ignored":
        os.wait()


if len(sys.argv) > 1:
    run_chain(sys.argv[1:])
    run_chain(sys.argv[1:])
    work()
    sys.exit()

recorders = {}
for kinds in itertools.product(KINDS, repeat=2):
    name = "-".join(kinds)
    test = [sys.executable, __file__, *kinds]
    command = [PROGRAM, "record", name, "--interval", "50ms", "--", *test]
    recorders[name] = subprocess.Popen(command, stderr=subprocess.DEVNULL)

counts = {}
for name, recorder in recorders.items():
    assert recorder.wait() == 0, name
    counts[name] = read_run(name)["total_bytes"] // WORK_BYTES
assert all(count == 5 for count in counts.values()), counts
