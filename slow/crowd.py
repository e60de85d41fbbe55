#!/usr/bin/env python3
# A test is stopped on time even if each of its samples takes far longer than 20 ms. This needs a
# quiet machine, so it isn't in test/. Run it in an empty folder, with the built program in PROGRAM.
import os
import sys

sys.path.insert(0, os.path.join(os.path.dirname(__file__), "..", "test"))
from helpers import appetite, phase_names, read_run

TEST = ["sh", "-c", "for _ in $(seq 3000); do sleep 60 & done; wait"]

for limit_ms in range(3000, 3100, 20):
    name = f"crowd{limit_ms}"
    options = ["--interval", "1ms", "--timeout", f"{limit_ms}ms"]
    appetite("record", name, *options, "--", *TEST, exit_code=1)
    run = read_run(name)
    assert run["ending"] == {"killed": 15}, run["ending"]
    assert limit_ms <= run["ended_ms"] <= limit_ms + 20, (limit_ms, run["ended_ms"])

    # The sample that was given up isn't saved in part.
    threads = [sample["usage"]["threads"] for sample in run["samples"]]
    assert threads[-1] == max(threads), threads

# Nor does such a sample lose a name that's overwritten, or keep a daemon from going.
BUSY = """
import os, signal, statistics, subprocess, time
subprocess.run("for _ in $(seq 3000); do sleep 60 & done", shell=True)
waits = []
for number in range(40):
    pid = int(subprocess.check_output("sleep 60 > /dev/null & echo $!", shell=True))
    with open(os.environ["APPETITE_PHASES"], "w") as names: print(number, file=names)
    began = time.monotonic()
    os.kill(pid, signal.SIGKILL)
    while os.path.exists(f"/proc/{pid}"): time.sleep(0.001)
    waits.append(time.monotonic() - began)
    time.sleep(0.04)
assert statistics.median(waits) <= 0.02, waits
"""
appetite("record", "busy", "--interval", "1ms", "--", "python3", "-c", BUSY, exit_code=0)
names = phase_names(read_run("busy"))
assert names == [str(number) for number in range(40)], names
