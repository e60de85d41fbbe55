#!/usr/bin/env python3
# A test is stopped on time even if each of its samples takes far longer than 20 ms. This needs a
# quiet machine, so it isn't in test/. Run it in an empty folder, with the built program in PROGRAM.
import json
import os
import subprocess

TEST = ["sh", "-c", "for _ in $(seq 3000); do sleep 60 & done; wait"]

for limit_ms in range(3000, 3100, 20):
    name = f"crowd{limit_ms}"
    options = ["--interval", "1ms", "--timeout", f"{limit_ms}ms"]
    recorded = subprocess.run([os.environ["PROGRAM"], "record", name, *options, "--", *TEST])
    with open(f"appetite-runs/runs/{name}.json") as file:
        run = json.load(file)
    assert recorded.returncode == 1 and run["ending"] == {"killed": 15}, run["ending"]
    assert limit_ms <= run["ended_ms"] <= limit_ms + 20, (limit_ms, run["ended_ms"])

    # The sample that was given up isn't saved in part.
    threads = [sample["usage"]["threads"] for sample in run["samples"]]
    assert threads[-1] == max(threads), threads

# Nor does such a sample lose a name that's overwritten, or keep a daemon from going.
BUSY = """
import os, signal, statistics, subprocess, time
subprocess.run("for _ in $(seq 3000); do sleep 60 & done", shell=True)
waits = []
for number in range(40):
    pid = int(subprocess.check_output("sleep 60 > /dev/null & echo $!", shell=True))
    with open(os.environ["APPETITE_PHASES"], "w") as names: print(number, file=names)
    began = time.monotonic()
    os.kill(pid, signal.SIGKILL)
    while os.path.exists(f"/proc/{pid}"): time.sleep(0.001)
    waits.append(time.monotonic() - began)
    time.sleep(0.04)
assert statistics.median(waits) <= 0.02, waits
"""
command = [os.environ["PROGRAM"], "record", "busy", "--interval", "1ms", "--", "python3", "-c", BUSY]
subprocess.run(command, check=True)
with open("appetite-runs/runs/busy.json") as file:
    names = [phase["name"] for phase in json.load(file)["phases"]]
assert names == [str(number) for number in range(40)], names
