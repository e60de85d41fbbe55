#!/usr/bin/env python3
# Checks a made-up test of some days, sampled each second, that leaks a descriptor for a minute.
import json
import os
import subprocess
import sys

DAYS = int(sys.argv[1]) if len(sys.argv) > 1 else 3
PHASE_BYTES = 10**10


def save_run(name, phase_seconds, leak=range(0)):
    samples, done = [], 0
    for phase in range(24 * DAYS):
        seconds = phase_seconds[phase % len(phase_seconds)]
        work = 0 if phase % 4 == 2 else PHASE_BYTES
        for second in range(seconds):
            usage = {
                "memory_kib": 50_000 + 10_000 * (phase % 5) + 9_000 * second // seconds,
                "threads": 2 + phase % 3,
                "descriptors": 10 + phase % 7 + (len(samples) in leak),
            }
            progress = done + work * second // seconds
            samples.append({"elapsed_ms": 1000 * len(samples), "bytes": progress, "usage": usage})
        done += work

    run = {
        "command": ["soak"],
        "started": "2027-01-09T08:00:00Z",
        "interval_ms": 1000,
        "ending": {"exited": 0},
        "total_bytes": done,
        "samples": samples,
    }
    with open(f"appetite-runs/runs/{name}.json", "w") as file:
        file.write(json.dumps(run))


def appetite(arguments, exit_code):
    command = [os.environ["PROGRAM"], *arguments.split()]
    result = subprocess.run(command, capture_output=True, text=True)
    assert result.returncode == exit_code, result
    return result.stdout


os.makedirs("appetite-runs/runs")
save_run("first", [3000, 4500, 3600])
save_run("second", [5000, 2500, 3300, 2900, 4100])
save_run("new", [3600], leak=range(100_000, 100_060))
appetite("accept first --by Ada", 0)
appetite("check second", 0)
appetite("accept second --by Ada", 0)
report = appetite("check new", 1)
assert "in 1 stretch" in report and "descriptors from 27:46:40 to 27:47:39" in report, report
