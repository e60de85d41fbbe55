#!/usr/bin/env python3
# Checks a made-up test of some days, sampled each second, that leaks a descriptor for a minute.
# It's checked without names for its phases, and then with them.
import sys

from helpers import appetite, save_run

DAYS = int(sys.argv[1]) if len(sys.argv) > 1 else 3
PHASE_BYTES = 10**10


def save_soak(name, phase_seconds, is_named, leak=range(0)):
    samples, phases, done = [], [], 0
    for phase in range(24 * DAYS):
        seconds = phase_seconds[phase % len(phase_seconds)]
        work = 0 if phase % 4 == 2 else PHASE_BYTES
        if is_named:
            phases.append({"name": f"hour {phase}", "first_sample": len(samples), "bytes": done})

            # With names, each phase's bytes may differ from run to run, here by up to 1%.
            work += work * (seconds % 11) // 1000
        for second in range(seconds):
            usage = {
                "memory_kib": 50_000 + 10_000 * (phase % 5) + 9_000 * second // seconds,
                "threads": 2 + phase % 3,
                "descriptors": 10 + phase % 7 + (len(samples) in leak),
            }
            progress = done + work * second // seconds
            samples.append({"elapsed_ms": 1000 * len(samples), "bytes": progress, "usage": usage})
        done += work

    save_run(name, samples, done, **({"phases": phases} if is_named else {}))


for is_named, place in [(False, "of the work\n"), (True, 'of the work, in phase "hour 27"\n')]:
    save_soak("first", [3000, 4500, 3600], is_named)
    save_soak("second", [5000, 2500, 3300, 2900, 4100], is_named)
    save_soak("new", [3600], is_named, leak=range(100_000, 100_060))
    appetite("accept", "first", "--by", "Ada", exit_code=0)
    appetite("check", "second", exit_code=0)
    appetite("accept", "second", "--by", "Ada", exit_code=0)
    report = appetite("check", "new", exit_code=1).stdout
    assert "in 1 stretch" in report and "descriptors from 27:46:40 to 27:47:39" in report, report
    assert place in report and "Compared with first, second\n" in report, report
    for name in ["first", "second"]:
        appetite("retire", name, exit_code=0)
