#!/usr/bin/env python3
# Checks that real recordings say truly when they were sampled, even if the recorder is stopped.
import os
import re
import shutil
import signal
import subprocess
import time

from helpers import PROGRAM, appetite, case, read_run, run_cases_in_order, run_file, save_run
from helpers import wait_for_file

TEST = 'echo > $0.started; for _ in $(seq 600); do [ -e $0.end ] && break; sleep 0.05; done'


def start(name):
    command = ["record", name, "--store", name, "--interval", "100ms", "--", "sh", "-c", TEST, name]
    recorder = subprocess.Popen([PROGRAM, *command])
    wait_for_file(f"{name}.started")
    time.sleep(1)
    return recorder


def end_test(name):
    open(f"{name}.end", "w").close()


def stop(recorder):
    recorder.send_signal(signal.SIGSTOP)
    os.waitpid(recorder.pid, os.WUNTRACED)


def sample_times(name):
    return [sample["elapsed_ms"] for sample in read_run(name, store=name)["samples"]]


# Returns the time of the sample before the hole. The run is checked against a copy of itself, so
# nothing else can fail it.
def expect_hole(name):
    shutil.copy(run_file(name, store=name), run_file("twin", store=name))
    appetite("--store", name, "accept", "twin", "--by", "Ada", exit_code=0)
    report = appetite("--store", name, "check", name, exit_code=1).stdout
    found = re.fullmatch(
        rf"FAIL: {name} wasn't sampled enough to pass\nCompared with twin\n\n"
        r"Missed (\d+) samples after 0:00:(\d\d)\.(\d\d\d) \(see --missed\)\n",
        report,
    )
    assert found and int(found[1]) >= 9, report
    appetite("--store", name, "check", name, "--missed", found[1], exit_code=0)
    return int(found[2] + found[3])


@case
def a_stall_leaves_a_hole_between_two_samples():
    recorder = start("middle")
    stop(recorder)
    time.sleep(1)
    recorder.send_signal(signal.SIGCONT)
    time.sleep(1)
    end_test("middle")
    assert recorder.wait() == 0
    before = expect_hole("middle")
    later = [each for each in sample_times("middle") if each > before]
    assert later and later[0] - before >= 1000, (before, later)


@case
def no_sample_follows_the_hole_if_the_test_ends_meanwhile():
    recorder = start("end")
    stop(recorder)
    time.sleep(1)
    end_test("end")
    time.sleep(1)
    recorder.send_signal(signal.SIGCONT)
    assert recorder.wait() == 0
    assert expect_hole("end") in sample_times("end")[-2:]


# So it isn't compared with one-second samples.
@case
def a_run_has_the_interval_that_was_asked_for():
    usage = {"memory_kib": 10_000, "threads": 1, "descriptors": 3}
    samples = [{"elapsed_ms": 1000 * at, "bytes": 0, "usage": usage} for at in range(6)]
    save_run("old", samples, total_bytes=0)
    appetite("accept", "old", "--by", "Ada", exit_code=0)
    assert appetite("record", "new", "--interval", "100ms", "--", "sleep", "2", exit_code=0).stdout == ""
    report = appetite("check", "new", "--missed", "100", exit_code=1).stdout
    assert report == (
        "FAIL: new can't be lined up with any accepted run\n"
        "Left out old: it was sampled at another interval\n"
    ), report


# Only some of these tests stop it before its first sample.
@case
def the_hole_shows_however_soon_the_recorder_is_stopped():
    stops_it = "kill -STOP $PPID; sleep 1; kill -CONT $PPID; sleep 0.3"
    names = [f"start{number}" for number in range(40)]
    recorders = [
        subprocess.Popen([PROGRAM, "record", name, "--interval", "100ms", "--", "sh", "-c", stops_it])
        for name in names
    ]
    assert all([recorder.wait() == 0 for recorder in recorders])
    for name in names:
        report = appetite("check", name, exit_code=1).stdout
        assert "\nMissed " in report, report


run_cases_in_order()
