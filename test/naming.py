#!/usr/bin/env python3
# Records real tests that name their phases.
import concurrent.futures
import os
import signal
import subprocess
import sys

from helpers import PROGRAM, WORK, appetite, case, phase_names, read_run, record_script
from helpers import run_cases_in_order, wait_for_file


def start(run, script, interval="60s", **options):
    return subprocess.Popen([PROGRAM, *record_script(run, script, "--interval", interval)], **options)


def record(run, script, interval="60s", **options):
    assert start(run, script, interval, **options).wait(timeout=30) == 0, run
    return read_run(run)


@case
def a_test_need_not_name_a_phase():
    assert phase_names(record("unnamed", "true")) == []


# The last one has no newline.
@case
def no_name_is_lost_just_before_the_test_exits():
    script = 'for n in "  load " "" "warm up" load; do name "$n"; done; printf done >> $APPETITE_PHASES'
    quick = record("quick", script)
    assert phase_names(quick) == ["load", "warm up", "load", "done"], quick
    assert all(phase["first_sample"] == 1 for phase in quick["phases"]), quick


@case
def a_run_that_lacks_a_name_fails_and_is_told_of_its_sampling_too():
    record("old", 'for n in load "warm up" load soak done; do name "$n"; done')
    record("new", 'for n in "  load " "" "warm up" extra load done; do name "$n"; done')
    appetite("accept", "old", "--by", "Ada", exit_code=0)
    checked = appetite("check", "new", exit_code=1)
    assert checked.stdout == (
        'FAIL: new didn\'t run phase "soak" where old did\n\n'
        "Only 1 sample, where --sustain 3 needs 4 (record with a shorter --interval)\n"
    ), checked


# It may be shorter or longer than the last, or follow an append.
@case
def a_name_that_overwrites_the_file_counts_too():
    script = 'for n in load soak cooldown; do echo $n > "$APPETITE_PHASES"; sleep 0.3; done; '
    script += 'name save; sleep 0.3; echo done > "$APPETITE_PHASES"'
    overwritten = record("overwritten", script)
    assert phase_names(overwritten) == ["load", "soak", "cooldown", "save", "done"], overwritten


# That's from another folder, with no inherited descriptor, and in place of an outer path.
@case
def the_path_works_anywhere_in_the_test():
    script = "cd /; (name daemon &) | cat; exec < /dev/null; name again"
    outer = {**os.environ, "APPETITE_PHASES": os.path.abspath("outer")}
    assert phase_names(record("nested", script, env=outer)) == ["daemon", "again"]
    assert not os.path.exists("outer")


# A name may come in pieces.
@case
def bytes_are_read_at_each_naming_though_no_sample_is_due():
    pieces = "printf sa >> $APPETITE_PHASES; sleep 0.2; name ve"
    script = f"{WORK}; name load; sleep 1; {WORK}; {WORK}; {pieces}; sleep 1; {WORK}; name done"
    slow = record("slow", script)
    work = [(phase["name"], phase["bytes"] // 10_000_000) for phase in slow["phases"]]
    assert work == [("load", 1), ("save", 3), ("done", 4)] and len(slow["samples"]) == 1, slow


# A busy machine can delay the recorder, so this goes by the median.
@case
def bytes_are_read_promptly():
    script = f"for n in $(seq 21); do name $n; sleep 0.02; {WORK}; sleep 0.05; done"
    phases = record("prompt", script)["phases"]
    late = [phase for done, phase in enumerate(phases) if phase["bytes"] // 10_000_000 != done]
    assert len(phases) == 21 and len(late) <= 10, phases


HOLDS_A_FILE = """
import os, time
def name(phase):
    with open(os.environ["APPETITE_PHASES"], "a") as file: print(phase, file=file)
name("idle"); time.sleep(0.5)
name("open"); files = [open("/dev/null") for _ in range(20)]; time.sleep(0.5); files.clear()
name("done"); time.sleep(0.5)
"""


@case
def a_sample_after_a_naming_is_in_that_phase_and_the_file_adds_no_descriptor():
    held = record("held", f"exec {sys.executable} -c '{HOLDS_A_FILE}'", "3ms")
    idle, opened, done = [phase["first_sample"] for phase in held["phases"]]
    counts = [sample["usage"]["descriptors"] for sample in held["samples"]]
    assert counts[(idle + opened) // 2] == 3 and counts[(opened + done) // 2] == 23, counts

    # The sample that's being taken as a name is written may see what comes just after it.
    assert max(counts[idle : opened - 1] + counts[done:]) <= 4, (idle, opened, done, counts)


# That holds while the recorder is stopped, if the test locks the file, and if several processes name
# phases at once.
@case
def naming_never_blocks():
    writers = "for w in a b c d; do (for n in $(seq 5000); do name $w-$n; done) & done; wait"
    locks = 'import fcntl, os; fcntl.lockf(open(os.environ["APPETITE_PHASES"], "a"), fcntl.LOCK_EX)'
    script = f"kill -STOP $PPID; {writers}; {sys.executable} -c '{locks}'; kill -CONT $PPID"
    many = phase_names(record("many", script))
    for writer in "abcd":
        own = [name for name in many if name[0] == writer]
        assert own == [f"{writer}-{number}" for number in range(1, 5001)], writer


@case
def a_process_that_outlasts_the_test_cannot_finish_its_phases():
    daemon = "(trap 'name done; exit' TERM; echo > ready; sleep 60 & wait) &"
    script = f"name load; {daemon} until [ -e ready ]; do sleep 0.05; done"
    assert phase_names(record("outlasted", script)) == ["load"]


@case
def an_interrupted_run_keeps_its_names():
    recorder = start("stopped", "trap 'name tidy; exit' TERM; name load; echo > told; sleep 60 & wait")
    wait_for_file("told")
    recorder.terminate()
    assert recorder.wait() == 1 and phase_names(read_run("stopped")) == ["load", "tidy"]


@case
def names_that_overwrite_each_other_are_kept_however_the_test_is_stopped():
    tidy = "for n in flush close exit; do echo $n > $APPETITE_PHASES; sleep 0.3; done; exit"
    tidies = f"trap '{tidy}' TERM; echo > $0.up; sleep 60 & wait"
    for run, script in {"tidy-test": tidies, "tidy-daemon": f"({tidies}) & wait"}.items():
        recorder = start(run, script)
        wait_for_file(f"{run}.up")
        recorder.terminate()
        assert recorder.wait() == 1, run
        assert phase_names(read_run(run)) == ["flush", "close", "exit"], read_run(run)


RACES = """
import os, time
end, number = time.monotonic() + 2, 0
while time.monotonic() < end:
    number += 1
    with open(os.environ["APPETITE_PHASES"], "w" if number % 3 else "a") as file:
        print(f"{number}:" + "x" * (number % 7 * 900), file=file)
    for _ in range(number % 5 * 1000): pass
"""


# These come so quickly that some may be lost.
@case
def no_name_is_saved_twice_in_part_or_out_of_order():
    raced = phase_names(record("raced", f"exec {sys.executable} -c '{RACES}'", "1ms"))
    numbers = [int(name.split(":")[0]) for name in raced]
    assert raced == [f"{number}:" + "x" * (number % 7 * 900) for number in sorted(set(numbers))] != []


# There the recorder opens more descriptors of its own.
@case
def the_path_is_found_on_a_busy_machine():
    def record_one(number):
        return record(f"crowd{number}", f"name {number}", stderr=subprocess.DEVNULL)

    with concurrent.futures.ThreadPoolExecutor(16) as pool:
        crowd = pool.map(record_one, range(600))
        assert [phase_names(recording) for recording in crowd] == [[str(n)] for n in range(600)]


# This comes last, so that it sees what any other case has left in the store.
@case
def no_file_is_left_behind_even_if_the_recorder_is_killed():
    recorder = start("killed", "name load; echo $APPETITE_PHASES > new; mv new path; exec sleep 60")
    wait_for_file("path")
    recorder.send_signal(signal.SIGKILL)
    recorder.wait()
    with open("path") as path:
        assert not os.path.exists(path.read().strip())
    assert sorted(os.listdir("appetite-runs")) == ["baseline.json", "locks", "runs"]


run_cases_in_order()
