#!/usr/bin/env python3
# Records real tests that name their phases.
import concurrent.futures
import os
import signal
import subprocess
import sys

from helpers import PROGRAM, WORK, appetite, phase_names, read_run, record_script, wait_for_file


def start(run, script, interval="60s", **options):
    return subprocess.Popen([PROGRAM, *record_script(run, script, "--interval", interval)], **options)


def record(run, script, interval="60s", **options):
    assert start(run, script, interval, **options).wait(timeout=30) == 0, run
    return read_run(run)


assert phase_names(record("unnamed", "true")) == []

# No name is lost just before the test exits, even without its newline.
script = 'for n in "  load " "" "warm up" load; do name "$n"; done; printf done >> $APPETITE_PHASES'
quick = record("quick", script)
assert phase_names(quick) == ["load", "warm up", "load", "done"], quick
assert all(phase["first_sample"] == 1 for phase in quick["phases"]), quick

# This run lacks one of an accepted run's names, and is told of its sampling too.
record("old", 'for n in load "warm up" load soak done; do name "$n"; done')
record("new", 'for n in "  load " "" "warm up" extra load done; do name "$n"; done')
appetite("accept", "old", "--by", "Ada", exit_code=0)
checked = appetite("check", "new", exit_code=1)
assert checked.stdout == (
    'FAIL: new didn\'t run phase "soak" where old did\n\n'
    "Only 1 sample, where --sustain 3 needs 4 (record with a shorter --interval)\n"
), checked

# A name that overwrites the file counts too, whether it's shorter or longer, or follows an append.
script = 'for n in load soak cooldown; do echo $n > "$APPETITE_PHASES"; sleep 0.3; done; '
script += 'name save; sleep 0.3; echo done > "$APPETITE_PHASES"'
overwritten = record("overwritten", script)
assert phase_names(overwritten) == ["load", "soak", "cooldown", "save", "done"], overwritten

# The path works from another folder, with no inherited descriptor, and in place of an outer one.
script = "cd /; (name daemon &) | cat; exec < /dev/null; name again"
outer = {**os.environ, "APPETITE_PHASES": os.path.abspath("outer")}
assert phase_names(record("nested", script, env=outer)) == ["daemon", "again"]

# Bytes are read at each naming, though no sample is due. A name may come in pieces.
pieces = "printf sa >> $APPETITE_PHASES; sleep 0.2; name ve"
script = f"{WORK}; name load; sleep 1; {WORK}; {WORK}; {pieces}; sleep 1; {WORK}; name done"
slow = record("slow", script)
work = [(phase["name"], phase["bytes"] // 10_000_000) for phase in slow["phases"]]
assert work == [("load", 1), ("save", 3), ("done", 4)] and len(slow["samples"]) == 1, slow

# They're read promptly. A busy machine can delay the recorder, so this goes by the median.
script = f"for n in $(seq 21); do name $n; sleep 0.02; {WORK}; sleep 0.05; done"
phases = record("prompt", script)["phases"]
late = [phase for done, phase in enumerate(phases) if phase["bytes"] // 10_000_000 != done]
assert len(phases) == 21 and len(late) <= 10, phases

# A sample that's taken after a naming is in that phase, and the file adds no descriptor.
HOLDS_A_FILE = """
import os, time
def name(phase):
    with open(os.environ["APPETITE_PHASES"], "a") as file: print(phase, file=file)
name("idle"); time.sleep(0.5)
name("open"); files = [open("/dev/null") for _ in range(20)]; time.sleep(0.5); files.clear()
name("done"); time.sleep(0.5)
"""
held = record("held", f"exec {sys.executable} -c '{HOLDS_A_FILE}'", "3ms")
idle, opened, done = [phase["first_sample"] for phase in held["phases"]]
counts = [sample["usage"]["descriptors"] for sample in held["samples"]]
assert counts[(idle + opened) // 2] == 3 and counts[(opened + done) // 2] == 23, counts

# The sample that's being taken as a name is written may see what comes just after it.
assert max(counts[idle : opened - 1] + counts[done:]) <= 4, (idle, opened, done, counts)

# Naming never blocks, even while the recorder is stopped, or if the test locks the file. Several
# processes may name phases at once.
writers = "for w in a b c d; do (for n in $(seq 5000); do name $w-$n; done) & done; wait"
LOCKS = 'import fcntl, os; fcntl.lockf(open(os.environ["APPETITE_PHASES"], "a"), fcntl.LOCK_EX)'
script = f"kill -STOP $PPID; {writers}; {sys.executable} -c '{LOCKS}'; kill -CONT $PPID"
many = phase_names(record("many", script))
for writer in "abcd":
    own = [name for name in many if name[0] == writer]
    assert own == [f"{writer}-{number}" for number in range(1, 5001)], writer

# A process that outlasts the test can't finish its phases for it.
daemon = "(trap 'name done; exit' TERM; echo > ready; sleep 60 & wait) &"
script = f"name load; {daemon} until [ -e ready ]; do sleep 0.05; done"
assert phase_names(record("outlasted", script)) == ["load"]

# An interrupted run keeps its names.
recorder = start("stopped", "trap 'name tidy; exit' TERM; name load; echo > told; sleep 60 & wait")
wait_for_file("told")
recorder.terminate()
assert recorder.wait() == 1 and phase_names(read_run("stopped")) == ["load", "tidy"]

# However the test is stopped, names that overwrite each other meanwhile are all kept.
TIDY = "for n in flush close exit; do echo $n > $APPETITE_PHASES; sleep 0.3; done; exit"
TIDIES = f"trap '{TIDY}' TERM; echo > $0.up; sleep 60 & wait"
for run, script in {"tidy-test": TIDIES, "tidy-daemon": f"({TIDIES}) & wait"}.items():
    recorder = start(run, script)
    wait_for_file(f"{run}.up")
    recorder.terminate()
    assert recorder.wait() == 1 and phase_names(read_run(run)) == ["flush", "close", "exit"], read_run(run)

# Names that come too quickly may be lost, but none is saved twice, in part or out of order.
RACES = """
import os, time
end, number = time.monotonic() + 2, 0
while time.monotonic() < end:
    number += 1
    with open(os.environ["APPETITE_PHASES"], "w" if number % 3 else "a") as file:
        print(f"{number}:" + "x" * (number % 7 * 900), file=file)
    for _ in range(number % 5 * 1000): pass
"""
raced = phase_names(record("raced", f"exec {sys.executable} -c '{RACES}'", "1ms"))
numbers = [int(name.split(":")[0]) for name in raced]
assert raced == [f"{number}:" + "x" * (number % 7 * 900) for number in sorted(set(numbers))] != []

# The path is found even on a busy machine, where the recorder opens more descriptors of its own.
with concurrent.futures.ThreadPoolExecutor(16) as pool:
    crowd = pool.map(lambda n: record(f"crowd{n}", f"name {n}", stderr=subprocess.DEVNULL), range(600))
    assert [phase_names(recording) for recording in crowd] == [[str(n)] for n in range(600)]

# No file is left behind, even if the recorder is killed.
recorder = start("killed", "name load; echo $APPETITE_PHASES > new; mv new path; exec sleep 60")
wait_for_file("path")
recorder.send_signal(signal.SIGKILL)
recorder.wait()
with open("path") as path:
    assert not os.path.exists(path.read().strip())
assert sorted(os.listdir("appetite-runs")) == ["baseline.json", "locks", "runs"]
assert not os.path.exists("outer")
