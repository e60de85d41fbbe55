#!/usr/bin/env python3
# Records real tests that stop a daemon, and wait for it to go.
import itertools
import os
import signal
import statistics
import sys
import time

from helpers import appetite, case, read_run, run_cases_in_order

WORK_BYTES = 10_000_000  # Starting Python reads far less.
DAEMONS = 15

# What the recorder is doing when the daemons are stopped.
STAGES = ["recording", "timed-out", "interrupted", "leftovers"]


def start_daemon():
    reader, writer = os.pipe()
    if os.fork() == 0:
        if os.fork() == 0:
            with open("/dev/zero", "rb") as zeros:
                zeros.read(WORK_BYTES)
            os.write(writer, b"%d" % os.getpid())
            os.execvp("sleep", ["sleep", "60"])
        os._exit(0)
    os.wait()
    return int(os.read(reader, 20))


def milliseconds_to_go(pid):
    began = time.monotonic()
    os.kill(pid, signal.SIGKILL)
    while os.path.exists(f"/proc/{pid}") and time.monotonic() < began + 0.2:
        time.sleep(0.001)
    return (time.monotonic() - began) * 1000


def be_the_test(stage):
    signal.pthread_sigmask(signal.SIG_BLOCK, [signal.SIGTERM])
    daemons = [start_daemon() for _ in range(DAEMONS)]
    if stage == "interrupted":
        # Such a run has its bytes counted up to its last sample or naming.
        with open(os.environ["APPETITE_PHASES"], "a") as names:
            print("ready", file=names)
        os.kill(os.getppid(), signal.SIGTERM)
    if stage == "leftovers" and os.fork() != 0:
        os._exit(0)
    if stage != "recording":
        signal.sigwait([signal.SIGTERM])
    print(statistics.median(map(milliseconds_to_go, daemons)))


if len(sys.argv) > 1:
    be_the_test(sys.argv[1])
    sys.exit()


# It does that in its ordinary course, and again when it times out.
@case
def a_shell_script_can_wait_for_its_daemon_to_go():
    start = "pid=$(sleep 30 >/dev/null & echo $!)"
    stop = "kill $pid; while kill -0 $pid 2>/dev/null; do sleep 0.05; done"
    script = f'{start}; {stop}; echo stopped; {start}; trap "{stop}; echo closed; exit 3" TERM; sleep 30 & wait'
    recorded = appetite("record", "shell", "--interval", "60s", "--timeout", "2s", "--", "sh", "-c", script)
    assert (recorded.returncode, recorded.stdout) == (1, "stopped\nclosed\n"), recorded
    assert recorded.stderr.endswith(" exited with 3\n"), recorded


# A busy machine can delay the recorder, so this goes by the median.
@case
def at_every_stage_each_is_soon_gone_and_its_bytes_count_once():
    wrong = {}
    for stage, interval in itertools.product(STAGES, ["5ms", "60s"]):
        run = f"{stage}-{interval}"
        limit = "3s" if stage == "timed-out" else "60s"
        test = [sys.executable, __file__, stage]
        recorded = appetite("record", run, "--interval", interval, "--timeout", limit, "--", *test)
        counted = read_run(run)["total_bytes"] // WORK_BYTES
        if float(recorded.stdout) > 30 or counted != DAEMONS:
            wrong[run] = (recorded.stdout, counted)
    assert not wrong, wrong


run_cases_in_order()
