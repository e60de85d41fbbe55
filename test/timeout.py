#!/usr/bin/env python3
# Records real tests that have a time limit. Some take 5 s to stop, so the cases run side by side.
import concurrent.futures
import os
import signal
import statistics
import subprocess
import sys
import time

from helpers import PROGRAM, STOP_SIGNALS, WORK, appetite, case, expect_ended_early, is_running
from helpers import phase_names, read_run, record_script, run_cases_side_by_side, run_file
from helpers import stop_ignoring_signals, wait_for_file

NOTICE = "appetite: the test timed out, so it's being stopped\n"


def expect_timed_out(run, recorded, ending, output=""):
    assert (recorded.returncode, recorded.stdout) == (1, output), recorded
    assert recorded.stderr.startswith(NOTICE) and recorded.stderr.count(NOTICE) == 1, recorded
    assert recorded.stderr.endswith(f" bytes, {ending}\n"), recorded
    expect_ended_early(run, ending)
    return read_run(run)


def time_out(run, options, script, ending, output=""):
    return expect_timed_out(run, appetite(*record_script(run, script, *options.split())), ending, output)


@case
def a_hung_test_is_stopped():
    recorded = appetite(*"record hung --interval 100ms --timeout 500ms -- sleep 30".split())
    hung = expect_timed_out("hung", recorded, "was killed by signal 15")
    assert hung["samples"][-1]["elapsed_ms"] < 500 <= hung["ended_ms"] < 5000, hung


@case
def it_may_shut_down_by_itself():
    script = 'trap "echo closing; exit 3" TERM; sleep 30 & echo $! > $0.pid; wait'
    time_out("slow", "--interval 60s --timeout 1s", script, "exited with 3", "closing\n")
    assert not is_running("slow.pid")


@case
def exiting_with_0_is_not_finishing():
    script = 'trap "exit 0" TERM; sleep 30 & wait'
    time_out("polite", "--interval 50ms --timeout 1s", script, "exited with 0 after it timed out")


@case
def one_that_ignores_sigterm_is_killed_and_not_sampled_meanwhile():
    script = 'trap "" TERM; exec sleep 30'
    deaf = time_out("deaf", "--timeout 500ms", script, "was killed by signal 9")
    assert len(deaf["samples"]) == 1 and 5500 <= deaf["ended_ms"] < 6500, deaf


@case
def so_is_one_that_is_paused():
    time_out("paused", "--timeout 500ms", "trap exit TERM; kill -STOP $$", "was killed by signal 9")


@case
def the_shortest_limit_leaves_a_sample():
    brief = time_out("brief", "--timeout 1ms", "exec sleep 30", "was killed by signal 15")
    assert len(brief["samples"]) == 1, brief


@case
def bytes_and_names_count_while_it_stops():
    tidy = f"name tidy; sleep 1; {WORK}; name flush; sleep 1; {WORK}; name closed; exit 3"
    script = f"trap '{tidy}' TERM; {WORK}; name load; sleep 30 & wait"
    run = time_out("tidy", "--interval 60s --timeout 2s", script, "exited with 3")
    work = [(phase["name"], phase["bytes"] // 10_000_000) for phase in run["phases"]]
    assert work == [("load", 1), ("tidy", 1), ("flush", 2), ("closed", 3)], run
    assert run["total_bytes"] // 10_000_000 == 3 and len(run["samples"]) == 1, run


@case
def so_do_names_from_the_processes_that_it_leaves():
    script = "(trap 'name tidy; exit' TERM; sleep 30 & wait) & wait"
    run = time_out("leaves", "--timeout 1s", script, "was killed by signal 15")
    assert phase_names(run) == ["tidy"], run


# It might shut down through sudo. Root can read any process, so this takes the recorder's descriptors.
BLINDS_THE_RECORDER = """
import os, resource, signal, time
def shut_down(*_):
    limits = resource.prlimit(os.getppid(), resource.RLIMIT_NOFILE)
    resource.prlimit(os.getppid(), resource.RLIMIT_NOFILE, (3, limits[1]))
    with open(os.environ["APPETITE_PHASES"], "a") as file: print("tidy", file=file)
    time.sleep(1)
    resource.prlimit(os.getppid(), resource.RLIMIT_NOFILE, limits)
    os._exit(3)
signal.signal(signal.SIGTERM, shut_down)
time.sleep(30)
"""


@case
def it_is_saved_though_it_cannot_be_read_while_it_stops():
    script = f"exec {sys.executable} -c '{BLINDS_THE_RECORDER}'"
    run = time_out("blind", "--timeout 3s", script, "exited with 3")
    assert phase_names(run) == ["tidy"], run


# A busy machine can delay the recorder, so this goes by the median.
@case
def it_is_stopped_promptly_whatever_the_interval():
    for interval in ["1ms", "60s"]:
        late_ms = []
        for number in range(9):
            name, options = f"prompt-{interval}-{number}", f"--interval {interval} --timeout 205ms"
            run = time_out(name, options, "exec sleep 30", "was killed by signal 15")
            assert run["samples"][-1]["elapsed_ms"] < 205 <= run["ended_ms"], run
            late_ms.append(run["ended_ms"] - 205)
        assert statistics.median(late_ms) <= 20, late_ms


@case
def a_test_that_ends_in_time_can_be_accepted():
    recorded = appetite(*"record quick --timeout 1h30m -- echo ok".split())
    assert (recorded.returncode, recorded.stdout) == (0, "ok\n"), recorded
    assert recorded.stderr.endswith("exited with 0\n") and NOTICE not in recorded.stderr, recorded
    accepted = appetite("accept", "quick", "--by", "Ada")
    assert (accepted.returncode, accepted.stdout) == (0, ""), accepted


# The limit passes while the test's daemon is being stopped, or while the recorder is paused.
@case
def it_is_recorded_as_it_would_be_without_a_limit():
    daemon = "(trap 'name late; sleep 30' TERM; echo > $0.up; sleep 30 & wait) & "
    scripts = {
        "daemon": daemon + "until [ -e $0.up ]; do sleep 0.02; done",
        "stalled": "kill -STOP $PPID; (sleep 3; kill -CONT $PPID) &",
    }
    for run, script in scripts.items():
        recorded = appetite(*record_script(run, f"name load; {script}", "--timeout", "2s"))
        assert recorded.returncode == 0 and NOTICE not in recorded.stderr, recorded
        assert phase_names(read_run(run)) == ["load"], read_run(run)


@case
def it_is_stopped_and_saved_though_nobody_reads_standard_error():
    command = [PROGRAM, *record_script("unread", 'trap "" TERM; exec yes >&2', "--timeout", "1s")]
    recorder = subprocess.Popen(command, stderr=subprocess.PIPE, text=True)
    wait_for_file(run_file("unread"))
    printed = recorder.communicate()[1]
    assert recorder.returncode == 1 and printed.count(NOTICE) == 1, printed[-200:]
    expect_ended_early("unread", "was killed by signal 9")


@case
def or_though_its_reader_has_gone():
    reader, writer = os.pipe()
    os.close(reader)
    command = [PROGRAM, *record_script("closed", "exec sleep 30", "--timeout", "100ms")]
    assert subprocess.run(command, stderr=writer).returncode == 1
    expect_ended_early("closed", "was killed by signal 15")


@case
def the_notice_takes_its_turn_in_a_log():
    script = "echo before; trap 'echo after; exit 3' TERM; sleep 30 & wait"
    with open("log", "w") as log:
        command = [PROGRAM, *record_script("logged", script, "--timeout", "1s")]
        subprocess.run(command, stdout=log, stderr=log)
    with open("log") as log:
        assert log.read().startswith(f"before\n{NOTICE}after\nappetite: recorded logged: ")


def start(run, script, wrapper=()):
    command = [*wrapper, PROGRAM, *record_script(run, script, "--timeout", "1s")]
    streams = {"stdin": subprocess.DEVNULL, "stdout": subprocess.DEVNULL, "stderr": subprocess.DEVNULL}
    recorder = subprocess.Popen(command, start_new_session=True, **streams)
    wait_for_file(f"{run}.told")
    return recorder


STUBBORN = 'trap "echo >> $0.told" TERM; for _ in $(seq 300); do sleep 0.1; done'


@case
def signals_do_not_hurry_it():
    def interrupt(number):
        run = f"unhurried-{number.name}"
        recorder = start(run, STUBBORN)
        for _ in range(3):
            recorder.send_signal(number)
            time.sleep(0.3)
        assert recorder.wait(timeout=20) == 1, run
        expect_ended_early(run, "was interrupted")
        assert 6000 <= read_run(run)["ended_ms"] < 7000 and os.path.getsize(f"{run}.told") == 1, run

    with concurrent.futures.ThreadPoolExecutor() as signalers:
        list(signalers.map(interrupt, STOP_SIGNALS))


# The test may then exit before the recorder has noticed it.
@case
def a_signal_to_the_whole_group_interrupts_it():
    for number in STOP_SIGNALS:
        run = f"group-{number.name}"
        recorder = start(run, "trap 'trap - TERM; echo > $0.told' TERM; sleep 30 & wait; wait")
        os.killpg(recorder.pid, number)
        assert recorder.wait(timeout=20) == 1, run
        expect_ended_early(run, "was interrupted")


@case
def signals_that_were_ignored_still_are():
    recorder = start("ignored", STUBBORN, ["sh", "-c", 'trap "" INT HUP; exec "$@"', "sh"])
    for number in [signal.SIGINT, signal.SIGHUP]:
        recorder.send_signal(number)
    assert recorder.wait(timeout=20) == 1
    expect_ended_early("ignored", "was killed by signal 9")


@case
def so_are_those_that_come_once_it_has_ended():
    recorder = start("ended", f"({STUBBORN}) & wait")
    recorder.send_signal(signal.SIGINT)
    assert recorder.wait(timeout=20) == 1
    expect_ended_early("ended", "was killed by signal 15")


@case
def a_wrong_limit_starts_nothing():
    for limit in ["0ms", "999us", "-1s", "5", "soon", ""]:
        recorded = appetite("record", "none", "--timeout", limit, "--", "echo", "started")
        assert (recorded.returncode, recorded.stdout) == (2, ""), recorded
        assert limit not in ["0ms", "999us"] or "at least 1ms" in recorded.stderr, recorded
    assert not os.path.exists(run_file("none"))


stop_ignoring_signals()
run_cases_side_by_side()
