#!/usr/bin/env python3
# Interrupts real recordings. A shell script couldn't, since its & makes a program ignore SIGINT.
import os
import pty
import signal
import subprocess
import time

from helpers import PROGRAM, STOP_SIGNALS, appetite, case, expect_ended_early, is_running
from helpers import record_script, run_cases_in_order, run_file, stop_ignoring_signals, wait_for_file

# This test exits with 0 when it's told to stop, as if it had finished.
POLITE = 'trap "exit 0" INT TERM HUP; sleep 60 & echo $! > "$0.pid"; wait'

# This one goes on, and says that it was told.
STUBBORN = 'trap "echo > $0.told" TERM; echo $$ > "$0.pid"; for _ in $(seq 300); do sleep 0.1; done'

# This one finishes, and leaves such a process behind.
LEAVES_DAEMON = f"sh -c '{STUBBORN}' \"$0\" & until [ -s $0.pid ]; do sleep 0.05; done"


def start(name, script, wrapper=()):
    recorder = subprocess.Popen([*wrapper, PROGRAM, *record_script(name, script)], start_new_session=True)
    wait_for_file(f"{name}.pid")
    return recorder


def expect_interrupted(name, exit_code):
    assert exit_code == 1, (name, exit_code)
    assert not is_running(f"{name}.pid"), name
    expect_ended_early(name, "was interrupted")


# If the whole group gets the signal, the test may exit before the recorder has noticed it.
@case
def a_signal_to_the_recorder_or_its_group_interrupts_the_run():
    for number in STOP_SIGNALS:
        for send in [os.kill, os.killpg]:
            name = f"{number.name}-{send.__name__}"
            recorder = start(name, POLITE)
            send(recorder.pid, number)
            expect_interrupted(name, recorder.wait())


# On a terminal that has been closed, the recorder can't print either.
@case
def so_does_ctrl_c_or_closing_the_terminal():
    for name, act in [("ctrl-c", lambda terminal: os.write(terminal, b"\x03")), ("closed", os.close)]:
        pid, terminal = pty.fork()
        if pid == 0:
            os.execv(PROGRAM, [PROGRAM, *record_script(name, POLITE)])
        wait_for_file(f"{name}.pid")
        act(terminal)
        expect_interrupted(name, os.waitstatus_to_exitcode(os.waitpid(pid, 0)[1]))


@case
def under_nohup_a_recording_outlasts_its_terminal():
    recorder = start("nohup", 'echo $$ > "$0.pid"; until [ -e go ]; do sleep 0.05; done', ["nohup"])
    os.killpg(recorder.pid, signal.SIGHUP)
    time.sleep(0.3)
    open("go", "w").close()
    assert recorder.wait() == 0


@case
def a_stubborn_test_is_killed_and_a_second_signal_does_not_lose_its_run():
    recorders = {number: start(f"{number.name}-twice", STUBBORN) for number in STOP_SIGNALS}
    for number, recorder in recorders.items():
        recorder.send_signal(number)
        wait_for_file(f"{number.name}-twice.told")
        time.sleep(0.3)  # Two that come closer together count as one.
        recorder.send_signal(number)
    for number, recorder in recorders.items():
        expect_interrupted(f"{number.name}-twice", recorder.wait(timeout=20))


@case
def nor_do_two_while_the_leftovers_of_a_finished_test_are_being_stopped():
    recorder = start("finished", LEAVES_DAEMON)
    wait_for_file("finished.told")
    for _ in range(2):
        recorder.send_signal(signal.SIGINT)
        time.sleep(0.3)
    assert recorder.wait(timeout=20) == 0 and not is_running("finished.pid")
    appetite("accept", "finished", "--by", "Ada", exit_code=0)


@case
def however_many_come_the_run_is_saved_as_it_ended_and_nothing_is_left_running():
    stages = [("polite", POLITE, 1), ("stubborn", STUBBORN, 1), ("done", LEAVES_DAEMON, 0)]
    for stage, script, exit_code in stages:
        recorders = {number: start(f"{number.name}-{stage}", script) for number in STOP_SIGNALS}
        if stage == "done":
            for number in STOP_SIGNALS:
                wait_for_file(f"{number.name}-done.told")
        deadline = time.monotonic() + 20
        while any([recorder.poll() is None for recorder in recorders.values()]):
            assert time.monotonic() < deadline, stage
            for number, recorder in recorders.items():
                recorder.send_signal(number)
            time.sleep(0.0002)
        for number, recorder in recorders.items():
            name = f"{number.name}-{stage}"
            assert os.path.exists(run_file(name)), f"{name} wasn't saved"
            assert recorder.returncode == exit_code, (name, recorder.returncode)
            assert not is_running(f"{name}.pid"), name


stop_ignoring_signals()
run_cases_in_order()
