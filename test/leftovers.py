#!/usr/bin/env python3
# Records real tests that leave processes running.
import ctypes
import os
import random
import signal
import subprocess
import sys
import threading
import time

from helpers import PROGRAM, appetite, case, run_cases_in_order

# A process waits for its children when it's told to stop, unless it "leaves". It starts them from
# its main thread, unless it's "threaded", or "headless" since that thread has exited.
KINDS = ["waits", "leaves", "session", "threaded", "headless", "paused"]


def say(line):
    os.write(1, f"{line}\n".encode())


def draw_tree(rng, name, depth):
    count = rng.choice([1, 1, 2]) if depth > 0 else 0
    return name, rng.choice(KINDS), [draw_tree(rng, f"{name}.{n}", depth - 1) for n in range(count)]


def names_in(tree):
    name, _, children = tree
    return [name] + [each for child in children for each in names_in(child)]


# Returns the process's id, once it and all its descendants are ready.
def start(tree):
    is_ready, ready = os.pipe()
    pid = os.fork()
    if pid == 0:
        kind = tree[1]
        if kind == "session":
            os.setsid()
        if kind not in ("threaded", "headless"):
            serve(tree, ready)
        threading.Thread(target=serve, args=(tree, ready)).start()
        if kind == "headless":
            ctypes.CDLL(None).pthread_exit(None)
        time.sleep(60)
    os.read(is_ready, 1)
    if tree[1] == "paused":
        os.kill(pid, signal.SIGSTOP)
    return pid


def hears_sigterm(seconds):
    return signal.sigtimedwait([signal.SIGTERM], seconds) is not None


def serve(tree, ready):
    name, kind, children = tree
    pids = [start(child) for child in children]
    os.write(ready, b".")
    signal.sigwait([signal.SIGTERM])
    say(f"{name} was told")
    tidier = os.fork()
    if tidier == 0:
        say(f"{name} was cut short" if hears_sigterm(0.4) else f"{name} tidied up")
        os._exit(0)
    if hears_sigterm(0.2):
        say(f"{name} was told twice")
    if kind != "leaves":
        for pid in [*pids, tidier]:
            os.waitpid(pid, 0)
    os._exit(0)


def drawn_trees(seed):
    rng = random.Random(seed)
    return [draw_tree(rng, name, rng.randrange(5)) for name in "ab"]


def be_the_test(seed, ending):
    signal.pthread_sigmask(signal.SIG_BLOCK, [signal.SIGTERM])
    for tree in drawn_trees(seed):
        start(tree)
    if ending == "interrupted":
        os.kill(os.getppid(), signal.SIGTERM)
    if ending != "finished":
        signal.sigwait([signal.SIGTERM])
        time.sleep(0.2)
    say("the test ended")


if len(sys.argv) > 1:
    be_the_test(int(sys.argv[1]), sys.argv[2])
    sys.exit()


# It may then run a command to tidy up.
@case
def a_service_hears_sigterm_though_its_wrapper_traps_it():
    with open("service.sh", "w") as file:
        file.write("trap 'sleep 0.3 && echo clean; exit' TERM\nwhile :; do sleep 0.1; done\n")
    with open("wrapper.sh", "w") as file:
        file.write("trap 'echo bye' TERM\nsh service.sh\n")
    recorded = appetite("record", "wrapped", "--", "sh", "-c", "sh wrapper.sh & sleep 1")
    assert (recorded.returncode, recorded.stdout) == (0, "clean\nbye\n"), recorded
    assert recorded.stderr.endswith(" exited with 0\n"), recorded


@case
def however_the_test_ends_each_leftover_is_told_once_and_gets_to_tidy_up():
    for seed, ending in enumerate(["finished"] * 8 + ["interrupted"] * 2 + ["timed-out"]):
        limit = "3s" if ending == "timed-out" else "60s"
        test = [sys.executable, __file__, str(seed), ending]
        recorded = appetite("record", f"tree{seed}", "--timeout", limit, "--", *test)
        names = [name for tree in drawn_trees(seed) for name in names_in(tree)]
        expected = [f"{name} {event}" for name in names for event in ["was told", "tidied up"]]
        first, *rest = recorded.stdout.splitlines()
        assert first == "the test ended" and sorted(rest) == sorted(expected), (seed, recorded)


# Any that was missed would last until SIGKILL.
@case
def so_is_one_that_is_started_just_as_the_test_ends():
    spawns = "for _ in 1 2 3; do (for _ in $(seq 300); do (sleep 60 &); done) & done; sleep 0.0$0"
    for number in range(10):
        began = time.monotonic()
        recorded = appetite("record", f"spawns{number}", "--", "sh", "-c", spawns, str(number))
        assert recorded.returncode == 0 and time.monotonic() - began < 5, recorded


LISTENS = """
import os, signal
signals = signal.valid_signals() - {signal.SIGCHLD}
signal.pthread_sigmask(signal.SIG_BLOCK, signals)
for _ in range(2):
    if os.fork() != 0: break
else:
    open("listening", "w").close()
while not os.path.exists("recorded"):
    if heard := signal.sigtimedwait(signals, 0.02): print("heard", heard.si_signo)
print("finished", flush=True)
"""


# That's a child that the recorder had before the test.
@case
def a_bystander_gets_no_signal_of_any_kind_and_nor_do_its_children():
    beside = '"$0" -c "$1" & shift; until [ -e listening ]; do sleep 0.02; done; exec "$@"'
    command = ["sh", "-c", beside, sys.executable, LISTENS, PROGRAM, "record", "beside", "--"]
    recorder = subprocess.Popen([*command, "sh", "-c", "(sleep 60 & wait) & sleep 0.2"], stdout=subprocess.PIPE)
    exit_code = recorder.wait()
    open("recorded", "w").close()
    assert (exit_code, recorder.stdout.read()) == (0, b"finished\n" * 3)


run_cases_in_order()
