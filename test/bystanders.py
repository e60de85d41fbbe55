#!/usr/bin/env python3
# The recorder may have children that aren't the test's, as after `2> >(tee log)` in bash.
import subprocess

from helpers import PROGRAM, WORK, case, is_running, read_run, run_cases_in_order, wait_for_file

AWAIT_TEST = "until [ -e $0.started ]; do sleep 0.05; done"
AWAIT_END = "for _ in $(seq 200); do [ -e $0.ended ] && break; sleep 0.1; done"

# Each of these processes 10 MB, and the test far less.
BYSTANDERS = {
    "exits-before": WORK,
    "exits-during": f"{AWAIT_TEST}; {WORK}",
    "outlasts": f"{AWAIT_TEST}; {WORK}; {AWAIT_END}",
    "has-a-child": f"sh -c '{WORK}; {AWAIT_END}' $0 & wait",
}

# What one of them had started may become the recorder's child during the test.
BYSTANDERS["leaves-a-child"] = f"({WORK}; {AWAIT_END}; echo > $0.finished) & {AWAIT_TEST}; exit"
BYSTANDERS["leaves-a-grandchild"] = f"({BYSTANDERS['leaves-a-child']}) & wait; exit"
TEST = "(sleep 60 & echo $! > $0.daemon); echo > $0.started; exec sleep 1"
SHELL = 'sh -c "$2" "$1" & sleep 0.3; exec "$0" record "$1" --interval 50ms -- sh -c "$3" "$1"'


@case
def a_logger_gets_the_last_line():
    subprocess.run(
        ["bash", "-c", '"$0" record logged -- true 2> >(tee log > /dev/null; echo > done)', PROGRAM],
        check=True,
    )
    wait_for_file("done", seconds=10)
    with open("log") as log:
        assert "recorded logged" in log.read()


@case
def whatever_one_does_only_the_test_is_recorded_and_stopped():
    for name, script in BYSTANDERS.items():
        bystander = f"{script}; echo > $0.finished"
        subprocess.run(["sh", "-c", SHELL, PROGRAM, name, bystander, TEST], check=True)
        open(f"{name}.ended", "w").close()
        run = read_run(name)
        assert run["total_bytes"] < 1_000_000, (name, run["total_bytes"])
        threads = sorted(sample["usage"]["threads"] for sample in run["samples"])
        assert threads[len(threads) // 2] == 2, (name, threads)
        assert not is_running(f"{name}.daemon"), name
        wait_for_file(f"{name}.finished", seconds=10)


run_cases_in_order()
