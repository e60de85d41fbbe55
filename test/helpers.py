# What the scripts share. Each starts in an empty folder, with the built program's path in PROGRAM.
import concurrent.futures
import json
import os
import signal
import subprocess
import time

PROGRAM = os.environ["PROGRAM"]
STOP_SIGNALS = [signal.SIGINT, signal.SIGTERM, signal.SIGHUP]
WORK = "head -c 5000000 /dev/zero > /dev/null"  # This processes 10 MB.
CASES = []


# Marks a function as one of the script's cases. A failure's traceback then gives its name.
def case(function):
    CASES.append(function)


def run_cases_in_order():
    for each in CASES:
        each()


def run_cases_side_by_side():
    with concurrent.futures.ThreadPoolExecutor(len(CASES)) as pool:
        for outcome in [pool.submit(each) for each in CASES]:
            outcome.result()


# Runs the program to its end. Each argument is one word of the command line.
def appetite(*arguments, exit_code=None):
    result = subprocess.run([PROGRAM, *arguments], capture_output=True, text=True, timeout=60)
    assert exit_code in (None, result.returncode), result
    return result


# Returns the arguments that record a shell script. It has the run's name in $0, and begins a phase
# by calling `name`.
def record_script(run, script, *options):
    define_name = 'name() { echo "$1" >> "$APPETITE_PHASES"; }; '
    return ["record", run, *options, "--", "sh", "-c", define_name + script, run]


def run_file(run, store="appetite-runs"):
    return f"{store}/runs/{run}.json"


def read_run(run, store="appetite-runs"):
    with open(run_file(run, store)) as file:
        return json.load(file)


def phase_names(recording):
    return [phase["name"] for phase in recording["phases"]]


# Saves a made-up run that finished, and was sampled once a second.
def save_run(run, samples, total_bytes, **other_fields):
    recording = {
        "command": ["soak"],
        "started": "2027-01-09T08:00:00Z",
        "interval_ms": 1000,
        "ending": {"exited": 0},
        "total_bytes": total_bytes,
        "samples": samples,
        **other_fields,
    }
    os.makedirs(os.path.dirname(run_file(run)), exist_ok=True)
    with open(run_file(run), "w") as file:
        file.write(json.dumps(recording))


def expect_ended_early(run, ending):
    checked = appetite("check", run, exit_code=1)
    assert checked.stdout == f"FAIL: {run} ended early: it {ending}\n", checked
    refused = appetite("accept", run, "--by", "Ada", exit_code=2)
    assert "ended early" in refused.stderr, refused


# Waits until something has been written to the file.
def wait_for_file(path, seconds=30):
    deadline = time.monotonic() + seconds
    while not (os.path.exists(path) and os.path.getsize(path) > 0):
        assert time.monotonic() < deadline, f"{path} wasn't written"
        time.sleep(0.02)


# Says whether the process whose id is in this file has yet to exit.
def is_running(pid_file):
    with open(pid_file) as file:
        pid = int(file.read())
    try:
        with open(f"/proc/{pid}/status") as status:
            return "VmRSS" in status.read()
    except (FileNotFoundError, ProcessLookupError):
        return False


# Whatever started the script may have been ignoring some of them, and the recorder would inherit that.
def stop_ignoring_signals():
    for number in STOP_SIGNALS:
        signal.signal(number, signal.SIG_DFL)
