#!/usr/bin/env python3
# Records real tests that stop a daemon, and wait for it to go.
import os
import subprocess

PROGRAM = os.environ["PROGRAM"]

# It does that once in its ordinary course, and again when it times out.
WAIT = "while kill -0 $pid 2>/dev/null; do sleep 0.05; done"
DAEMON = "pid=$(sleep 30 >/dev/null & echo $!)"
script = f'{DAEMON}; kill $pid; {WAIT}; echo stopped; {DAEMON}; trap "kill $pid; {WAIT}; echo closed; exit 3" TERM; sleep 30 & wait'
command = [PROGRAM, "record", "a", "--interval", "60s", "--timeout", "2s", "--", "sh", "-c", script]
recorded = subprocess.run(command, capture_output=True, text=True)
assert (recorded.returncode, recorded.stdout) == (1, "stopped\nclosed\n"), recorded
assert recorded.stderr.endswith(" exited with 3\n"), recorded
