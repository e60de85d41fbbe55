#!/usr/bin/env python3
# The recorder may have children that aren't the test's, as after `2> >(tee log)` in bash.
import os
import subprocess
import time

PROGRAM = os.environ["PROGRAM"]

subprocess.run(
    ["bash", "-c", '"$0" record logged -- true 2> >(tee log > /dev/null; echo > done)', PROGRAM],
    check=True,
)
deadline = time.monotonic() + 10
while not os.path.exists("done") and time.monotonic() < deadline:
    time.sleep(0.02)
assert os.path.exists("done"), "the logger was stopped"
with open("log") as log:
    assert "recorded logged" in log.read()
