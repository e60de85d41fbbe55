#!/usr/bin/env python3
# Records real tests that leave processes running.
import os
import subprocess

PROGRAM = os.environ["PROGRAM"]

# A service hears SIGTERM though its wrapper traps it, and may run a command to tidy up.
with open("service.sh", "w") as file:
    file.write("trap 'sleep 0.3 && echo clean; exit' TERM\nwhile :; do sleep 0.1; done\n")
with open("wrapper.sh", "w") as file:
    file.write("trap 'echo bye' TERM\nsh service.sh\n")
command = [PROGRAM, "record", "wrapped", "--", "sh", "-c", "sh wrapper.sh & sleep 1"]
recorded = subprocess.run(command, capture_output=True, text=True)
assert (recorded.returncode, recorded.stdout) == (0, "clean\nbye\n"), recorded
assert recorded.stderr.endswith(" exited with 0\n"), recorded
