# A small test to record: python3 workload.py SPEED [hungry] [named]
#
# It has three phases, and peaks in the second. A hungry build needs a little more in the third,
# which leaves its peaks as they were.
import os
import sys
import threading
import time


def name(phase_name):
    if "named" in sys.argv:
        with open(os.environ["APPETITE_PHASES"], "a") as names:
            print(phase_name, file=names)


def phase(seconds, mebibytes, threads, descriptors):
    done = threading.Event()
    memory = b"x" * (mebibytes << 20)
    files = [open("/dev/zero", "rb", buffering=0) for _ in range(descriptors)]
    workers = [threading.Thread(target=done.wait) for _ in range(threads)]
    for worker in workers:
        worker.start()

    for _ in range(200):
        files[0].read(100_000)
        time.sleep(seconds / 200)

    done.set()
    for worker in workers:
        worker.join()
    for file in files:
        file.close()
    del memory


speed = float(sys.argv[1])
extra = 1 if "hungry" in sys.argv else 0
name("load")
phase(2 / speed, mebibytes=2, threads=1, descriptors=1)
name("peak")
phase(2, mebibytes=40, threads=6, descriptors=10)
name("soak")
phase(2 / speed, mebibytes=10 + 4 * extra, threads=2 + extra, descriptors=2 + extra)
name("done")
