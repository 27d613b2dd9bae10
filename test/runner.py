"""runner.py SECONDS SIGNAL...: a suite that tests for that long, and then tears down for a second.

The first of those signals starts the teardown early, and a second one cuts it short. If DATABASE
is set, the suite has a detached helper, which holds the lock `database`.
"""
import os
import signal
import subprocess
import sys
import time

from harness import HELPER, is_locked

for name in sys.argv[2:]:
    signal.signal(signal.Signals["SIG" + name], lambda *_: sys.exit(1))
has_database = "DATABASE" in os.environ
if has_database:
    subprocess.run(f"{HELPER} plain database", shell=True, check=True)
try:
    open("ready", "w")
    time.sleep(float(sys.argv[1]))
    print("tests finished", flush=True)
finally:
    subprocess.run(["sleep", "1"], check=True)
    if has_database and is_locked("database"):
        print("database is still up", flush=True)
    print("teardown finished", flush=True)
