"""listener.py [own-group]: a suite that records the signals that it and its worker get.

It makes the file `ready`, and listens until half a second after the file `sent` appears. Then it
writes the signals' names to the files `suite` and `worker`, and exits with 5.
"""
import os
import select
import signal
import sys
import time
from pathlib import Path

NAMES = ["INT", "TERM", "HUP", "QUIT", "USR1", "USR2", "ALRM"]
watched = [signal.Signals["SIG" + name] for name in NAMES]
signal.pthread_sigmask(signal.SIG_BLOCK, watched)
if "own-group" in sys.argv:
    os.setpgid(0, 0)
is_worker = os.fork() == 0

# Each delivery writes a byte here. Python's sigtimedwait can return garbage after a pause.
reader, writer = os.pipe2(os.O_NONBLOCK)
signal.set_wakeup_fd(writer)
for number in watched:
    signal.signal(number, lambda *_: None)
signal.pthread_sigmask(signal.SIG_UNBLOCK, watched)
if not is_worker:
    Path("ready").write_text(str(os.getpid()))

got = []
end = time.monotonic() + 30
while time.monotonic() < end:
    if os.path.exists("sent"):
        end = min(end, time.monotonic() + 0.5)
    if select.select([reader], [], [], 0.02)[0]:
        got += [signal.Signals(number).name[3:] for number in os.read(reader, 100)]

Path("worker" if is_worker else "suite").write_text(" ".join(got))
if not is_worker:
    os.wait()
sys.exit(5)
