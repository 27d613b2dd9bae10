"""listener.py [own-group]: a suite that records the signals that it and its worker get.

It makes the file `ready`, and adds each signal's name to the file `suite` or `worker` as it comes.
Once the file `done` appears, it listens for repeats for half a second more, and exits with 5.
"""
import os
import select
import signal
import sys
import time
from pathlib import Path

NAMES = ["INT", "TERM", "HUP", "QUIT", "USR1", "USR2", "ALRM"]
watched = [signal.Signals["SIG" + name] for name in NAMES]
signal.pthread_sigmask(signal.SIG_BLOCK, watched)
if "own-group" in sys.argv:
    os.setpgid(0, 0)
logs = [open(name, "w") for name in ["suite", "worker"]]
worker = os.fork()
is_worker = worker == 0

# Each delivery writes a byte here. Python's sigtimedwait can return garbage after a pause.
reader, writer = os.pipe2(os.O_NONBLOCK)
signal.set_wakeup_fd(writer)
for number in watched:
    signal.signal(number, lambda *_: None)
signal.pthread_sigmask(signal.SIG_UNBLOCK, watched)
if not is_worker:
    Path("ready").write_text(str(os.getpid()))

# The last half second is counted in polls, so that a stalled machine doesn't use it up.
polls_left = 25
end = time.monotonic() + 120
while polls_left > 0 and time.monotonic() < end:
    if os.path.exists("done"):
        polls_left -= 1
    if select.select([reader], [], [], 0.02)[0]:
        for number in os.read(reader, 100):
            print(signal.Signals(number).name[3:], file=logs[is_worker], flush=True)

# A shell that starts this by exec can leave it another child, which may well exit first.
if not is_worker:
    os.waitpid(worker, 0)
sys.exit(5)
