"""helper.py KIND NAME: starts a daemon in a new session, and returns once it holds the lock NAME.

The file NAME has the daemon's pid. Whatever happens, the daemon exits within a minute.
"""
import ctypes
import fcntl
import mmap
import os
import signal
import subprocess
import sys
import threading
import time

kind, name = sys.argv[1:3]
ready_reader, ready_writer = os.pipe()
if os.fork():
    os.close(ready_writer)
    os.read(ready_reader, 1)
    sys.exit()

os.setsid()
for stream in range(3):
    os.dup2(os.open(os.devnull, os.O_RDWR), stream)
lock = os.open(name, os.O_WRONLY | os.O_CREAT)
os.set_inheritable(lock, True)
fcntl.flock(lock, fcntl.LOCK_EX)
os.write(lock, str(os.getpid()).encode())


def clean_up(*_):
    subprocess.run(["sh", "-c", f"sleep 0.2; touch {name}.cleaned"])
    os._exit(0)


def leave_a_child(*_):
    subprocess.Popen(["sleep", "60"], pass_fds=[lock], start_new_session=True)
    os._exit(0)


def wipe_environment(*_):
    os.execve("/bin/sleep", ["sleep", "60"], {})


on_term = {
    "plain": signal.SIG_DFL,
    "tidy": clean_up,
    "stubborn": signal.SIG_IGN,
    "spawner": leave_a_child,
    "wiper": wipe_environment,
    "headless": signal.SIG_IGN,
    "hopper": signal.SIG_IGN,
    "bulky": signal.SIG_DFL,
    "bulky-starter": signal.SIG_DFL,
}
signal.signal(signal.SIGTERM, on_term[kind])
if kind.startswith("bulky"):
    # It takes as long to exit or exec as one with a heap of gigabytes, but needs about 200 MB.
    memory = os.memfd_create("bulk")
    os.ftruncate(memory, 128 << 20)
    bulk = [mmap.mmap(memory, 0, mmap.MAP_SHARED | mmap.MAP_POPULATE) for _ in range(250)]
os.close(ready_writer)
if kind == "bulky-starter":
    os.execv("/bin/sleep", ["sleep", "60"])
if kind == "headless":
    threading.Thread(target=lambda: (time.sleep(60), os._exit(0))).start()
    ctypes.CDLL(None).pthread_exit(None)
if kind == "hopper":
    end = time.monotonic() + 60
    while time.monotonic() < end and os.path.exists(name) and os.fork() == 0:
        pass
    os._exit(0)
time.sleep(60)
