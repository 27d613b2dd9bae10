"""Helpers for the scripts that run the built program. Each case runs in a folder of its own."""
import contextlib
import fcntl
import os
import shlex
import signal
import subprocess
import sys
import tempfile
import time
from pathlib import Path

PROGRAM = os.environ["PROGRAM"]
HELPER = shlex.join([sys.executable, str(Path(__file__).resolve().with_name("helper.py"))])


def case(check):
    """Runs the decorated function at once."""
    print(check.__name__, flush=True)
    top = os.getcwd()
    os.chdir(tempfile.mkdtemp(dir=top))
    check()
    os.chdir(top)


def sweep(*arguments, timeout=100, **options):
    return subprocess.run(
        [PROGRAM, *arguments], capture_output=True, errors="replace", timeout=timeout, **options
    )


def sweep_bulky(script, names, *options):
    """Returns the report of a run whose helpers are slow to exec or exit.

    On a starved machine that can outlast the sweep's five seconds. Then the sweep must have waited
    that long and named each helper that's left, and the run is made again in a new folder.
    """
    for _ in range(5):
        report = sweep(*options, "sh", "-c", f"{script}; : > ended").stderr
        if "gave up" not in report:
            return report
        assert time.time() - os.path.getmtime("ended") >= 5, report
        for name in filter(is_locked, names):
            assert f"pid {pid_of(name)} " in report, report
            with contextlib.suppress(ProcessLookupError):
                os.kill(pid_of(name), signal.SIGKILL)
        os.chdir(tempfile.mkdtemp(dir="."))
    raise AssertionError(report)


def start_sweep(*arguments, **options):
    return subprocess.Popen([PROGRAM, *arguments], stderr=subprocess.PIPE, text=True, **options)


def wait_for_file(name):
    deadline = time.monotonic() + 30
    while not os.path.exists(name):
        assert time.monotonic() < deadline, f"{name} never appeared"
        time.sleep(0.01)


def is_locked(name):
    with open(name) as file:
        try:
            fcntl.flock(file, fcntl.LOCK_EX | fcntl.LOCK_NB)
            return False
        except BlockingIOError:
            return True


def pid_of(name):
    return int(Path(name).read_text())


def expect_alive_then_kill(*names):
    for name in names:
        assert is_locked(name), f"{name} should have been left alone"
        os.kill(pid_of(name), signal.SIGKILL)


def expect_fate(report, name, fate):
    assert f"pid {pid_of(name)} {fate}" in report, report
