"""Helpers for the scripts that run the built program. Each case runs in a folder of its own."""
import contextlib
import fcntl
import os
import shlex
import signal
import subprocess
import sys
import tempfile
import termios
import time
from pathlib import Path


def python_command(name):
    return [sys.executable, str(Path(__file__).resolve().with_name(name))]


PROGRAM = os.environ["PROGRAM"]
HELPER = shlex.join(python_command("helper.py"))
RUNNER = shlex.join(python_command("runner.py"))
LISTENER = python_command("listener.py")

INTERRUPTIONS = ["INT", "TERM", "HUP", "QUIT"]
USER_SIGNALS = ["USR1", "USR2", "ALRM"]
KEYS = {"INT": b"\x03", "QUIT": b"\x1c"}


def signal_number(name):
    return signal.Signals["SIG" + name]


def case(check):
    """Runs the decorated function at once."""
    # A script that's started in the background, or under nohup, inherits these as ignored. They
    # aren't reset on import, since runner.py imports this too, and has to keep what it inherits.
    for name in ["INT", "HUP", "QUIT"]:
        signal.signal(signal_number(name), signal.SIG_DFL)
    print(check.__name__, flush=True)
    top = os.getcwd()
    os.chdir(tempfile.mkdtemp(dir=top))
    check()
    os.chdir(top)


def sweep(*arguments, timeout=100, **options):
    return subprocess.run(
        [PROGRAM, *arguments], capture_output=True, errors="replace", timeout=timeout, **options
    )


def sweep_bulky(script, names, *options):
    """Returns the report of a run whose helpers are slow to exec or exit.

    On a starved machine that can outlast the sweep's five seconds. Then the sweep must have waited
    that long and named each helper that's left, and the run is made again in a new folder.
    """
    for _ in range(5):
        report = sweep(*options, "sh", "-c", f"{script}; : > ended").stderr
        if "gave up" not in report:
            return report
        assert time.time() - os.path.getmtime("ended") >= 5, report
        for name in filter(is_locked, names):
            assert f"pid {pid_of(name)} " in report, report
            with contextlib.suppress(ProcessLookupError):
                os.kill(pid_of(name), signal.SIGKILL)
        os.chdir(tempfile.mkdtemp(dir="."))
    raise AssertionError(report)


def start_sweep(*arguments, **options):
    return subprocess.Popen([PROGRAM, *arguments], stderr=subprocess.PIPE, text=True, **options)


class Job:
    """A run that can be signaled, since its suite has made the file `ready`, which is then removed.

    The sweeper leads a session of its own, unless `has_session` is false and it shares the script's
    group. `ignored` names a signal that it starts with ignored. The other options are Popen's.
    """

    def __init__(self, *arguments, has_session=True, has_terminal=False, ignored=None, **options):
        def prepare():
            if has_terminal:
                fcntl.ioctl(0, termios.TIOCSCTTY, 0)
            if ignored:
                signal.signal(signal_number(ignored), signal.SIG_IGN)

        if has_terminal:
            self.keyboard, options["stdin"] = os.openpty()
        if has_terminal or ignored:
            options["preexec_fn"] = prepare
        self.run = start_sweep(*arguments, start_new_session=has_session, **options)
        wait_for_file("ready")
        os.remove("ready")

    def to_sweeper(self, name):
        os.kill(self.run.pid, signal_number(name))

    def to_group(self, name):
        os.killpg(self.run.pid, signal_number(name))

    def typed(self, name):
        os.write(self.keyboard, KEYS[name])

    def finish(self, input=None, timeout=None):
        """Waits for the run to end, and returns its report. It then has a `status` and `output`."""
        self.output, self.report = self.run.communicate(input, timeout)
        self.status = self.run.returncode
        return self.report


def wait_for_file(name):
    deadline = time.monotonic() + 30
    while not os.path.exists(name):
        assert time.monotonic() < deadline, f"{name} never appeared"
        time.sleep(0.01)


def is_locked(name):
    with open(name) as file:
        try:
            fcntl.flock(file, fcntl.LOCK_EX | fcntl.LOCK_NB)
            return False
        except BlockingIOError:
            return True


def pid_of(name):
    return int(Path(name).read_text())


def expect_alive_then_kill(*names):
    for name in names:
        assert is_locked(name), f"{name} should have been left alone"
        os.kill(pid_of(name), signal.SIGKILL)


def expect_fate(report, name, fate):
    assert f"pid {pid_of(name)} {fate}" in report, report
