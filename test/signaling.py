#!/usr/bin/env python3
"""One signal reaches the suite's own process exactly once, however it's sent."""
import fcntl
import os
import signal
import subprocess
import sys
import termios
import time
from pathlib import Path

from harness import PROGRAM, case, start_sweep, wait_for_file

LISTENER = [sys.executable, str(Path(__file__).resolve().with_name("listener.py"))]

# A script that's started in the background, or under nohup, inherits these as ignored.
for inherited in [signal.SIGINT, signal.SIGHUP, signal.SIGQUIT]:
    signal.signal(inherited, signal.SIG_DFL)


class Job:
    """A sweeper in a session of its own, whose suite is ready for signals."""

    def __init__(self, command=LISTENER, has_terminal=False, is_nested=False, **options):
        if has_terminal:
            self.keyboard, options["stdin"] = os.openpty()
            options["preexec_fn"] = lambda: fcntl.ioctl(0, termios.TIOCSCTTY, 0)
        inner = [PROGRAM, "-g", "30s"] if is_nested else []
        self.run = start_sweep("-g", "30s", *inner, *command, start_new_session=True, **options)
        wait_for_file("ready")
        time.sleep(0.1)

    def to_sweeper(self, name):
        os.kill(self.run.pid, signal.Signals["SIG" + name])

    def to_group(self, name):
        os.killpg(self.run.pid, signal.Signals["SIG" + name])

    def received(self):
        """Ends the listener, and returns the signals that it got, and that its worker got."""
        Path("sent").touch()
        self.report = self.run.communicate()[1]
        assert self.run.returncode == 5, self.report
        return Path("suite").read_text(), Path("worker").read_text()


@case
def a_cancelled_job_finishes_its_teardown():
    suite = """if True:
        import time
        try:
            open("ready", "w")
            time.sleep(30)
        finally:
            time.sleep(1)
            print("teardown finished", flush=True)
    """
    job = Job([sys.executable, "-c", suite], stdout=subprocess.PIPE)
    job.to_group("INT")
    output, report = job.run.communicate()
    assert output == "teardown finished\n" and job.run.returncode == -signal.SIGINT, report


@case
def a_signal_to_the_sweeper_alone_reaches_a_suite_in_the_foreground():
    job = Job(has_terminal=True)
    job.to_sweeper("INT")
    assert job.received() == ("INT", "")
