#!/usr/bin/env python3
"""One signal reaches the suite's own process exactly once, however it's sent."""
import itertools
import multiprocessing
import os
import select
import signal
import statistics
import subprocess
import sys
import tempfile
import threading
import time
from pathlib import Path

from harness import (
    INTERRUPTIONS, KEYS, LISTENER, PROGRAM, USER_SIGNALS, Job, case, signal_number, start_sweep,
    sweep,
)


class ListeningJob(Job):
    """A job with a long grace period, whose suite is listener.py unless another is given."""

    def __init__(self, command=LISTENER, is_nested=False, **options):
        inner = [PROGRAM, "-g", "30s"] if is_nested else []
        super().__init__("-g", "30s", *inner, *command, **options)
        time.sleep(0.1)

    def by_name(self, name):
        """Signals what pkill or pkill -f would find in this job, given the sweeper's name."""
        program = os.path.basename(PROGRAM)
        for pid in self.members():
            first_word = Path(f"/proc/{pid}/cmdline").read_text().split("\0")[0]
            if program in first_word or program in Path(f"/proc/{pid}/comm").read_text():
                os.kill(pid, signal_number(name))

    def members(self):
        """Returns the processes of the job's session."""
        def is_member(pid):
            try:
                return os.getsid(pid) == self.run.pid
            except OSError:
                return False

        return [int(name) for name in os.listdir("/proc") if name.isdigit() and is_member(int(name))]

    def witness(self):
        [pid] = [
            pid for pid in self.members()
            if Path(f"/proc/{pid}/cmdline").read_text() == "signal-witness\0"
        ]
        return pid

    def logs(self):
        """Returns the signals that the listener has had so far, and those that its worker has."""
        return tuple(" ".join(Path(name).read_text().split()) for name in ["suite", "worker"])

    def wait_for(self, suite, worker):
        """Waits for these logs. A signal that isn't there after 20 seconds is lost, and not late."""
        deadline = time.monotonic() + 20
        while time.monotonic() < deadline:
            if all(len(log) >= len(owed) for log, owed in zip(self.logs(), [suite, worker])):
                return
            time.sleep(0.005)

    def final_logs(self):
        """Ends the listener, and returns its logs."""
        Path("done").touch()
        self.finish()
        assert self.status == 5, self.report
        assert self.members() == [], "the sweeper left something running"
        return self.logs()

    def expect_received(self, suite, worker):
        self.wait_for(suite, worker)
        assert self.final_logs() == (suite, worker), (self.logs(), self.report)


@case
def a_cancelled_job_finishes_its_teardown():
    suite = """if True:
        import time
        try:
            open("ready", "w")
            time.sleep(30)
        finally:
            time.sleep(1)
            print("teardown finished", flush=True)
    """
    job = ListeningJob([sys.executable, "-c", suite], stdout=subprocess.PIPE)
    job.to_group("INT")
    report = job.finish()
    assert job.output == "teardown finished\n" and job.status == -signal.SIGINT, report


@case
def a_signal_to_the_sweeper_alone_reaches_a_suite_in_the_foreground():
    job = ListeningJob(has_terminal=True)
    job.to_sweeper("INT")
    job.expect_received("INT", "")


@case
def a_signal_is_passed_on_promptly():
    job = ListeningJob()
    delays = []
    for count in range(1, 10):
        start = time.monotonic()
        job.to_sweeper("USR1")
        job.wait_for(" ".join(["USR1"] * count), "")
        delays.append(time.monotonic() - start)
    job.expect_received(" ".join(["USR1"] * 9), "")

    # A busy machine can hold up any one signal, so this goes by the typical delay.
    assert statistics.median(delays) < 0.5, delays


@case
def a_signal_that_a_stalled_sweeper_passes_on_late_still_arrives_once():
    job = ListeningJob()
    job.to_sweeper("STOP")
    job.to_sweeper("TERM")
    wake = threading.Timer(1, job.to_sweeper, ["CONT"])
    wake.start()
    job.expect_received("TERM", "")
    wake.join()


@case
def a_signal_while_the_run_is_starting_is_not_lost():
    for step in range(40):
        run = start_sweep("sleep", "30", start_new_session=True)
        time.sleep(step * 0.0002)
        os.killpg(run.pid, signal.SIGHUP)
        report = run.communicate()[1]

        # The sweeper dies of a signal that comes before it has started anything.
        assert run.returncode in [128 + signal.SIGHUP, -signal.SIGHUP], report


@case
def a_suite_that_signals_its_group_at_once_gets_it_once():
    script = "trap 'echo USR1' USR1; kill -USR1 0; sleep 0.1"
    for _ in range(10):
        assert sweep("sh", "-c", script, start_new_session=True).stdout == "USR1\n"


@case
def each_of_several_signals_arrives_once():
    job = ListeningJob()
    suite, worker = [], []
    steps = [[(send, "USR1")] for send in [Job.to_group] + [Job.to_sweeper] * 2 + [Job.to_group] * 2]
    steps += [[(Job.to_group, "USR2"), (Job.to_sweeper, "ALRM")], [(Job.to_sweeper, "TERM")]]
    for step in steps:
        for send, name in step:
            send(job, name)
            suite.append(name)
            if send == Job.to_group:
                worker.append(name)
        job.wait_for(" ".join(suite), " ".join(worker))
        time.sleep(0.3)
    job.to_sweeper("INT")  # This comes after the first interruption.
    job.expect_received("USR1 " * 5 + "USR2 ALRM TERM", "USR1 " * 3 + "USR2")


@case
def a_signal_to_each_process_in_turn_arrives_once():
    job = ListeningJob()
    for pid in sorted(job.members(), key=lambda pid: pid != job.run.pid):
        os.kill(pid, signal.SIGTERM)
    job.expect_received("TERM", "TERM")


@case
def a_signal_that_missed_the_sweeper_does_not_hide_a_later_one():
    job = ListeningJob()
    os.kill(job.witness(), signal.SIGTERM)
    time.sleep(0.5)
    job.to_sweeper("TERM")
    job.expect_received("TERM", "")


@case
def a_signal_arrives_once_even_if_the_sweeper_or_its_witness_is_paused():
    job = ListeningJob()
    for name, paused in [("USR1", job.run.pid), ("USR2", job.witness())]:
        os.kill(paused, signal.SIGSTOP)
        time.sleep(0.1)
        job.to_group(name)
        time.sleep(0.3)
        job.to_sweeper("CONT")
    job.to_group("STOP")
    time.sleep(0.1)
    job.to_group("TERM")
    time.sleep(0.3)
    job.to_group("CONT")
    job.expect_received("USR1 USR2 TERM", "USR1 USR2 TERM")


@case
def signals_are_still_passed_on_if_the_witness_is_killed():
    job = ListeningJob()
    os.kill(job.witness(), signal.SIGKILL)
    job.to_sweeper("TERM")
    job.expect_received("TERM", "")


@case
def a_background_job_that_listens_for_sigint_gets_it_once():
    job = ListeningJob(ignored="INT")
    job.to_group("INT")
    job.expect_received("INT", "INT")
    assert "interrupted" not in job.report, job.report


@case
def a_hangup_is_ignored_under_nohup():
    job = ListeningJob(ignored="HUP")
    job.to_sweeper("HUP")
    assert job.final_logs() == ("", "") and "interrupted" not in job.report


@case
def the_witness_dies_with_a_sweeper_that_is_killed():
    job = ListeningJob(["sh", "-c", ": > ready; exec sleep 60"])
    witness = os.pidfd_open(job.witness())
    job.to_sweeper("KILL")
    job.finish()
    assert select.select([witness], [], [], 30)[0]


@case
def an_inner_runs_witness_is_not_reported():
    script = """
        "$0" sh -c ': > ready; exec sleep 60' 2> /dev/null &
        until [ -e ready ]; do sleep 0.01; done
    """
    report = sweep("sh", "-c", script, PROGRAM).stderr
    assert "2 stragglers found" in report and "witness" not in report, report


@case
def a_suite_that_cannot_start_leaves_no_witness():
    report = sweep(PROGRAM, "no-such-suite").stderr
    assert "no marked stragglers" in report and "witness" not in report, report


def find_fault(top, name, send, has_terminal, is_nested, has_own_group):
    """Sends one signal, and returns what went wrong, if anything did."""
    os.chdir(tempfile.mkdtemp(dir=top))
    command = LISTENER + ["own-group"] * has_own_group
    job = ListeningJob(command, is_nested, has_terminal=has_terminal)
    send(job, name)
    reaches_worker = send in [Job.to_group, Job.typed] and not has_own_group
    job.wait_for(name, name * reaches_worker)
    received = job.final_logs()
    report = [f"sweep: interrupted by SIG{name}"] * (name in INTERRUPTIONS)
    report += ["sweep: no marked stragglers found"]
    lines = [line for line in job.report.splitlines() if "slip past" not in line]
    if received != (name, name * reaches_worker) or lines != report * (1 + is_nested):
        setup = f"{has_terminal=} {is_nested=} {has_own_group=}"
        return f"{name} {send.__name__} {setup}: {received} {lines}"


@case
def every_signal_arrives_once_by_every_route():
    trials = [
        (os.getcwd(), name, send, has_terminal, is_nested, has_own_group)
        for name in INTERRUPTIONS + USER_SIGNALS
        for send in [Job.to_sweeper, Job.to_group, ListeningJob.by_name, Job.typed]
        for has_terminal, is_nested, has_own_group in itertools.product([False, True], repeat=3)
        if send != Job.typed or (has_terminal and name in KEYS)
        # By name, a nested run would get two signals, one to each sweeper.
        if send != ListeningJob.by_name or not is_nested
    ]
    with multiprocessing.get_context("fork").Pool(12) as pool:
        faults = [fault for fault in pool.starmap(find_fault, trials) if fault]
    assert not faults, "\n".join([f"{len(faults)} of {len(trials)} went wrong:", *faults])
