#!/usr/bin/env python3
"""An interrupted run is still swept."""
import os
import signal
import sys
import time
from pathlib import Path

from harness import (
    HELPER, INTERRUPTIONS, USER_SIGNALS, Job, case, expect_fate, is_locked, signal_number,
    start_sweep, wait_for_file,
)


@case
def each_signal_reaches_the_suite_and_starts_the_sweep():
    for name, status in [("INT", -signal.SIGINT), ("TERM", 143), ("HUP", 129), ("QUIT", 131)]:
        script = f"ulimit -c 0; {HELPER} plain {name}; : > ready; exec sleep 60"
        job = Job("sh", "-c", script, has_session=False)
        job.to_sweeper(name)
        report = job.finish()
        assert job.status == status and f"interrupted by SIG{name}" in report, report
        assert not is_locked(name)


@case
def a_user_signal_does_not_end_the_sweeper():
    job = Job("sh", "-c", f"{HELPER} plain a; : > ready; exec sleep 60", has_session=False)
    job.to_sweeper("USR1")
    report = job.finish()
    assert job.status == 128 + signal.SIGUSR1 and not is_locked("a"), report


@case
def a_script_that_waits_for_a_command_still_runs_its_trap():
    script = "trap 'exit 9' TERM; sh -c ': > ready; exec sleep 60'"
    job = Job("-g", "1s", "sh", "-c", script, has_session=False)
    job.to_sweeper("TERM")
    report = job.finish()
    assert job.status == 9 and "exited when asked: sleep 60" in report, report


@case
def a_deaf_suite_is_killed_even_with_no_marker():
    for prefix in [[], ["env", "-i"]]:
        script = "trap '' TERM; : > ready; exec sleep 60"
        job = Job("-g", "100ms", *prefix, "sh", "-c", script, has_session=False)
        job.to_sweeper("TERM")
        report = job.finish()
        assert job.status == 137 and "SURVIVED" not in report, report


@case
def a_deaf_suite_with_no_marker_does_not_leave_its_last_helper():
    """A runner that sets its title loses its own marker, but still gives it to what it starts."""
    runner = 'trap : TERM; : > ready; for i in $(seq 3000); do env "$@" flock a sleep 60; done'
    script = 'exec env -i sh -c "$0" runner $(env | grep ^SWEEP_RUN_) 2> /dev/null'
    job = Job("-g", "100ms", "sh", "-c", script, runner, has_session=False)
    job.to_sweeper("TERM")
    report = job.finish()
    assert job.status == 137 and not is_locked("a"), report[-1000:]
    assert "none survived" in report and "gave up" not in report, report[-1000:]


@case
def repeated_signals_do_not_cut_the_sweep_short():
    script = f"{HELPER} stubborn a; : > ready; exec sleep 60"
    job = Job("-g", "1s", "sh", "-c", script, has_session=False)
    job.to_sweeper("TERM")
    while job.run.poll() is None:
        job.to_sweeper("INT")
        time.sleep(0.1)
    assert not is_locked("a")
    expect_fate(job.finish(), "a", "killed")


@case
def the_exit_status_survives_a_flood_of_signals():
    suite = """if True:
        import os, signal, sys, time
        signal.signal(int(sys.argv[1]), signal.SIG_IGN)
        open("ready", "w")
        time.sleep(0.1)
        if sys.argv[2] == "4": sys.exit(4)
        signal.signal(signal.SIGINT, signal.SIG_DFL)
        os.kill(os.getpid(), signal.SIGINT)
    """
    for name in INTERRUPTIONS + USER_SIGNALS:
        number = str(signal_number(name).value)
        for send, status in [
            (Job.to_sweeper, 4), (Job.to_group, 4), (Job.to_sweeper, -signal.SIGINT),
        ]:
            job = Job("-g", "30s", sys.executable, "-c", suite, number, str(status))
            deadline = time.monotonic() + 60
            while job.run.poll() is None:
                assert time.monotonic() < deadline, f"a flood of {name} kept the run from ending"
                send(job, name)
            report = job.finish()
            assert job.status == status and "slip past" in report, (name, job.status, report)


@case
def the_sweep_happens_even_if_nobody_reads_the_report():
    run = start_sweep("sh", "-c", f"{HELPER} plain a; exit 4")
    run.stderr.close()
    assert run.wait() == 4 and not is_locked("a")


@case
def a_suite_can_read_the_terminal_and_gets_ctrl_c_once():
    suite = """if True:
        import signal, sys, time
        signal.signal(signal.SIGINT, lambda *_: print("SIGINT", file=log, flush=True))
        log = open("log", "w")
        open("ready", "w")
        print(input(), file=log, flush=True)
        open("has_read", "w")
        while log.tell() < 10: time.sleep(0.01)
        time.sleep(0.5)
    """
    job = Job("-g", "30s", sys.executable, "-c", suite, has_terminal=True)
    os.write(job.keyboard, b"hello\n")
    wait_for_file("has_read")
    job.typed("INT")
    report = job.finish()
    assert job.status == 0 and "interrupted by SIGINT" in report, report
    assert Path("log").read_text() == "hello\nSIGINT\n"
