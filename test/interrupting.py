#!/usr/bin/env python3
"""An interrupted run is still swept."""
import fcntl
import os
import signal
import sys
import termios
import time
from pathlib import Path

from harness import HELPER, case, expect_fate, is_locked, start_sweep, wait_for_file

# A script that's started in the background, or under nohup, inherits these as ignored.
for inherited in [signal.SIGINT, signal.SIGHUP, signal.SIGQUIT]:
    signal.signal(inherited, signal.SIG_DFL)


def interrupt(number, *arguments):
    """Signals the sweeper once the suite has made the file `ready`."""
    run = start_sweep(*arguments)
    wait_for_file("ready")
    os.remove("ready")
    run.send_signal(number)
    return run


@case
def each_signal_reaches_the_suite_and_starts_the_sweep():
    for number, status in [
        (signal.SIGINT, -signal.SIGINT),
        (signal.SIGTERM, 143),
        (signal.SIGHUP, 129),
        (signal.SIGQUIT, 131),
    ]:
        script = f"ulimit -c 0; {HELPER} plain {number.name}; : > ready; exec sleep 60"
        run = interrupt(number, "sh", "-c", script)
        report = run.communicate()[1]
        assert run.returncode == status and f"interrupted by {number.name}" in report, report
        assert not is_locked(number.name)


@case
def a_user_signal_does_not_end_the_sweeper():
    run = interrupt(signal.SIGUSR1, "sh", "-c", f"{HELPER} plain a; : > ready; exec sleep 60")
    report = run.communicate()[1]
    assert run.returncode == 128 + signal.SIGUSR1 and not is_locked("a"), report


@case
def a_script_that_waits_for_a_command_still_runs_its_trap():
    script = "trap 'exit 9' TERM; sh -c ': > ready; exec sleep 60'"
    run = interrupt(signal.SIGTERM, "-g", "1s", "sh", "-c", script)
    report = run.communicate()[1]
    assert run.returncode == 9 and "exited when asked: sleep 60" in report, report


@case
def a_deaf_suite_is_killed_even_with_no_marker():
    for prefix in [[], ["env", "-i"]]:
        script = "trap '' TERM; : > ready; exec sleep 60"
        run = interrupt(signal.SIGTERM, "-g", "100ms", *prefix, "sh", "-c", script)
        report = run.communicate()[1]
        assert run.returncode == 137 and "SURVIVED" not in report, report


@case
def a_deaf_suite_with_no_marker_does_not_leave_its_last_helper():
    """A runner that sets its title loses its own marker, but still gives it to what it starts."""
    runner = 'trap : TERM; : > ready; for i in $(seq 3000); do env "$@" flock a sleep 60; done'
    script = 'exec env -i sh -c "$0" runner $(env | grep ^SWEEP_RUN_) 2> /dev/null'
    run = interrupt(signal.SIGTERM, "-g", "100ms", "sh", "-c", script, runner)
    report = run.communicate()[1]
    assert run.returncode == 137 and not is_locked("a"), report[-1000:]
    assert "none survived" in report and "gave up" not in report, report[-1000:]


@case
def repeated_signals_do_not_cut_the_sweep_short():
    script = f"{HELPER} stubborn a; : > ready; exec sleep 60"
    run = interrupt(signal.SIGTERM, "-g", "1s", "sh", "-c", script)
    while run.poll() is None:
        run.send_signal(signal.SIGINT)
        time.sleep(0.1)
    assert not is_locked("a")
    expect_fate(run.communicate()[1], "a", "killed")


@case
def the_exit_status_survives_a_flood_of_signals():
    suite = """if True:
        import os, signal, sys, time
        signal.signal(int(sys.argv[1]), signal.SIG_IGN)
        open("ready", "w")
        time.sleep(0.1)
        if sys.argv[2] == "4": sys.exit(4)
        signal.signal(signal.SIGINT, signal.SIG_DFL)
        os.kill(os.getpid(), signal.SIGINT)
    """
    for name in ["INT", "TERM", "HUP", "QUIT", "USR1", "USR2", "ALRM"]:
        number = signal.Signals["SIG" + name]
        for send, status in [(os.kill, 4), (os.killpg, 4), (os.kill, -signal.SIGINT)]:
            run = start_sweep(
                "-g", "30s", sys.executable, "-c", suite, str(number.value), str(status),
                start_new_session=True,
            )
            wait_for_file("ready")
            os.remove("ready")
            deadline = time.monotonic() + 60
            while run.poll() is None:
                assert time.monotonic() < deadline, f"a flood of {name} kept the run from ending"
                send(run.pid, number)
            report = run.communicate()[1]
            assert run.returncode == status and "slip past" in report, (name, run.returncode, report)


@case
def the_sweep_happens_even_if_nobody_reads_the_report():
    run = start_sweep("sh", "-c", f"{HELPER} plain a; exit 4")
    run.stderr.close()
    assert run.wait() == 4 and not is_locked("a")


@case
def a_suite_can_read_the_terminal_and_gets_ctrl_c_once():
    suite = """if True:
        import signal, sys, time
        signal.signal(signal.SIGINT, lambda *_: print("SIGINT", file=log, flush=True))
        log = open("log", "w")
        print(input(), file=log, flush=True)
        open("ready", "w")
        while log.tell() < 10: time.sleep(0.01)
        time.sleep(0.5)
    """
    keyboard, terminal = os.openpty()
    run = start_sweep(
        "-g", "30s", sys.executable, "-c", suite, stdin=terminal, start_new_session=True,
        preexec_fn=lambda: fcntl.ioctl(0, termios.TIOCSCTTY, 0),
    )
    os.write(keyboard, b"hello\n")
    wait_for_file("ready")
    os.write(keyboard, b"\x03")
    report = run.communicate()[1]
    assert run.returncode == 0 and "interrupted by SIGINT" in report, report
    assert Path("log").read_text() == "hello\nSIGINT\n"
