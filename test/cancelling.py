#!/usr/bin/env python3
"""A cancelled job finishes its teardown, and one that ignores the signal runs on."""
import re
import shlex
import signal
import subprocess
import sys
import time
from pathlib import Path

from harness import (
    HELPER, LISTENER, PROGRAM, RUNNER, Job, case, expect_alive_then_kill, is_locked, wait_for_file,
)

CLEAN = "no marked stragglers found"
ONE_STOPPED = "1 straggler found, none survived"


def cancel(send, names, *arguments, grace="60s", ignored=None):
    """Sends the signals to a run, and returns its status, its output and the gist of its report.

    The run has to end well within the default `grace`, so a needless wait fails.
    """
    job = Job("-g", grace, *arguments, has_terminal=True, ignored=ignored, stdout=subprocess.PIPE)
    for name in names:
        time.sleep(0.3)
        send(job, name)
    gist = re.findall(r"^sweep: (?!note)(?: +pid \d+ )?([^:\n]+)", job.finish(timeout=30), re.M)
    return job.status, job.output.splitlines(), gist


def expect(result, *expected):
    assert result == expected, result


@case
def a_runner_behind_a_shell_finishes_its_teardown():
    result = cancel(Job.to_group, ["TERM"], "sh", "-c", f"{RUNNER} 60 TERM; echo done")
    expect(result, 143, ["teardown finished"], ["interrupted by SIGTERM", CLEAN])


@case
def a_teardown_still_has_its_detached_helper_which_is_not_waited_for():
    script = f"DATABASE=1 {RUNNER} 60 HUP TERM; echo done"
    result = cancel(Job.to_group, ["HUP"], "sh", "-c", script)
    report = ["interrupted by SIGHUP", ONE_STOPPED, "exited when asked"]
    expect(result, 129, ["database is still up", "teardown finished"], report)
    assert not is_locked("database")


@case
def a_kept_runner_finishes_its_teardown_and_a_detached_kept_helper_is_not_waited_for():
    Path("suite.sh").write_text(f"{HELPER} plain cache; DATABASE=1 {RUNNER} 60 TERM; echo done")
    options = ["--keep=runner.py", "--keep=sleep 1", "--keep=plain cache"]
    result = cancel(Job.to_group, ["TERM"], *options, "sh", "suite.sh")
    expect_alive_then_kill("cache")
    report = ["interrupted by SIGTERM", ONE_STOPPED, "exited when asked", "1 process kept", "kept"]
    expect(result, 143, ["database is still up", "teardown finished"], report)


@case
def a_kept_runner_has_its_grace_period_during_the_settling_and_is_kept_if_it_outlasts_that():
    Path("gradlew").write_text("""if True:
        import fcntl, os, signal, sys, time
        signal.signal(signal.SIGHUP, signal.SIG_IGN)  # The terminal hangs up as the sweeper exits.
        signal.pthread_sigmask(signal.SIG_BLOCK, [signal.SIGTERM])
        lock = open("runner", "w")
        fcntl.flock(lock, fcntl.LOCK_EX)
        print(os.getpid(), file=lock, flush=True)
        while os.path.exists(f"/proc/{sys.argv[1]}"):
            time.sleep(0.01)
        open("ready", "w")
        signal.sigtimedwait([signal.SIGTERM], 60)
        time.sleep(1)
        if os.path.exists(f"/proc/{open('database').read()}"):
            print("database is still up", flush=True)
        time.sleep(60)
    """)
    runner = f"{shlex.quote(sys.executable)} gradlew $$ > log 2>&1"
    Path("suite.sh").write_text(f"{HELPER} plain database; {runner} &")
    options = ["--keep=gradle", "--settle=5m"]
    result = cancel(Job.to_group, ["TERM"], *options, "sh", "suite.sh", grace="5s")
    expect_alive_then_kill("runner")
    report = ["interrupted by SIGTERM", ONE_STOPPED, "exited when asked", "1 process kept", "kept"]
    expect(result, 0, [], report)
    assert Path("log").read_text() == "database is still up\n"


@case
def ctrl_c_lets_a_runner_in_the_background_finish_its_teardown():
    result = cancel(Job.typed, ["INT"], "sh", "-c", f"{RUNNER} 60 INT TERM & wait")
    expect(result, -signal.SIGINT, ["teardown finished"], ["interrupted by SIGINT", CLEAN])


@case
def a_member_of_the_group_that_outlasts_the_grace_period_is_asked_and_then_killed():
    Path("deaf.py").write_text("""if True:
        import signal, time
        signal.pthread_sigmask(signal.SIG_BLOCK, [signal.SIGTERM])
        open("ready", "w")
        signal.sigwait([signal.SIGTERM])
        first = time.monotonic()
        while signal.sigtimedwait([signal.SIGTERM], 60):
            print("asked", "in time" if time.monotonic() - first > 1 else "too soon", flush=True)
    """)
    script = f"{shlex.quote(sys.executable)} deaf.py; echo done"
    result = cancel(Job.to_group, ["TERM"], "sh", "-c", script, grace="1500ms")
    expect(result, 143, ["asked in time"], ["interrupted by SIGTERM", ONE_STOPPED, "killed"])


@case
def the_group_is_not_waited_for_after_a_signal_to_the_sweeper_alone():
    result = cancel(Job.to_sweeper, ["TERM"], "sh", "-c", f"{RUNNER} 60 TERM; echo done")
    report = ["interrupted by SIGTERM", ONE_STOPPED, "exited when asked"]
    expect(result, 143, ["teardown finished"], report)


@case
def the_group_is_not_waited_for_if_only_a_second_interruption_went_to_it():
    script = "trap 'kill -HUP 0' TERM; (trap '' HUP; : > ready; exec sleep 60) & wait"
    result = cancel(Job.to_sweeper, ["TERM"], "sh", "-c", script)
    expect(result, 129, [], ["interrupted by SIGTERM", ONE_STOPPED, "exited when asked"])


@case
def the_group_is_not_waited_for_in_a_run_that_is_not_interrupted():
    script = "(trap '' USR1; : > ready; exec sleep 60) & wait"
    result = cancel(Job.to_group, ["USR1"], "sh", "-c", script)
    expect(result, 128 + signal.SIGUSR1, [], [ONE_STOPPED, "exited when asked"])


@case
def a_teardown_finishes_under_timeout_in_a_nested_run_and_if_the_suite_has_left_the_group():
    finished, report = ["teardown finished"], ["interrupted by SIGTERM", CLEAN]
    shell = ["sh", "-c", f"{RUNNER} 60 TERM; echo done"]
    expect(cancel(Job.to_group, ["TERM"], PROGRAM, "-g", "60s", *shell), 143, finished, report * 2)

    script = f"{RUNNER} 60 TERM & exec setsid sleep 60"
    expect(cancel(Job.to_group, ["TERM"], "sh", "-c", script), 143, finished, report)

    # This signals its child, and only then its group.
    command = ["timeout", "60", PROGRAM, "-g", "60s", *shell]
    run = subprocess.Popen(command, stdout=subprocess.PIPE, stderr=subprocess.PIPE, text=True)
    wait_for_file("ready")
    run.send_signal(signal.SIGALRM)
    output, errors = run.communicate(timeout=30)
    assert output.splitlines() == finished and CLEAN in errors, (output, errors)


@case
def a_teardown_that_is_handed_from_one_process_to_the_next_finishes():
    Path("step.sh").write_text("""
        if [ "$1" = 0 ]; then echo teardown finished; else sh step.sh $(($1 - 1)) & fi
    """)
    script = "trap 'sh step.sh 500 & exit 3' TERM; sleep 60 & : > ready; wait"
    result = cancel(Job.to_group, ["TERM"], "sh", "-c", script)
    expect(result, 3, ["teardown finished"], ["interrupted by SIGTERM", CLEAN])


@case
def a_teardown_can_wait_for_its_shell_and_its_daemon_to_vanish():
    Path("runner.sh").write_text("""
        vanish() { while kill -0 $1 2> /dev/null; do sleep 0.01; done; }
        trap 'vanish $PPID; kill $(cat a); vanish $(cat a); echo teardown finished; exit' TERM
        sleep 60 & : > ready; wait
    """)
    script = f"{HELPER} plain a; sh runner.sh; echo done"
    result = cancel(Job.to_group, ["TERM"], "sh", "-c", script)
    expect(result, 143, ["teardown finished"], ["interrupted by SIGTERM", CLEAN])


@case
def a_detached_helper_that_keeps_leaving_orphans_is_not_waited_for():
    churn = ": > ready; for i in $(seq 6000); do (true &); sleep 0.005; done; sleep 60"
    script = 'setsid sh -c "$0" & wait'
    status, _, report = cancel(Job.to_group, ["TERM"], "sh", "-c", script, churn)
    assert status == 143 and "none survived" in report[1], report


@case
def a_run_that_began_with_a_signal_ignored_goes_on():
    for send, name in [
        (Job.to_group, "INT"), (Job.typed, "INT"), (Job.typed, "QUIT"), (Job.to_sweeper, "TERM"),
    ]:
        result = cancel(send, [name], *shlex.split(RUNNER), "1", grace="200ms", ignored=name)
        expect(result, 0, ["tests finished", "teardown finished"], [CLEAN])


@case
def an_ignored_signal_reaches_a_suite_that_listens_for_it_once():
    script = '(until [ -s suite ]; do sleep 0.01; done; : > done) & exec "$@"'
    command = ["sh", "-c", script, "listener", *LISTENER]
    result = cancel(Job.to_sweeper, ["INT"], *command, grace="200ms", ignored="INT")
    expect(result, 5, [], [CLEAN])
    assert Path("suite").read_text() == "INT\n" and Path("worker").read_text() == ""


@case
def a_signal_that_was_not_ignored_still_interrupts():
    command = [*shlex.split(RUNNER), "60", "TERM"]
    result = cancel(Job.to_group, ["QUIT", "TERM"], *command, ignored="QUIT")
    expect(result, 1, ["teardown finished"], ["interrupted by SIGTERM", CLEAN])
