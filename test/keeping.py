#!/usr/bin/env python3
"""With --keep, a helper outlives the sweep, and the report names it."""
import contextlib
import json
import os
import shlex
import signal
import sys
import time
from pathlib import Path

from harness import (
    HELPER, PROGRAM, Job, case, expect_alive_then_kill, expect_fate, is_locked, sweep, sweep_bulky,
)

BUSY = "i=0; while [ $i -lt 6000 ]; do i=$((i+1)); sleep 0.01; done"
EXECING = "[ $1 -lt 60000 ] && exec sh cached.sh $(($1+1))"
KEEP_BUSY = ["--keep", "cached", "--keep", "sleep 0.01"]


def outcomes(daemon, copies, *options, then="sleep .3", prefix="", env=None):
    """Yields the reports of two seconds of runs that start copies of a daemon, as `sh cached.sh 0`.

    Each also says how many of the copies it kept, as `daemons_kept`.
    """
    Path("cached.sh").write_text(daemon)
    start = f"{prefix} setsid sh cached.sh 0 > /dev/null 2>&1 & echo $!;"
    until = time.monotonic() + 2
    while time.monotonic() < until:
        suite = ["sh", "-c", start * copies + then]
        result = sweep("--report=r.json", "--fail-on=stragglers", *options, *suite, env=env)
        daemons = [int(pid) for pid in result.stdout.split()]
        report = json.loads(Path("r.json").read_text())
        for pid in daemons:
            for kill in [os.kill, os.killpg]:  # On a starved machine it may have no group yet.
                with contextlib.suppress(ProcessLookupError):
                    kill(pid, signal.SIGKILL)
        daemons_kept = sum(one["pid"] in daemons for one in report["kept"])
        yield dict(report, daemons_kept=daemons_kept)


@case
def a_kept_helper_is_not_waited_for_and_fails_nothing():
    options = ["--keep", "plain a", "--fail-on", "stragglers", "--settle", "5m"]
    result = sweep(*options, "sh", "-c", f"{HELPER} plain a; echo passed")
    expect_alive_then_kill("a")
    assert result.returncode == 0 and result.stdout == "passed\n", result
    assert "no marked stragglers found\nsweep: 1 process kept\nsweep:   pid " in result.stderr, result


@case
def an_interrupted_run_keeps_a_helper_and_waits_for_it_only_if_its_group_was_signaled():
    for send, grace in [(Job.to_sweeper, 300), (Job.to_group, 2)]:
        name = send.__name__
        Path("suite.sh").write_text(f"""
            exec 9> {name}; flock 9
            trap '' TERM; sleep 60 2> /dev/null &
            trap - TERM; echo $! >&9; exec 9>&-
            {HELPER} plain {name}.leak; : > ready; exec sleep 50
        """)
        job = Job("--keep", "sleep 60", "-g", f"{grace}s", "sh", "suite.sh")
        sent_at = time.monotonic()
        send(job, "TERM")
        report = job.finish()
        expect_alive_then_kill(name)
        assert job.status == 143, report
        assert (time.monotonic() - sent_at >= grace) == (send == Job.to_group), report
        expect_fate(report, name, "kept: sleep 60")
        expect_fate(report, f"{name}.leak", "exited when asked")


@case
def an_interrupted_suite_that_matches_is_still_asked_to_exit():
    script = f"{HELPER} plain a; trap '' INT; trap 'exit 4' TERM; mkfifo p; : > ready; read a <> p"
    job = Job("--keep", "plain a", "--grace", "700ms", "sh", "-c", script, has_session=False)
    job.to_sweeper("INT")
    report = job.finish()
    expect_alive_then_kill("a")
    assert job.status == 4 and "exited when asked: sh -c" in report, report
    assert "1 process kept" in report, report


@case
def only_the_command_line_counts_and_it_is_matched_literally():
    options = "--keep Plain --keep plain* --keep p.ain --fail-on stragglers".split()
    result = sweep(*options, "--keep", "plain a ", "sh", "-c", f"ROLE=Plain {HELPER} plain a")
    assert result.returncode == 123 and "plain a\nsweep: FAILED" in result.stderr, result
    expect_fate(result.stderr, "a", "exited when asked")


@case
def an_empty_text_starts_no_suite():
    Path("r.json").write_text("old")
    result = sweep("--report", "r.json", "--keep", "cached", "--keep", "", "sh", "-c", "echo ran")
    assert Path("r.json").read_text() == "old"
    assert result.returncode == 125 and not result.stdout and "--keep" in result.stderr, result


@case
def a_text_can_be_any_bytes_at_the_end_of_a_megabyte():
    arguments = ["x" * 100_000] * 10 + ["--role", b"\xff\n "]
    script = f'{HELPER} plain a "$@"'
    report = sweep("--keep", b"--role \xff\n ", "sh", "-c", script, "sh", *arguments).stderr
    expect_alive_then_kill("a")
    expect_fate(report, "a", "kept")
    assert "...\nsweep: note: " in report, report


@case
def a_kept_helpers_child_is_swept():
    Path("daemon.sh").write_text("""
        exec > /dev/null 2>&1 9> a; flock 9; echo $$ >&9; mkfifo never
        sleep 9 9>&-
        read line <> never
    """)
    script = "setsid sh daemon.sh --role cache & until [ -e never ]; do sleep 0.01; done; sleep 0.4"
    result = sweep("--keep", "role cache", "--fail-on", "survivors", "sh", "-c", script)
    expect_alive_then_kill("a")
    assert result.returncode == 0, result
    assert "exited when asked: sleep 9\nsweep: 1 process kept\n" in result.stderr, result


@case
def busy_daemons_whose_processes_all_match_fail_nothing():
    # These workers' children linger as they exit, while Linux removes their watches.
    Path("cached.py").write_text("""if True:
        import ctypes, os, time
        libc, until = ctypes.CDLL(None), time.monotonic() + 60
        for _ in range(3):
            os.fork()
        while time.monotonic() < until:
            if os.fork() == 0:
                libc.inotify_add_watch(libc.inotify_init(), b".", 1)
                os._exit(0)
            os.wait()
    """)
    for daemon in [BUSY, f"exec {shlex.quote(sys.executable)} cached.py"]:
        for settle in ["0s", "5m"]:
            for report in outcomes(daemon, 3, *KEEP_BUSY, "--settle", settle):
                assert report["status"] == 0 and report["daemons_kept"] == 3, report


@case
def a_busy_daemons_other_child_is_still_swept():
    then = "until [ -e started ]; do sleep 0.02; done; rm started; sleep .3"
    for report in outcomes(f"sleep 60 & : > started; {BUSY}", 1, *KEEP_BUSY, then=then):
        assert [one["command"] for one in report["stragglers"]] == ["sleep 60"], report
        assert report["status"] == 123 and report["daemons_kept"] == 1, report
        assert not report["gave_up"] and not report["left_running"], report


@case
def a_busy_daemon_does_not_hide_a_straggler_that_keeps_changing_its_number():
    for report in outcomes(BUSY, 3, *KEEP_BUSY, "-g100ms", then=f"{HELPER} hopper a"):
        has_survived = is_locked("a")
        os.remove("a")  # This tells it to stop.
        assert report["status"] == 123 and (report["gave_up"] or not has_survived), report


@case
def a_helper_that_keeps_starting_a_program_is_kept():
    # An environment this large takes several reads, and the marker comes at its end.
    for size in [0, 100_000]:
        env = dict(os.environ, **{f"BULK{n}": "x" * size for n in range(10)})
        for report in outcomes(EXECING, 3, "--keep", "cached", then="sleep .1", env=env):
            assert report["status"] == 0 and report["daemons_kept"] == 3, report


@case
def an_unmarked_helper_that_keeps_starting_a_program_is_left_running_though_it_matches():
    for report in outcomes(EXECING, 3, "--keep", "cached", prefix="env -i"):
        assert report["status"] == 123 and len(report["left_running"]) == 3, report
        assert not report["gave_up"] and not report["stragglers"], report


@case
def a_helper_that_is_slow_to_start_its_program_or_has_no_main_thread_is_kept():
    script = f"{HELPER} headless a; {HELPER} bulky-starter b"
    options = ["--keep", "headless", "--keep", "bulky-starter", "--keep", "sleep 60"]
    report = sweep_bulky(script, ["a", "b"], *options)
    expect_alive_then_kill("a", "b")
    expect_fate(report, "a", "kept")
    expect_fate(report, "b", "kept")


@case
def an_outer_run_goes_by_its_own_options():
    report = sweep(PROGRAM, "--keep", "plain a", "sh", "-c", f"{HELPER} plain a").stderr
    assert not is_locked("a")
    inner, outer, _ = report.split("slip past")
    expect_fate(inner, "a", "kept")
    expect_fate(outer, "a", "exited when asked")
