#!/usr/bin/env python3
"""With --keep, a helper outlives the sweep, and the report names it."""
import os
import signal
import time
from pathlib import Path

from harness import (
    HELPER, PROGRAM, case, expect_alive_then_kill, expect_fate, is_locked, start_sweep, sweep,
    sweep_bulky, wait_for_file,
)


@case
def a_kept_helper_is_not_waited_for_and_fails_nothing():
    options = ["--keep", "plain a", "--fail-on", "stragglers", "--settle", "5m"]
    result = sweep(*options, "sh", "-c", f"{HELPER} plain a; echo passed")
    expect_alive_then_kill("a")
    assert result.returncode == 0 and result.stdout == "passed\n", result
    assert "no marked stragglers found\nsweep: 1 process kept\nsweep:   pid " in result.stderr, result


@case
def an_interrupted_run_keeps_it_too_and_waits_for_it_only_if_its_group_was_signaled():
    for send, grace in [(os.kill, 300), (os.killpg, 2)]:
        name = send.__name__
        Path("suite.sh").write_text(f"""
            exec 9> {name}; flock 9
            trap '' TERM; sleep 60 2> /dev/null &
            trap - TERM; echo $! >&9; exec 9>&-
            {HELPER} plain {name}.leak; : > {name}.ready; exec sleep 50
        """)
        options = ["--keep", "sleep 60", "-g", f"{grace}s"]
        run = start_sweep(*options, "sh", "suite.sh", start_new_session=True)
        wait_for_file(f"{name}.ready")
        sent_at = time.monotonic()
        send(run.pid, signal.SIGTERM)
        report = run.communicate()[1]
        expect_alive_then_kill(name)
        assert run.returncode == 143, report
        assert (time.monotonic() - sent_at >= grace) == (send == os.killpg), report
        expect_fate(report, name, "kept: sleep 60")
        expect_fate(report, f"{name}.leak", "exited when asked")


@case
def an_interrupted_suite_that_matches_is_still_asked_to_exit():
    signal.signal(signal.SIGINT, signal.SIG_DFL)
    script = f"{HELPER} plain a; trap '' INT; trap 'exit 4' TERM; mkfifo p; : > ready; read a <> p"
    run = start_sweep("--keep", "plain a", "--grace", "700ms", "sh", "-c", script)
    wait_for_file("ready")
    run.send_signal(signal.SIGINT)
    report = run.communicate()[1]
    expect_alive_then_kill("a")
    assert run.returncode == 4 and "exited when asked: sh -c" in report, report
    assert "1 process kept" in report, report


@case
def only_the_command_line_counts_and_it_is_matched_literally():
    options = "--keep Plain --keep plain* --keep p.ain --fail-on stragglers".split()
    result = sweep(*options, "--keep", "plain a ", "sh", "-c", f"ROLE=Plain {HELPER} plain a")
    assert result.returncode == 123 and "plain a\nsweep: FAILED" in result.stderr, result
    expect_fate(result.stderr, "a", "exited when asked")


@case
def an_empty_text_starts_no_suite():
    Path("r.json").write_text("old")
    result = sweep("--report", "r.json", "--keep", "cached", "--keep", "", "sh", "-c", "echo ran")
    assert Path("r.json").read_text() == "old"
    assert result.returncode == 125 and not result.stdout and "--keep" in result.stderr, result


@case
def a_text_can_be_any_bytes_at_the_end_of_a_megabyte():
    arguments = ["x" * 100_000] * 10 + ["--role", b"\xff\n "]
    script = f'{HELPER} plain a "$@"'
    report = sweep("--keep", b"--role \xff\n ", "sh", "-c", script, "sh", *arguments).stderr
    expect_alive_then_kill("a")
    expect_fate(report, "a", "kept")
    assert "...\nsweep: note: " in report, report


@case
def a_kept_helpers_child_is_swept():
    Path("daemon.sh").write_text("""
        exec > /dev/null 2>&1 9> a; flock 9; echo $$ >&9; mkfifo never
        sleep 9 9>&-
        read line <> never
    """)
    script = "setsid sh daemon.sh --role cache & until [ -e never ]; do sleep 0.01; done; sleep 0.4"
    result = sweep("--keep", "role cache", "--fail-on", "survivors", "sh", "-c", script)
    expect_alive_then_kill("a")
    assert result.returncode == 0, result
    assert "exited when asked: sleep 9\nsweep: 1 process kept\n" in result.stderr, result


@case
def a_helper_that_is_slow_to_start_its_program_or_has_no_main_thread_is_kept():
    script = f"{HELPER} headless a; {HELPER} bulky-starter b"
    options = ["--keep", "headless", "--keep", "bulky-starter", "--keep", "sleep 60"]
    report = sweep_bulky(script, ["a", "b"], *options)
    expect_alive_then_kill("a", "b")
    expect_fate(report, "a", "kept")
    expect_fate(report, "b", "kept")


@case
def an_outer_run_goes_by_its_own_options():
    report = sweep(PROGRAM, "--keep", "plain a", "sh", "-c", f"{HELPER} plain a").stderr
    assert not is_locked("a")
    inner, outer, _ = report.split("slip past")
    expect_fate(inner, "a", "kept")
    expect_fate(outer, "a", "exited when asked")
