#!/usr/bin/env python3
"""Real stragglers are stopped and named, and other real processes are left alone."""
import os
import subprocess
from pathlib import Path

from harness import (
    HELPER, PROGRAM, case, expect_alive_then_kill, expect_fate, is_locked, start_sweep, sweep,
    sweep_bulky, wait_for_file,
)


@case
def a_clean_run_still_admits_its_blind_spot():
    report = sweep("true").stderr.splitlines()
    assert report[0] == "sweep: no marked stragglers found" and "slip past" in report[-1], report


@case
def detached_helpers_get_to_clean_up_even_if_paused():
    script = f"{HELPER} plain a; {HELPER} tidy b; {HELPER} tidy c; kill -STOP $(cat c); exit 3"
    result = sweep("--grace", "30s", "sh", "-c", script)
    assert result.returncode == 3 and "3 stragglers found, none survived" in result.stderr, result
    for name in "abc":
        assert not is_locked(name)
        expect_fate(result.stderr, name, "exited when asked")
    assert "helper.py plain a" in result.stderr, result
    assert os.path.exists("b.cleaned") and os.path.exists("c.cleaned")


@case
def a_helper_can_wait_for_another_to_vanish_as_it_cleans_up():
    Path("watcher.sh").write_text("""
        trap 'while kill -0 $(cat a); do sleep 0.01; done; : > cleaned; exit' TERM
        : > ready
        sleep 60 & wait
    """)
    script = f"{HELPER} plain a; sh watcher.sh & until [ -e ready ]; do sleep 0.01; done"
    report = sweep("-g", "10s", "sh", "-c", script).stderr
    assert os.path.exists("cleaned"), report


@case
def stubborn_helpers_are_killed_even_with_no_main_thread():
    result = sweep("-g", "200ms", "sh", "-c", f"{HELPER} stubborn a; {HELPER} headless b; sleep 0.2")
    assert result.returncode == 0, result
    for name in "ab":
        assert not is_locked(name), result
        expect_fate(result.stderr, name, "killed")


@case
def a_process_spawned_during_the_sweep_is_found():
    report = sweep("sh", "-c", f"{HELPER} spawner a").stderr
    assert not is_locked("a") and "exited when asked: sleep 60" in report, report


@case
def a_helper_that_is_slow_to_start_its_program_is_stopped():
    report = sweep_bulky(f"{HELPER} bulky-starter a", ["a"])
    assert not is_locked("a"), report
    expect_fate(report, "a", "exited when asked")


@case
def a_helper_that_is_slow_to_exit_is_waited_for():
    report = sweep_bulky(f"{HELPER} bulky a; kill $(cat a)", ["a"])
    assert not is_locked("a") and "LEFT RUNNING" not in report and "gave up" not in report, report


@case
def a_helper_that_keeps_changing_its_number_is_stopped_or_admitted():
    report = sweep("-g", "100ms", "sh", "-c", f"{HELPER} hopper a").stderr
    has_survived = is_locked("a")
    os.remove("a")  # This tells it to stop.
    assert not has_survived or "more may be running" in report, report


@case
def a_thousand_stragglers_are_all_named():
    # They have to outlast the run, which can take over a minute on a starved machine.
    script = "exec 9> a; flock 9; trap '' TERM; for i in $(seq 1000); do sleep 240 & done"
    report = sweep("-g", "100ms", "sh", "-c", script, timeout=200).stderr
    assert not is_locked("a") and report.count(" killed: ") == 1000, report[:1000]


@case
def a_helper_that_drops_the_marker_is_not_killed_but_admitted():
    result = sweep("-g", "2s", "sh", "-c", f"{HELPER} wiper a")
    expect_alive_then_kill("a")
    assert result.returncode == 0 and "1 SURVIVED" in result.stderr, result
    expect_fate(result.stderr, "a", "SURVIVED")
    assert "LEFT RUNNING" not in result.stderr, result


@case
def near_misses_are_left_alone():
    script = f"""
        marker=$(env | grep ^SWEEP_RUN_ | grep -vxF "$OUTER")
        env -i {HELPER} plain in_arguments "$marker"
        env -i "NOTE=$marker" {HELPER} plain in_value
        env -i "X$marker" {HELPER} plain longer_name
        env -i "$marker"0 {HELPER} plain longer_value
        env -i "$marker" {HELPER} plain exact
    """
    outer = "\n".join(f"{name}=1" for name in os.environ if name.startswith("SWEEP_RUN_"))
    report = sweep("sh", "-c", script, env=dict(os.environ, OUTER=outer)).stderr
    expect_alive_then_kill("in_arguments", "in_value", "longer_name", "longer_value")
    assert not is_locked("exact") and "1 straggler found" in report, report
    assert "4 other descendants LEFT RUNNING" in report, report
    expect_fate(report, "in_arguments", "has no marker")


@case
def a_suite_that_leads_a_group_takes_no_unmarked_member_with_it():
    script = "exec 9> a; flock 9; env -i sleep 60 > /dev/null 2>&1 & echo $! >&9; sleep 0.5"
    report = sweep("setsid", "sh", "-c", script).stderr
    expect_alive_then_kill("a")
    expect_fate(report, "a", "has no marker")


@case
def neighboring_runs_sweep_only_their_own():
    def start(name):
        script = f"{HELPER} plain {name}; touch {name}.ready; read line"
        return start_sweep("sh", "-c", script, stdin=subprocess.PIPE)

    runs = {name: start(name) for name in "abc"}
    for name in runs:
        wait_for_file(f"{name}.ready")
    for name, run in runs.items():
        assert is_locked(name)
        report = run.communicate("\n")[1]
        assert not is_locked(name) and "1 straggler found" in report, report


@case
def an_inner_run_spares_the_outer_runs_helpers():
    script = f'{HELPER} plain outer; "$0" {HELPER} plain inner 2> inner.report'
    report = sweep("sh", "-c", script, PROGRAM).stderr
    expect_fate(report, "outer", "exited when asked")
    expect_fate(Path("inner.report").read_text(), "inner", "exited when asked")


@case
def an_outer_run_sweeps_up_after_an_inner_one_that_was_killed():
    report = sweep(PROGRAM, "sh", "-c", f"{HELPER} plain a; kill -KILL $PPID").stderr
    assert not is_locked("a")
    expect_fate(report, "a", "exited when asked")
