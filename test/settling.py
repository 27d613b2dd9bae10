#!/usr/bin/env python3
"""With --settle, processes get time to exit by themselves before the sweep."""
import os
import signal
import time
from pathlib import Path

from harness import (
    HELPER, case, expect_alive_then_kill, expect_fate, is_locked, start_sweep, sweep, wait_for_file,
)

for inherited in [signal.SIGINT, signal.SIGHUP, signal.SIGQUIT]:
    signal.signal(inherited, signal.SIG_DFL)


def start_settling(script, **options):
    """Returns once the suite is gone, with a wait that would outlast its helpers."""
    script += "\n(while kill -0 $$ 2> /dev/null; do sleep 0.01; done; : > ended) &"
    run = start_sweep(
        "--settle", "5m", "-g", "30s", "sh", "-c", script, start_new_session=True, **options
    )
    wait_for_file("ended")
    os.remove("ended")
    time.sleep(0.2)
    return run


@case
def detached_processes_and_their_successors_are_waited_for():
    script = "setsid sh -c 'sleep 0.6; (sleep 0.6; echo flushed) &' & echo passed"
    result = sweep("--fail-on", "stragglers", "--settle", "5m", "sh", "-c", script)
    assert result.returncode == 0 and result.stdout == "passed\nflushed\n", result
    assert "no marked stragglers found" in result.stderr, result


@case
def an_unmarked_descendant_is_not_waited_for():
    report = sweep("--settle", "5m", "sh", "-c", f"env -i {HELPER} plain a").stderr
    expect_alive_then_kill("a")
    expect_fate(report, "a", "has no marker")


@case
def a_helper_that_keeps_changing_its_number_is_waited_for():
    run = start_settling(f"{HELPER} hopper a")
    time.sleep(1)
    was_left_alone = is_locked("a") and run.poll() is None
    os.remove("a")  # This tells it to stop.
    report = run.communicate()[1]
    assert was_left_alone and "no marked stragglers found" in report, report


@case
def an_interruption_ends_the_wait_and_leaves_the_status_alone():
    for number in [signal.SIGINT, signal.SIGTERM, signal.SIGHUP, signal.SIGQUIT]:
        for send in [os.kill, os.killpg]:
            name = f"{number.name}-{send.__name__}"
            run = start_settling(f"{HELPER} plain {name}")
            send(run.pid, number)
            report = run.communicate()[1]
            assert run.returncode == 0 and f"interrupted by {number.name}" in report, report
            expect_fate(report, name, "exited when asked")


@case
def a_flood_of_other_signals_does_not_end_it():
    run = start_settling(
        f"{HELPER} plain a", preexec_fn=lambda: signal.signal(signal.SIGINT, signal.SIG_IGN)
    )
    end = time.monotonic() + 1
    while time.monotonic() < end:
        for number in [signal.SIGINT, signal.SIGUSR1, signal.SIGUSR2, signal.SIGALRM]:
            os.killpg(run.pid, number)
    expect_alive_then_kill("a")
    report = run.communicate()[1]
    assert run.returncode == 0 and report.startswith("sweep: no marked stragglers"), report


@case
def an_interrupted_group_still_gets_to_finish_its_teardown():
    Path("worker.sh").write_text("""
        trap 'trap - TERM; sleep 0.5 && : > cleaned; exit' TERM
        sleep 60 & : > ready; wait
    """)
    run = start_settling("sh worker.sh &")
    wait_for_file("ready")
    os.killpg(run.pid, signal.SIGTERM)
    report = run.communicate()[1]
    assert os.path.exists("cleaned") and "no marked stragglers found" in report, report
