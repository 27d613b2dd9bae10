#!/usr/bin/env python3
"""With --settle, processes get time to exit by themselves before the sweep."""
import os
import time
from pathlib import Path

from harness import (
    HELPER, INTERRUPTIONS, USER_SIGNALS, Job, case, expect_alive_then_kill, expect_fate, is_locked,
    sweep, wait_for_file,
)


def settling_job(script, **options):
    """Returns a job whose suite is gone, in a wait that would outlast its helpers."""
    script += "\n(while kill -0 $$ 2> /dev/null; do sleep 0.01; done; : > ready) &"
    job = Job("--settle", "5m", "-g", "30s", "sh", "-c", script, **options)
    time.sleep(0.2)
    return job


@case
def detached_processes_and_their_successors_are_waited_for():
    script = "setsid sh -c 'sleep 0.6; (sleep 0.6; echo flushed) &' & echo passed"
    result = sweep("--fail-on", "stragglers", "--settle", "5m", "sh", "-c", script)
    assert result.returncode == 0 and result.stdout == "passed\nflushed\n", result
    assert "no marked stragglers found" in result.stderr, result


@case
def an_unmarked_descendant_is_not_waited_for():
    report = sweep("--settle", "5m", "sh", "-c", f"env -i {HELPER} plain a").stderr
    expect_alive_then_kill("a")
    expect_fate(report, "a", "has no marker")


@case
def a_helper_that_keeps_changing_its_number_is_waited_for():
    job = settling_job(f"{HELPER} hopper a")
    time.sleep(1)
    was_left_alone = is_locked("a") and job.run.poll() is None
    os.remove("a")  # This tells it to stop.
    report = job.finish()
    assert was_left_alone and "no marked stragglers found" in report, report


@case
def an_interruption_ends_the_settling_and_leaves_the_status_alone():
    for name in INTERRUPTIONS:
        for send in [Job.to_sweeper, Job.to_group]:
            helper = f"{name}-{send.__name__}"
            job = settling_job(f"{HELPER} plain {helper}")
            send(job, name)
            report = job.finish()
            assert job.status == 0 and f"interrupted by SIG{name}" in report, report
            expect_fate(report, helper, "exited when asked")


@case
def a_flood_of_signals_that_are_not_interruptions_does_not_end_the_settling():
    job = settling_job(f"{HELPER} plain a", ignored="INT")
    end = time.monotonic() + 1
    while time.monotonic() < end:
        for name in ["INT", *USER_SIGNALS]:
            job.to_group(name)
    expect_alive_then_kill("a")
    report = job.finish()
    assert job.status == 0 and report.startswith("sweep: no marked stragglers"), report


@case
def an_interrupted_group_still_gets_to_finish_its_teardown():
    Path("worker.sh").write_text("""
        trap 'trap - TERM; sleep 0.5 && : > cleaned; exit' TERM
        sleep 60 & : > trapped; wait
    """)
    job = settling_job("sh worker.sh &")
    wait_for_file("trapped")
    job.to_group("TERM")
    report = job.finish()
    assert os.path.exists("cleaned") and "no marked stragglers found" in report, report
