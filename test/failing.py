#!/usr/bin/env python3
"""With --fail-on, a leak fails a run that would have passed."""
from harness import HELPER, Job, case, expect_alive_then_kill, sweep

FAILED = "sweep: FAILED: the suite left processes behind"


@case
def a_straggler_that_was_stopped_fails_only_the_stricter_level():
    for level, code, status in [("survivors", 0, 0), ("stragglers", 0, 123), ("stragglers", 3, 3)]:
        script = f"{HELPER} stubborn a; exit {code}"
        result = sweep("--fail-on", level, "--grace", "300ms", "sh", "-c", script)
        assert result.returncode == status and "killed" in result.stderr, result
        assert (result.stderr.splitlines()[-2] == FAILED) == (level == "stragglers"), result


@case
def a_descendant_that_is_left_running_fails_both_levels():
    for level in ["survivors", "stragglers"]:
        result = sweep("--fail-on", level, "sh", "-c", f"env -i {HELPER} plain {level}")
        expect_alive_then_kill(level)
        assert result.returncode == 123 and result.stderr.splitlines()[-2] == FAILED, result


@case
def an_interrupted_suite_is_no_leak_but_its_helper_is():
    for helper, status in [(":", 0), (f"{HELPER} plain a", 123)]:
        script = f"""
            {helper}; trap '' INT; trap 'exit 0' TERM
            mkfifo never{status}; : > ready; read line <> never{status}
        """
        options = ["--fail-on", "stragglers", "--grace", "700ms"]
        job = Job(*options, "sh", "-c", script, has_session=False)
        job.to_sweeper("INT")
        report = job.finish()
        assert job.status == status and "exited when asked: sh -c" in report, report
        assert (FAILED in report) == (status == 123), report
