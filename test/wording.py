#!/usr/bin/env python3
"""What whole runs print, word for word, with N for each process's number."""
import json
import os
import re
import signal
from pathlib import Path

from harness import PROGRAM, case, sweep

NOTE = "note: a process that wiped or overwrote its environment, or hides it, can slip past"
FAILED = "FAILED: the suite left processes behind"
IDLE = "mkfifo never; : > ready; read line <> never"


def lines_of(printed):
    printed = re.sub(r"SWEEP_RUN_\w+", "MARKER", re.sub(r"pid \d+", "pid N", printed))
    assert all(line.startswith("sweep: ") for line in printed.splitlines()), printed
    return [line.removeprefix("sweep: ") for line in printed.splitlines()]


def run_suite(script, *options):
    """Returns the run and its file. What the file lists as still running is, and is then killed."""
    Path("suite.sh").write_text(script)
    env = {name: value for name, value in os.environ.items() if not name.startswith("SWEEP_RUN_")}
    result = sweep("--report", "r.json", *options, "sh", "suite.sh", input="started\n", env=env)
    saved = json.loads(Path("r.json").read_text())
    survivors = [one for one in saved["stragglers"] if one["fate"] == "survived"]
    for one in saved["left_running"] + survivors:
        os.kill(one["pid"], signal.SIGKILL)
    return result, saved


def run_with_helper(on_term, *options, then=""):
    """Runs a suite that leaves an idle shell behind, which runs `on_term` if it's asked to exit."""
    Path("helper.sh").write_text(f"trap '{on_term}' TERM; {IDLE}")
    start = "setsid sh helper.sh 2> /dev/null & until [ -e ready ]; do sleep 0.02; done; sleep 0.2"
    return run_suite(f"{start}; {then}", *options)


def expect(run, status, lines, fates, output="", gave_up=False):
    result, saved = run
    assert (result.returncode, result.stdout) == (status, output), result
    assert lines_of(result.stderr) == [*lines, NOTE], result
    assert [one["fate"] for one in saved["stragglers"]] == fates, saved
    assert saved["gave_up"] == gave_up, saved


@case
def a_missing_command_is_named_and_quoted_unless_it_is_a_plain_word():
    for command, shown in [("no-such-suite", "no-such-suite"), ("no such", '"no such"')]:
        result = sweep(command, "-v")
        assert (result.returncode, result.stdout) == (127, ""), result
        assert result.stderr == f"sweep: {shown}: command not found\n", result


@case
def a_suite_that_was_killed_keeps_its_status_though_its_leak_fails_the_run():
    script = "trap '' TERM; setsid sleep 60 > /dev/null 2>&1 & cat; sleep 0.4; kill -KILL $$"
    run = run_suite(script, "--grace", "200ms", "--fail-on", "stragglers")
    lines = ["1 straggler found, none survived", "  pid N killed: sleep 60", FAILED]
    expect(run, 137, lines, output="started\n", fates=["killed"])


@case
def the_marker_alone_makes_a_straggler_and_a_mention_of_it_does_not():
    Path("idle.sh").write_text(f"PATH=/usr/bin:/bin; {IDLE}")
    run = run_suite("""
        marker=$(env | grep ^SWEEP_RUN_)
        env -i $marker /bin/sleep 60 > /dev/null 2>&1 &
        env -i "NOTE=$marker" /bin/sh idle.sh $marker > /dev/null 2>&1 &
        until [ -e ready ]; do sleep 0.02; done
        sleep 0.3
    """)
    lines = [
        "1 straggler found, none survived",
        "  pid N exited when asked: /bin/sleep 60",
        "1 other descendant LEFT RUNNING",
        "  pid N has no marker: /bin/sh idle.sh MARKER=1",
    ]
    expect(run, 0, lines, fates=["asked"])


@case
def a_paused_helper_cleans_up_and_the_command_that_it_does_that_with_is_not_listed():
    on_term = "sleep 0.3 && echo cleaned up; exit"
    run = run_with_helper(on_term, "--grace", "30s", then="kill -STOP $!")
    lines = ["1 straggler found, none survived", "  pid N exited when asked: sh helper.sh"]
    expect(run, 0, lines, output="cleaned up\n", fates=["asked"])


@case
def what_a_helper_leaves_as_it_exits_is_listed_after_it():
    run = run_with_helper("setsid sleep 60 & sleep 0.4; exit", "--grace", "30s", then="exit 4")
    lines = [
        "2 stragglers found, none survived",
        "  pid N exited when asked: sh helper.sh",
        "  pid N exited when asked: sleep 60",
    ]
    expect(run, 4, lines, fates=["asked", "asked"])


@case
def a_helper_that_drops_its_marker_when_asked_survives_with_a_warning_and_fails_the_run():
    on_term = "exec env -i /bin/sleep 60 > /dev/null"
    run = run_with_helper(on_term, "--grace", "2s", "--fail-on", "survivors")
    lines = [
        "1 straggler found, 1 SURVIVED",
        "  pid N SURVIVED, as its marker could no longer be confirmed: sh helper.sh",
        "WARNING: the sweep gave up, and more may be running",
        FAILED,
    ]
    expect(run, 123, lines, fates=["survived"], gave_up=True)


@case
def an_inner_run_and_an_outer_one_each_list_their_own_straggler():
    run = run_suite(f"""
        setsid sleep 57 > /dev/null 2>&1 &
        '{PROGRAM}' sh -c 'setsid sleep 58 > /dev/null 2>&1 & sleep 0.4; exit 6' 2> inner
        echo "inner exit $?"
    """)
    found = "1 straggler found, none survived"
    lines = [found, "  pid N exited when asked: sleep 57"]
    expect(run, 0, lines, output="inner exit 6\n", fates=["asked"])
    inner = lines_of(Path("inner").read_text())
    assert inner == [found, "  pid N exited when asked: sleep 58", NOTE], inner


@case
def a_link_in_the_files_place_is_refused_before_the_suite_and_after_it():
    Path("notes").write_text("keep")
    os.symlink("notes", "before.json")
    before = sweep("--report", "before.json", "echo", "ran")
    assert (before.returncode, before.stdout) == (125, ""), before
    refusal = "the report can't be created: before.json: it isn't a regular file"
    assert lines_of(before.stderr) == [refusal], before

    during = sweep("--report", "during.json", "ln", "-s", "notes", "during.json")
    failure = "the report couldn't be written: during.json: it isn't a regular file"
    assert during.returncode == 125 and lines_of(during.stderr)[-2:] == [NOTE, failure], during
    assert Path("before.json").read_text() == Path("during.json").read_text() == "keep"
