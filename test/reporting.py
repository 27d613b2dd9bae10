#!/usr/bin/env python3
"""The --report file, the printed report and the exit status agree."""
import json
import os
import resource
import signal
import subprocess
import time
from pathlib import Path

from harness import HELPER, PROGRAM, Job, case, start_sweep, sweep

FATES = {"exited": "exited by itself", "asked": "exited when asked", "killed": "killed"}


def saved():
    return json.loads(Path("r.json").read_text(encoding="utf-8"))


def reported(*arguments, interruption=None):
    """Returns a run's file, once it has been checked against what the run printed and returned."""
    arguments = ["--report", "r.json", *arguments]
    if interruption:
        job = Job(*arguments, has_session=False, encoding="utf-8")
        time.sleep(0.6)
        job.to_sweeper(interruption)
        run = job.run
    else:
        run = start_sweep(*arguments, encoding="utf-8")
    lines = [line.removeprefix("sweep: ") for line in run.communicate()[1].split("\n")[:-1]]
    report = saved()
    assert report["status"] == (run.returncode if run.returncode >= 0 else 128 - run.returncode)
    if report["interrupted"]:
        assert lines.pop(0) == f"interrupted by {report['interrupted']}", lines
    for index, one in enumerate(report["stragglers"]):
        labels = "".join(f" [{name}={value}]" for name, value in one["labels"].items())
        line = f"  pid {one['pid']} {FATES[one['fate']]}: {one['command']}{labels}"
        assert lines[index + 1] == line, (lines[index + 1], line)
    for index, one in enumerate(report["kept"], len(report["stragglers"]) + 2):
        assert lines[index] == f"  pid {one['pid']} kept: {one['command']}", lines
        assert sorted(one) == ["command", "pid"], one
    for one in report["left_running"]:
        assert f"  pid {one['pid']} has no marker: {one['command']}" in lines, lines
    listed = report["stragglers"] + report["kept"] + report["left_running"]
    assert sum(line.startswith("  pid ") for line in lines) == len(listed), lines
    assert report["failed"] == (lines[-2] == "FAILED: the suite left processes behind"), lines
    assert report["gave_up"] == any(line.startswith("WARNING") for line in lines), lines
    assert lines[-1] == f"note: {report['note']}", lines
    return report


def limit_file_size():
    resource.setrlimit(resource.RLIMIT_FSIZE, (50, 50))


def summary(report):
    return [report[key] for key in ["suite_status", "status", "interrupted", "failed", "gave_up"]]


def stragglers(report):
    return [(one["fate"], one["command"], one["labels"]) for one in report["stragglers"]]


@case
def the_file_records_a_run_with_fail_on_label_and_settle():
    Path("r.json").write_text("{}")
    script = """
        test -e r.json && exit 9
        unset TEST
        TEST='say "hi"\n\\' TOKEN=secret setsid sleep 58 &
        sleep 0.1
        (trap '' TERM; exec sleep 59) &
        env -i TEST=wiped /bin/sleep 54 > /dev/null 2>&1 &
        sleep 0.4
        exit 3
    """
    options = "--fail-on stragglers --label TEST --settle 200ms --grace 500ms"
    report = reported(*options.split(), "sh", "-c", script)
    [left] = report["left_running"]
    os.kill(left["pid"], signal.SIGKILL)
    assert summary(report) == [3, 3, None, True, False] and left["command"] == "/bin/sleep 54"
    assert stragglers(report) == [
        ("asked", "sleep 58", {"TEST": 'say "hi"\ufffd\\'}), ("killed", "sleep 59", {}),
    ], report


@case
def kept_processes_are_listed_once_each_and_oldest_first():
    Path("suite.sh").write_text("""
        export TEST=login
        setsid sleep 21 2> /dev/null &
        sleep 0.1
        sleep 22 2> /dev/null &
        sleep 9 &
        env -i /bin/sleep 54 2> /dev/null &
        sleep 0.4
    """)
    options = [f"--keep={text}" for text in ["p 22", "sleep 21", "/bin/sleep", "21"]]
    report = reported(*options, "--label", "TEST", "--fail-on", "survivors", "sh", "suite.sh")
    for one in report["kept"] + report["left_running"]:
        os.kill(one["pid"], signal.SIGKILL)
    assert summary(report) == [0, 123, None, True, False], report
    assert stragglers(report) == [("asked", "sleep 9", {"TEST": "login"})], report
    assert [one["command"] for one in report["kept"]] == ["sleep 21", "sleep 22"], report
    assert [one["command"] for one in report["left_running"]] == ["/bin/sleep 54"], report


@case
def the_file_has_a_list_of_kept_processes_even_without_the_keep_option():
    report = reported("sh", "-c", "exit 3")
    assert report["status"] == 3 and report["kept"] == [], report


@case
def a_leak_changes_the_status_but_not_the_suites():
    report = reported("--fail-on", "stragglers", "sh", "-c", f"{HELPER} plain a; echo no > r.json")
    assert summary(report) == [0, 123, None, True, False], report


@case
def an_interruption_of_the_settling_is_recorded():
    script = "setsid sleep 20 & : > ready"
    report = reported("--settle", "30s", "sh", "-c", script, interruption="TERM")
    assert summary(report) == [0, 0, "SIGTERM", False, False], report
    assert stragglers(report) == [("asked", "sleep 20", {})], report


@case
def an_interrupted_suite_is_listed_but_fails_nothing():
    Path("suite.sh").write_text("trap '' INT; trap 'exit 0' TERM; mkfifo p; : > ready; read a <> p")
    options = "--fail-on stragglers --settle 30s --grace 700ms"
    report = reported(*options.split(), "sh", "suite.sh", interruption="INT")
    assert summary(report) == [0, 0, "SIGINT", False, False], report
    assert stragglers(report) == [("asked", "sh suite.sh", {})], report


@case
def a_sweeper_that_dies_of_ctrl_c_writes_the_file_first():
    report = reported("sh", "-c", ": > ready; exec sleep 60", interruption="INT")
    assert summary(report) == [130, 130, "SIGINT", False, False], report


@case
def any_bytes_come_out_as_they_are_printed():
    codes = [*range(1, 0x100), *range(0x2000, 0x2070), 0x61C, 0xFEFF, 0xFFFF, 0xE0001, 0x10FE80]
    data = "".join(map(chr, codes)).encode() + bytes(range(128, 256)) + b"\xed\xa0\x80\x1b[31m"
    values = {b"V%d" % at: data[at:at + 60] for at in range(0, len(data), 50)}
    options = [word for name in values for word in [b"--label", name]]
    suite = f"{HELPER} plain a \"$0\""
    variables = [name + b"=" + value for name, value in values.items()]
    report = reported(*options, "env", *variables, "sh", "-c", suite, b'"\\\n\xff')
    assert len(report["stragglers"][0]["labels"]) == len(values), report


@case
def the_file_is_written_even_if_standard_error_is_closed():
    subprocess.run(["sh", "-c", '"$0" --report r.json true 2>&-', PROGRAM], check=True)
    assert saved()["status"] == 0
    run = start_sweep("--report", "r.json", "sh", "-c", f"{HELPER} plain a; exit 4")
    run.stderr.close()
    assert run.wait() == 4 and saved()["status"] == 4


@case
def a_bad_file_is_left_alone_and_starts_no_suite():
    Path("notes").write_text("keep")
    os.symlink("notes", "link")
    os.mkdir("folder")
    os.mkfifo("pipe")
    for name in ["missing/r.json", "link", "folder", "pipe", "notes/r.json", "x" * 256]:
        result = sweep("--report", name, "sh", "-c", "echo ran")
        assert result.returncode == 125 and not result.stdout and name in result.stderr, result
    assert sorted(os.listdir()) == ["folder", "link", "notes", "pipe"]
    assert Path("link").read_text() == "keep"


@case
def a_suite_that_did_not_start_has_no_file():
    Path("r.json").write_text("{}")
    assert sweep("--report", "r.json", "no-such-suite").returncode == 127 and not os.listdir()


@case
def a_failure_to_write_replaces_only_a_status_of_0():
    for script, status in [("true", 125), ("exit 4", 4), ("sleep 60 &", 123)]:
        options = "--report r.json --fail-on stragglers"
        result = sweep(*options.split(), "sh", "-c", script, preexec_fn=limit_file_size)
        assert result.returncode == status and "couldn't be written" in result.stderr, result
        assert not os.listdir()


@case
def runs_that_share_the_file_all_pass_and_leave_one_whole_report():
    for round in range(40):
        # Some end together, and some start as others end.
        runs = []
        for _ in range(2 + round % 3):
            runs.append(start_sweep("--report", "r.json", "sleep", ".1"))
            time.sleep(0.01 * max(round - 20, 0))
        printed = [run.communicate()[1] for run in runs]
        assert all(run.returncode == 0 for run in runs), printed
        assert os.listdir() == ["r.json"] and saved()["status"] == 0


@case
def a_run_that_cannot_write_leaves_another_runs_report_but_nothing_else():
    for script, left in [(": > ready", ["r.json"]), ("echo no > r.json; : > ready", [])]:
        job = Job(
            "--report", "r.json", "sh", "-c", f"{script}; read line", has_session=False,
            stdin=subprocess.PIPE, preexec_fn=limit_file_size,
        )
        if left:
            assert sweep("--report", "r.json", "sh", "-c", "exit 4").returncode == 4
        printed = job.finish("\n")
        assert job.status == 125 and os.listdir() == left, printed
        assert not left or saved()["status"] == 4
