#!/usr/bin/env python3
"""The suite runs as it would without the sweeper, and its exit status is passed along."""
import os
import re
import subprocess
import sys
from pathlib import Path

from harness import HELPER, PROGRAM, case, sweep


@case
def exit_status_is_passed_along():
    for code in [0, 1, 2, 42, 255]:
        assert sweep("sh", "-c", f"exit {code}").returncode == code
    assert sweep("sh", "-c", "kill -KILL $$").returncode == 137


@case
def streams_are_the_suites_own():
    result = sweep("sh", "-c", "cat; echo warning >&2", input="a\nb\n")
    assert result.stdout == "a\nb\n" and result.stderr.startswith("warning\n"), result


@case
def arguments_arrive_unchanged():
    words = [b"", b"a b", b"--help", b"--", b"-x", b"\xff\n"]
    command = [PROGRAM, "--", "printf", "%s|", *words]
    output = subprocess.run(command, capture_output=True).stdout
    assert output == b"".join(word + b"|" for word in words), output


@case
def variables_and_descriptors_are_inherited():
    variables = dict(os.environ, COLOR="red", STET_EXAMPLE="blue")
    with open("log", "w") as log:
        script = f'echo "$COLOR $STET_EXAMPLE" >&{log.fileno()}'
        sweep("sh", "-c", script, env=variables, pass_fds=[log.fileno()])
    assert Path("log").read_text() == "red blue\n"


@case
def each_run_adds_a_marker_of_its_own():
    def markers(*command):
        return set(re.findall(r"^SWEEP_RUN_[0-9a-f]{32}=1$", sweep(*command).stdout, re.M))

    first, second, nested = markers("env"), markers("env"), markers(PROGRAM, "env")
    assert len(first - second) == 1 and len(nested - first) == 2, (first, second, nested)


@case
def signals_are_neither_blocked_nor_ignored():
    command = ["grep", "-E", "^Sig(Blk|Ign)", "/proc/self/status"]
    assert sweep(*command).stdout == subprocess.check_output(command, text=True)


@case
def a_daemon_that_the_suite_stops_leaves_no_zombie():
    script = f"{HELPER} plain a; kill $(cat a); while kill -0 $(cat a); do sleep 0.01; done; exit 5"
    result = sweep("sh", "-c", script)
    assert result.returncode == 5 and "no marked stragglers" in result.stderr, result


@case
def daemons_that_the_suite_stops_a_moment_apart_leave_no_zombies():
    Path("teardown.py").write_text("""if True:
        import os, signal, subprocess, sys, time
        start = "for i in 1 2 3; do setsid sleep 60 > /dev/null & echo $!; done"
        for round in range(60):
            pids = [int(pid) for pid in subprocess.check_output(start, shell=True).split()]
            time.sleep(0.02)
            for pid in pids:
                os.kill(pid, signal.SIGTERM)
                until = time.perf_counter() + round % 10 * 0.0001
                while time.perf_counter() < until:
                    pass
            until = time.monotonic() + 10
            while any(os.path.exists(f"/proc/{pid}") for pid in pids):
                if time.monotonic() > until:
                    sys.exit("a stopped daemon is still there")
                time.sleep(0.005)
    """)
    result = sweep("--fail-on", "stragglers", sys.executable, "teardown.py")
    assert result.returncode == 0 and "no marked stragglers" in result.stderr, result


@case
def a_bad_command_or_option_has_its_own_status_and_message():
    Path("notes").write_text("words")
    for arguments, code, message in [
        (["no-such-suite"], 127, "command not found"),
        (["./notes"], 126, "permission denied"),
        ([], 125, "COMMAND"),
        (["--grace", "soon", "true"], 125, "--grace"),
        (["--grace=-1s", "true"], 125, "--grace"),
        (["--fail-on", "leaks", "true"], 125, "--fail-on"),
        (["--label", "", "true"], 125, "--label"),
        (["--label", "A=b", "true"], 125, "--label"),
        (["--settle", "soon", "true"], 125, "--settle"),
        (["--settle=-1s", "true"], 125, "--settle"),
        (["--nonsense", "true"], 125, "unknown option"),
    ]:
        result = sweep(*arguments)
        assert result.returncode == code and message in result.stderr, result
