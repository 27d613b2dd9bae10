"""Helpers for the scripts that run the built program. Each case runs in a folder of its own."""
import os
import subprocess
import tempfile

PROGRAM = os.environ["PROGRAM"]


def case(check):
    """Runs the decorated function at once."""
    print(check.__name__, flush=True)
    top = os.getcwd()
    os.chdir(tempfile.mkdtemp(dir=top))
    check()
    os.chdir(top)


def sweep(*arguments, **options):
    return subprocess.run(
        [PROGRAM, *arguments], capture_output=True, errors="replace", timeout=100, **options
    )
