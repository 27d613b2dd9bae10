#!/usr/bin/env python3
"""With --label, each straggler is shown with the variables that were named."""
import os

from harness import HELPER, case, expect_alive_then_kill, sweep

os.environ.pop("TEST", None)


@case
def label_names_match_exactly_and_appear_once_each():
    script = f"SHARD= MY_TEST=no TEST_2=no TEST='test_login a=1' {HELPER} plain a; echo passed"
    options = "--fail-on stragglers --label TEST --label TEST_NOT_SET --label SHARD --label TEST"
    result = sweep(*options.split(), "sh", "-c", script)
    assert result.returncode == 123 and result.stdout == "passed\n", result
    assert "plain a [TEST=test_login a=1] [SHARD=]\nsweep: FAILED: " in result.stderr, result


@case
def each_straggler_keeps_its_own_labels_and_nothing_else_gets_any():
    script = f"""
        TEST=one {HELPER} plain a; {HELPER} plain b
        TEST=three {HELPER} wiper c; env -i TEST=four {HELPER} plain d
    """
    report = sweep("--label", "TEST", "-g", "2s", "sh", "-c", script).stderr
    expect_alive_then_kill("c", "d")
    for end in ["plain a [TEST=one]\n", "plain b\n", "wiper c [TEST=three]\n", "plain d\n"]:
        assert end in report, report
