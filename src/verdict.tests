import ./samples { finished, given_up, identity, spared, straggler }
import ./survey { Survey }
import ./sweep { Pressure, Straggler }

const process = identity(11)

fn with_straggler(pressure: Pressure, has_ended: Bool) -> Outcome {
  finished([Straggler { ..straggler(process.pid), pressure, has_ended }])
}

// The values of --fail-on that fail this run.
fn failing(outcome: Outcome, suite_process: Identity? = none) -> List<FailOn> {
  FailOn.all.filter(level => has_failed(level, outcome, suite_process))
}

expect failing(finished()) == []
expect failing(finished([], Survey { hidden_count: 2 })) == []
expect failing(with_straggler(:untouched, true)) == []

test "a survivor, a descendant that's left running and a warning each fail the run" {
  outcome = each(
    with_straggler(:untouched, false),
    with_straggler(:killed, false),
    finished([], Survey { left_running: [spared(12, :unmarked, "nginx")] }),
    Outcome { ..finished(), last_survey: none },
    given_up([], Survey {}),
  )

  expect failing(outcome) == [:survivors, :stragglers]
  expect failing(outcome, process) == [:survivors, :stragglers]
}

test "a straggler that was signaled counts, unless it's the suite's own process" {
  outcome = with_straggler(each(Pressure.asked, :killed), true)
  expect failing(outcome) == [:stragglers]
  expect failing(outcome, process) == []

  // This straggler was only given the suite's number.
  expect failing(outcome, Identity { ..process, start_time: 4 }) == [:stragglers]
}
