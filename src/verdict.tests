import ./survey { Spared, Survey }
import ./sweep { Pressure, Straggler }

const process = Identity { pid: 11, start_time: 5 }

fn clean() -> Outcome {
  Outcome { stragglers: [], is_settled: true, last_survey: Survey {} }
}

fn with_straggler(pressure: Pressure, has_ended: Bool) -> Outcome {
  Outcome { ..clean(), stragglers: [Straggler { process, command_line: "", pressure, has_ended }] }
}

// The values of --fail-on that fail this run.
fn failing(outcome: Outcome, suite_process: Identity? = none) -> List<FailOn> {
  FailOn.all.filter(level => has_failed(level, outcome, suite_process))
}

expect failing(clean()) == []
expect failing(Outcome { ..clean(), last_survey: Survey { hidden_count: 2 } }) == []
expect failing(with_straggler(:untouched, true)) == []

test "a survivor, a descendant that's left running and a warning each fail the run" {
  spared = Spared {
    process: Identity { pid: 12, start_time: 0 },
    marking: :unmarked,
    command_line: "nginx",
  }

  outcome = each(
    with_straggler(:untouched, false),
    with_straggler(:killed, false),
    Outcome { ..clean(), last_survey: Survey { spared: [spared] } },
    Outcome { ..clean(), last_survey: none },
    Outcome { ..clean(), is_settled: false },
  )

  expect failing(outcome) == [:survivors, :stragglers]
  expect failing(outcome, process) == [:survivors, :stragglers]
}

test "a straggler that was signaled counts, unless it's the suite's own process" {
  outcome = with_straggler(each(Pressure.asked, :killed), true)
  expect failing(outcome) == [:stragglers]
  expect failing(outcome, process) == []

  // This straggler was only given the suite's number.
  expect failing(outcome, Identity { ..process, start_time: 4 }) == [:stragglers]
}
