// Runs that share one --report file, with their file operations in any order.
import io
import json
import sim
import server/scenarios { check_concurrent, read_file, run_command, start_command }
import ./report
import ./report_file
import ./sweep { Outcome }

fn report_of(code: u8) -> Text {
  outcome = Outcome { stragglers: [], went_quiet: true, last_survey: none }
  "{json.encode(report.record(outcome, false, :exited(code), none))}\n"
}

// Does to the file what a run does, if its suite exits with the code that's given. With no code, it
// lists the folder.
fn one_run() -> u8 {
  {
    if Env.args() is [code] {
      report_file.prepare("r.json")
      report_file.write("r.json", report_of(u8(code.to_int() else panic("it's a number"))))
    } else {
      Console.print(io.list_names(".").join(" "))
    }
  } catch e {
    return io.report(125, "{e}")
  }

  0
}

test "a run that's paused at any step ends as if it had come before another, or after"
    with scenarios {
  scenarios.run(one_run, autostart: false, () => check_concurrent("1", "2"))
}

test "three runs at once all pass, and leave just one of their reports" with scenarios {
  scenarios.run(one_run, autostart: false, () => {
    sim.set_max_delay(20ms)
    simulate(only: [], () => {
      runs = [1, 2, 3].map(code => start_command("{code}"))
      for run in runs { expect run.wait_for_exit(1m) == 0 }
    })

    expect [1, 2, 3].any(code => read_file("r.json") == report_of(u8(code)))
    expect run_command("").stdout == "data r.json\n"  // A scene starts with data/.
  })
}
