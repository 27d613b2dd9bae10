// Decides whether what the suite left behind fails the run, and what the exit status is then.
import ./processes { Identity }
import ./suite { Ending }
import ./sweep { Outcome }

pub type FailOn = survivors | stragglers

// The exit code for this program's own failures, which suites seldom use.
pub const own_failure: u8 = 125

const left_processes_behind: u8 = 123

// `suite_process` is the suite's own process, if it was still running when the sweep began.
pub fn has_failed(fail_on: FailOn?, outcome: Outcome, suite_process: Identity?) -> Bool {
  claim if fail_on is none { not result }
  claim if fail_on is some(:survivors) { result == outcome.admits_survivor() }
  claim if fail_on is some(:stragglers) {
    result
      == (outcome.admits_survivor() or any straggler in outcome.stragglers {
        straggler.pressure is :asked | :killed and suite_process != straggler.process
      })
  }

  level = fail_on else return false
  has_survivors = outcome.has_warning()
    or outcome.stragglers.any(straggler => not straggler.has_ended)
    or (outcome.last_survey is some(survey) and not survey.left_running.is_empty())
  match level {
    :survivors => has_survivors
    :stragglers => has_survivors or outcome.stragglers.any(straggler => {
      straggler.pressure != :untouched and suite_process != straggler.process
    })
  }
}

// `ending` is none if the suite survived. `has_write_error` is about the --report file.
pub fn status(ending: Ending?, has_failed: Bool, has_write_error: Bool) -> u8 {
  claim if ending is some(known) and known.exit_code() != 0 { result == known.exit_code() }
  claim if ending is some(:exited(0)) {
    result == if has_failed { 123 } else if has_write_error { 125 } else { 0 }
  }

  claim if ending is none { result == 125 }

  code = (ending else return own_failure).exit_code()
  if code != 0 { return code }
  if has_failed { return left_processes_behind }
  if has_write_error { own_failure } else { 0 }
}
