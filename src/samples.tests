// Short ways to write what a sweep found.
import ./processes { Identity, Pid }
import ./survey { Kept, LeftRunning, NotMarked, Spared, Survey }
import ./sweep { Outcome, Straggler }

pub fn identity(pid: Pid) -> Identity { Identity { pid, start_time: 5 } }

pub fn straggler(pid: Pid, command_line: Str = "") -> Straggler {
  Straggler { process: identity(pid), command_line }
}

pub fn kept(pid: Pid, command_line: Str) -> Kept { Kept { process: identity(pid), command_line } }

pub fn spared(pid: Pid, marking: NotMarked, command_line: Str = "") -> LeftRunning {
  :spared(Spared { process: identity(pid), marking, command_line })
}

// The outcome of a sweep that didn't give up.
pub fn finished(stragglers: [Straggler] = [], survey: Survey = Survey {}) -> Outcome {
  Outcome { stragglers, went_quiet: true, last_survey: survey }
}

pub fn given_up(stragglers: [Straggler] = [], last_survey: Survey? = none) -> Outcome {
  Outcome { stragglers, went_quiet: false, last_survey }
}
