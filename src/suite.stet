// The wrapped command: starting it, waiting for it and passing along how it ended.
import exec
import system
import ./marker { Marker }

pub type Suite { child: exec.Child }
pub type Ending = exited(u8) | killed(SignalNumber)
pub type SignalNumber = Int where 1 <= it <= 64

// The exit codes are the ones that env and timeout use.
pub table StartError | exit_code: u8 | message: Str {
  not_found          | 127           | "command not found"
  denied             | 126           | "permission denied"
  not_a_program      | 126           | "not a program, or a script with no #! line"
  refused            | 125           | "the system couldn't start it"
}

// Starts the command as a shell would, with this program's streams, descriptors and process group.
pub fn Suite.start(program: Str, arguments: [Text], run_marker: Marker) -> Suite {
  options = exec.Start {
    input: :inherit,
    output: :inherit,
    error: :inherit,
    group: :inherit,
    passes_inherited_fds: true,
    env: [exec.Variable { name: system.any_setting(run_marker.name), value: marker.value }],
    settings: withheld_variables(),
  }

  match exec.start(exec.any_program(program, arguments), options) {
    :started(child) => Suite { child }
    :failed(:missing | :not_folder) => fail StartError.not_found
    :failed(:denied) => fail StartError.denied
    :not_runnable | :failed(:is_folder) => fail StartError.not_a_program
    :failed(_) => fail StartError.refused
  }
}

// A child only gets the STET_ variables if it's given them by name, and a suite may need them.
fn withheld_variables() -> List<exec.EnvVar> {
  Env.names().filter(name => name.starts_with("STET_")).filter_map(name => {
    exec.EnvVar { name: system.any_setting(name), value: try Env.get_any(name) }
  })
}

pub fn Suite.wait(self) -> Ending {
  match exec.wait_for_end(@child) {
    :exited(code) => :exited(u8(code))
    :killed(signal) => :killed(signal)
    :gone | :timed_out => panic("the suite is waited for once, with no time limit")
  }
}

pub fn Ending.exit_code(self) -> u8 {
  claim if self is :exited(code) { result == code }

  // A suite that was killed never looks as if it had passed.
  claim if self is :killed(signal) { result != 0 and result - 128 == signal }

  match self {
    :exited(code) => code
    :killed(signal) => u8(128 + signal)
  }
}
