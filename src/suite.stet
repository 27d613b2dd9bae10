// The wrapped command: starting it, waiting for it and passing along how it ended.
import exec { Exec }
import sockets { SignalQueue }
import system
import tasks
import unix { SignalKind }
import ./marker { Marker }
import ./processes { Pid, Processes }

// The signals for `Suite.wait` to receive.
pub const watched_signals: List<SignalKind> = [:int, :term, :hup, :quit, :usr1, :usr2, :alrm, :chld]

const time_to_die = 5s

pub type Suite { child: exec.Child }
pub type Ending = exited(u8) | killed(SignalNumber)
pub type SignalNumber = Int where 1 <= it <= 64

// The exit codes are the ones that env and timeout use.
pub table StartError | exit_code: u8 | message: Str {
  not_found          | 127           | "command not found"
  denied             | 126           | "permission denied"
  not_a_program      | 126           | "not a program, or a script with no #! line"
  refused            | 125           | "the system couldn't start it"
}

// Starts the command as a shell would, with this program's streams, descriptors and process group.
pub fn Suite.start(program: Str, arguments: [Text], run_marker: Marker) -> Suite {
  options = exec.Start {
    input: :inherit,
    output: :inherit,
    error: :inherit,
    group: :inherit,
    passes_inherited_fds: true,
    env: [exec.Variable { name: system.any_setting(run_marker.name), value: marker.value }],
    settings: withheld_variables(),
  }

  match exec.start(exec.any_program(program, arguments), options) {
    :started(child) => Suite { child }
    :failed(:missing | :not_folder) => fail StartError.not_found
    :failed(:denied) => fail StartError.denied
    :not_runnable | :failed(:is_folder) => fail StartError.not_a_program
    :failed(_) => fail StartError.refused
  }
}

// A child only gets the STET_ variables if it's given them by name, and a suite may need them.
fn withheld_variables() -> List<exec.EnvVar> {
  Env.names().filter(name => name.starts_with("STET_")).filter_map(name => {
    exec.EnvVar { name: system.any_setting(name), value: try Env.get_any(name) }
  })
}

// Waits for the suite to end. If a signal interrupts the wait, the suite gets that signal and
// `grace` to shut down by itself, and may still be running when this returns the signal.
pub fn Suite.wait(self, signals: SignalQueue, grace: Duration) -> SignalKind? {
  interruption = try @next_interruption(signals)

  // A second Ctrl-C would make many test runners skip their teardown.
  is_from_terminal = interruption is :int | :quit and @is_in_foreground()
  if not is_from_terminal { @signal(interruption) }
  deadline = Clock.monotonic() + grace
  while Clock.monotonic() < deadline and not Exec.has_ended(@child) {
    _ = @next_signal(signals, deadline - Clock.monotonic())
  }

  interruption
}

// Returns none if the suite ends first.
fn Suite.next_interruption(self, signals: SignalQueue) -> SignalKind? {
  while not Exec.has_ended(@child) {
    signal = @next_signal(signals, forever) else continue
    match signal {
      :chld => {}
      // What these mean is up to the suite. If one ends it, the sweep follows as usual.
      :usr1 | :usr2 | :alrm => @signal(signal)
      else => return signal
    }
  }

  none
}

// Returns none if the suite ends, or `wait` passes, before a signal comes.
fn Suite.next_signal(self, signals: SignalQueue, wait: Duration) -> SignalKind? {
  (_, signal) = tasks.race(() => Exec.wait_without_reaping(@child), () => signals.next(wait))

  // A test that stops a daemon may wait for its number to vanish, and a zombie's wouldn't.
  _ = Processes.reap_orphans()
  signal
}

fn Suite.is_in_foreground(self) -> Bool {
  pid = Pid.of(Exec.pid(@child)) else return false
  Processes.status(pid) is :running(status) and status.is_in_foreground
}

// This needs no marker or identity check: the suite is our own child, and keeps its number until we
// reap it. If the signal fails, the suite runs on, and `finish` says so.
fn Suite.signal(self, kind: SignalKind) { _ = Exec.signal(@child, kind, false) }

// Returns how the suite ended, or none if it can't be stopped. An interrupted suite that has no
// marker outlasts the sweep, so it's killed here.
pub fn Suite.finish(take self) -> Ending? {
  if not Exec.has_ended(@child) { @signal(:kill) }
  match tasks.limit_waits(time_to_die, () => exec.wait_for_end(@child)) {
    :exited(code) => :exited(u8(code))
    :killed(signal) => :killed(signal)
    :timed_out => none
    :gone => panic("the suite is reaped only here")
  }
}

pub fn Ending.exit_code(self) -> u8 {
  claim if self is :exited(code) { result == code }

  // A suite that was killed never looks as if it had passed.
  claim if self is :killed(signal) { result != 0 and result - 128 == signal }

  match self {
    :exited(code) => code
    :killed(signal) => u8(128 + signal)
  }
}
