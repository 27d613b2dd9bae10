// The wrapped command: starting it, waiting for it and passing along how it ended.
import exec { Exec }
import sockets { SignalQueue }
import system
import tasks
import unix { SignalKind }
import ./marker { Marker }
import ./pacing
import ./processes { Identity, Pid, Processes, Status }
import ./relay { Arrival, Decision, Relay }
import ./witness { Witness, relayed_signals }

// The signals for `Suite.wait` to receive.
pub const watched_signals: List<SignalKind> = relayed_signals + [:chld]

const time_to_die = 5s

// `early_signals` came before the suite was there to get them.
pub type Suite { child: exec.Child, early_signals: List<SignalKind>, relay: Relay = Relay.new() }
pub type Ending = exited(u8) | killed(SignalNumber)
pub type SignalNumber = Int where 1 <= it <= 64

pub data Interruption { signal: SignalKind, went_to_group: Bool, grace_ends: MonotonicTime }

// The exit codes are the ones that env and timeout use.
pub table StartError | exit_code: u8 | message: Str {
  not_found          | 127           | "command not found"
  denied             | 126           | "permission denied"
  not_a_program      | 126           | "not a program, or a script with no #! line"
  refused            | 125           | "the system couldn't start it"
}

// Starts the command as a shell would, with this program's streams, descriptors and process group.
pub fn Suite.start(
  program: Str,
  arguments: [Text],
  run_marker: Marker,
  signals: SignalQueue,
) -> Suite {
  options = exec.Start {
    input: :inherit,
    output: :inherit,
    error: :inherit,
    group: :inherit,
    passes_inherited_fds: true,
    env: [exec.Variable { name: system.any_setting(run_marker.name), value: marker.value }],
    settings: withheld_variables(),
  }

  early_signals = pending_signals(signals).keys()
  match exec.start(exec.any_program(program, arguments), options) {
    :started(child) => Suite { child, early_signals }
    :failed(:missing | :not_folder) => fail StartError.not_found
    :failed(:denied) => fail StartError.denied
    :not_runnable | :failed(:is_folder) => fail StartError.not_a_program
    :failed(_) => fail StartError.refused
  }
}

// A child only gets the STET_ variables if it's given them by name, and a suite may need them.
fn withheld_variables() -> List<exec.EnvVar> {
  Env.names().filter(name => name.starts_with("STET_")).filter_map(name => {
    exec.EnvVar { name: system.any_setting(name), value: try Env.get_any(name) }
  })
}

// Waits for the suite to end, unless an interruption comes first, which it returns. Call this as
// soon as the suite has started.
pub fn Suite.wait(edit self, signals: SignalQueue) -> Decision? {
  @hold_startup_signals(signals)
  @relay_until_interrupted(signals)
}

// Gives an interrupted suite `grace` to shut down by itself. It may still be running afterwards.
pub fn Suite.give_grace(
  self,
  signals: SignalQueue,
  cause: Decision,
  grace: Duration,
) -> Interruption {
  grace_ends = Clock.monotonic() + grace
  while Clock.monotonic() < grace_ends and not @has_ended() {
    _ = @next_signal(signals, grace_ends - Clock.monotonic())
  }

  Interruption { signal: cause.signal, went_to_group: cause.went_to_group, grace_ends }
}

pub fn Suite.has_ended(self) -> Bool { Exec.has_ended(@child) }

// Returns none unless the suite's own process is seen to be running.
pub fn Suite.process(self) -> Identity? {
  pid = try Pid.of(Exec.pid(@child))
  :running(status) = Processes.status(pid) else return none
  Identity { pid, start_time: status.start_time }
}

// Sees that each signal reaches the suite once, up to the first interruption, and returns that.
// Returns none if the suite ends without one.
pub fn Suite.relay_until_interrupted(edit self, signals: SignalQueue) -> Decision? {
  claim is_why_relaying_stopped(result)
  claim before Suite.signal(_, sent) {
    last Relay.decide returned some(decision) and decision.passes_on and decision.signal == sent
  }

  loop {
    first = @next_signal(signals, time_until_decision(@relay))
    has_ended = @has_ended()

    now = Clock.monotonic()
    if first is some(signal) { @hold(signal, now) }
    asked_at = Clock.monotonic()
    needs_witness = not has_ended or holds_interruption(@relay)
    witnessed = if needs_witness and Witness.collect() is :ok(had) { had } else { [] }
    for signal in witnessed { @relay.note_witnessed(signal, now) }

    // Two copies in one pass have one time, so that a delay in it can't set them apart. Any other
    // signal has its own, or it could be taken for one that the witness had well before.
    for signal, noticed_at in pending_signals(signals) {
      @hold(signal, if witnessed.has(signal) { now } else { noticed_at })
    }

    if has_ended and not holds_interruption(@relay) { return none }

    while @relay.decide(asked_at) is some(decision) {
      if decision.passes_on and not has_ended { @signal(decision.signal) }
      if is_interruption(decision.signal) { return decision }
    }

    // The interruption may be what ended the suite, and it still matters who else got it.
    if has_ended { _ = tasks.sleep(time_until_decision(@relay)) }
  }
}

spec fn is_why_relaying_stopped(interrupted: Decision?) -> Bool {
  if interrupted is some(decision) {
    last Relay.decide returned interrupted
      and Processes.was_ignored_at_start(decision.signal) returned false
  } else {
    Suite.has_ended returned true
  }
}

fn time_until_decision(relay: Relay) -> Duration {
  if relay.deadline() is some(deadline) { deadline - Clock.monotonic() } else { forever }
}

fn Suite.hold_startup_signals(edit self, signals: SignalQueue) {
  time = Clock.monotonic()
  for signal in @early_signals {
    @relay.hold(Arrival { signal, time, group_includes_suite: false })
  }

  // These may have come just before the suite's birth, or just after. It can only have had one and
  // lived if it handles that signal already.
  for signal, _ in pending_signals(signals) {
    group_includes_suite = @status_in_our_group() is some(status) and status.handles(signal)
    @relay.hold(Arrival { signal, time, group_includes_suite })
  }
}

fn Suite.hold(edit self, signal: SignalKind, time: MonotonicTime) {
  if signal == :chld { return }
  @relay.hold(Arrival { signal, time, group_includes_suite: @status_in_our_group() is not none })
}

// What the others mean is up to the suite. If one ends it, the sweep follows as usual.
fn is_interruption(signal: SignalKind) -> Bool {
  signal is :int | :term | :hup | :quit and not Processes.was_ignored_at_start(signal)
}

fn holds_interruption(relay: Relay) -> Bool {
  relay.held_signals().any(signal => is_interruption(signal))
}

// Takes what's in the queue, and returns the signals that are meant for the suite, each with the
// time that it was noticed.
fn pending_signals(signals: SignalQueue) -> Map<SignalKind, MonotonicTime> {
  // The queue has each signal at most once, and a flood could refill it forever.
  claim SignalQueue.next.calls.size <= watched_signals.size

  var pending = Map<SignalKind, MonotonicTime>()
  for _ in watched_signals {
    signal = signals.next(0s) else break
    if signal != :chld and not pending.has(signal) { pending[signal] = Clock.monotonic() }
  }

  pending
}

// Returns none if the suite ends, the witness has news or `wait` passes, before a signal comes. It
// may return sooner while orphans are exiting.
fn Suite.next_signal(self, signals: SignalQueue, wait: Duration) -> SignalKind? {
  // An orphan's SIGCHLD may have left the queue already, and reaping can run out of time. So it's
  // only safe to wait for long just after finding that there's nothing to reap.
  limit = if Processes.reap_orphans() { min(wait, pacing.poll_interval) } else { wait }
  (_, _, signal) = tasks.race(
    () => Witness.wait(),
    () => Exec.wait_without_reaping(@child),
    () => signals.next(limit),
  )

  // A test that stops a daemon may wait for its number to vanish, and a zombie's wouldn't.
  _ = Processes.reap_orphans()
  signal
}

// Returns none unless the suite is seen to be in this program's process group.
fn Suite.status_in_our_group(self) -> Status? {
  :running(status) = Processes.status(try Pid.of(Exec.pid(@child))) else return none
  if status.group == Processes.own_group() { status } else { none }
}

// This needs no marker or identity check: the suite is our own child, and keeps its number until we
// reap it. If the signal fails, the suite runs on, and `finish` says so.
fn Suite.signal(self, kind: SignalKind) {
  // The suite may lead a group by now, and its other members may have no marker.
  claim before Exec.signal(_, sent_kind, to_group) { sent_kind == kind and not to_group }
  claim Exec.signal.calls.size == 1

  _ = Exec.signal(@child, kind, false)
}

// Returns how the suite ended, or none if it can't be stopped. An interrupted suite that has no
// marker outlasts the sweep, so it's killed here.
pub fn Suite.finish(take self) -> Ending? {
  // The ending is the one that the system gave.
  claim exec.wait_for_end called
  claim every exec.wait_for_end(_) returned end {
    match result {
      some(:exited(code)) => end == :exited(code)
      some(:killed(signal)) => end == :killed(signal)
      none => end == :timed_out
    }
  }

  if not @has_ended() { @signal(:kill) }
  match tasks.limit_waits(time_to_die, () => exec.wait_for_end(@child)) {
    :exited(code) => :exited(u8(code))
    :killed(signal) => :killed(signal)
    :timed_out => none
    :gone => panic("the suite is reaped only here")
  }
}

pub fn Ending.exit_code(self) -> u8 {
  claim if self is :exited(code) { result == code }

  // A suite that was killed never looks as if it had passed.
  claim if self is :killed(signal) { result != 0 and result - 128 == signal }

  match self {
    :exited(code) => code
    :killed(signal) => u8(128 + signal)
  }
}
