import exec { FakeExec, FakeStreams, Script, Scripts }
import sim
import sockets { FakeSignals, Signals }
import system { FakeEnv }
import tasks
import ./fake_machine { FakeMachine, our_marker, sweeper_group }
import ./processes { Status }

with Exec, Scripts = FakeExec.new(),
  Net = FakeStreams.new(),
  Signals = FakeSignals.new(),
  Env = FakeEnv.new(),
  Processes = FakeMachine {}

// It gets each of `coming` at its time, and takes `lag` to report it.
type FakeWitness {
  coming: List<(MonotonicTime, SignalKind)>,
  lag: Duration,
  // As with the real one, each report ends one wait, even if it isn't collected.
  reported: List<(MonotonicTime, SignalKind)> = [],
}

FakeWitness is Witness {
  fn wait(edit self) -> Witness.wait {
    next = copy @coming.filter(signal => not @reported.has(signal)).min_by(signal => signal.0)
    delay = if next is some((time, _)) { time + @lag - Clock.monotonic() } else { forever }
    if tasks.sleep(delay) == :woke and next is some(signal) { @reported.push(signal) }
    :ready
  }

  fn collect(edit self) -> Witness.collect {
    now = Clock.monotonic()
    had = @coming.filter(signal => signal.0 <= now).map(signal => signal.1)
    @coming.retain(signal => signal.0 > now)
    _ = tasks.sleep(@lag)
    :ok(had)
  }
}

const all_signals: u64 = 0x7fff_ffff

type Target = sweeper | group | witness

// When a signal is sent, and to whom. The suite's own copy of one to the group is left out.
type Sending = (Duration, SignalKind, Target)

// Returns the signal that interrupted the suite, if one did, and how the suite ended.
fn run(script: Script, sendings: [Sending] = [], lag: Duration = 0s) -> (SignalKind?, Ending?) {
  (interruption, ending) = run_in_full(script, sendings, lag)
  (interruption?.signal, ending)
}

fn run_in_full(script: Script, sendings: [Sending], lag: Duration) -> (Interruption?, Ending?) {
  var fake_witness = FakeWitness { coming: [], lag }
  for (delay, signal, target) in sendings {
    if target != :witness { Signals.after(delay, signal) }
    if target != :sweeper {
      fake_witness.coming.push((Clock.monotonic() + delay, signal))
    }
  }

  Exec.register("tests", script)
  sockets.receive_signals(watched_signals, signals => {
    our_run = Run.begin(our_marker()) else panic("the fake can be listed")
    suite = Suite.start("tests", [], our_marker(), signals)
    process = fake_machine.Script { group: sweeper_group, handled_signals: all_signals }
    _ = Processes.spawn(process, Exec.pid(suite.child))
    interruption = with Witness = edit fake_witness { suite.wait(signals, 3s, our_run, 0s) }
    (interruption, suite.finish())
  })
}

test "a suite may run for as long as it likes" {
  expect run(Script { code: 7, steps: [:sleep(10h)] }) is (none, some(:exited(7)))
  expect Exec.signal never called
}

test "an interruption is passed on to the suite" {
  signal = each(SignalKind.int, :term, :hup, :quit)
  Signals.after(1s, signal)
  (interruption, ending) = run(Script { steps: [:sleep(1h)] })
  expect interruption == signal and ending == :killed(signal.number)
}

test "a signal is passed on 50 ms after it came" {
  sim.set_max_delay(0ms)
  start = Clock.monotonic()
  expect run(Script { steps: [:sleep(1h)] }, [(1s, :term, :sweeper)]).1 == :killed(15)
  expect Clock.monotonic() - start == 1050ms
}

test "other signals are passed on, but interrupt nothing" {
  signal = each(SignalKind.usr1, :usr2, :alrm)
  Signals.after(1s, signal)
  expect run(Script { steps: [:sleep(1h)], ignores_signals: true }) is (none, some(:exited(0)))
  expect Exec.signal(kind: signal) called
}

test "an interrupted suite is killed only if it outlasts its grace period" {
  Signals.after(1s, :term)
  (duration, expected) = each((3900ms, Ending.exited(0)), (4100ms, Ending.killed(9)))
  expect run(Script { steps: [:sleep(duration)], ignores_signals: true }).1 == expected
}

test "a Ctrl-C that the terminal has delivered isn't repeated" {
  expect run(Script { steps: [:sleep(2s)] }, [(1s, :int, :group)]) is (some(:int), some(:exited(0)))
  expect Exec.signal never called
}

test "a signal to the group is passed on to a suite that has left it, or can't be seen" {
  Processes.status.answer_next(each(:running(Status { start_time: 0, group: 7 }), :hidden))
  expect run(Script { steps: [:sleep(1h)] }, [(1s, :term, :group)])
    is (some(:term), some(:killed(15)))
}

test "a signal to the group before the suite has started is passed on" {
  signal = each(relayed_signals)
  interruption: SignalKind? = if signal is :usr1 | :usr2 | :alrm { none } else { signal }
  expect run(Script { steps: [:sleep(1h)] }, [(0s, signal, :group)])
    == (interruption, :killed(signal.number))
}

test "a signal to the group during the start is passed on, unless the suite can have handled it" {
  term: u64 = 1 << 14
  (handled_signals, passed_on) = each((all_signals ^ term, 1), (term, 0))
  status = Status { start_time: 0, group: sweeper_group, handled_signals }
  Processes.status.answer_next(:running(status))

  // The queue is empty just before the start, and not just after.
  Signals.received.answer_next(:quiet)
  expect run(Script { steps: [:sleep(1s)] }, [(0s, :term, :group)]).0 == :term
  expect Exec.signals.size == passed_on
}

test "copies within 50 ms of each other count as one signal to the group" {
  (offset, passed_on) = each((-60ms, 1), (-40ms, 0), (40ms, 0), (60ms, 1))
  sendings: List<Sending> = [(1s, :term, :sweeper), (1s + offset, :term, :witness)]
  expect run(Script { steps: [:sleep(2s)] }, sendings).0 == :term
  expect Exec.signals.size == passed_on
}

test "copies that are 55 ms apart are told apart in the midst of other signals" {
  sim.set_max_delay(0ms)
  sendings: List<Sending> = [
    (1001ms, :usr2, :group),
    (1004ms, :usr1, :group),
    (1005ms, :int, :witness),
    (1060ms, :int, :sweeper),
  ]

  expect run(Script { steps: [:sleep(2s)] }, sendings) == (:int, :killed(2))
}

test "a witness that's slow to answer is waited for" {
  expect run(Script { steps: [:sleep(3s)] }, [(1s, :int, :group)], lag: 500ms)
    is (some(:int), some(:exited(0)))
  expect Exec.signal never called
}

test "an interruption counts even if the suite ends while it's held" {
  expect run(Script { steps: [:sleep(1010ms)] }, [(1s, :int, :sweeper)])
    is (some(:int), some(:exited(0)))
}

test "an ignored signal doesn't count, even if it comes as the suite starts or ends" {
  signal = each(SignalKind.int, :quit, :term)
  Processes.ignored_at_start = [signal]
  sendings: List<Sending> = [(each(0s, 9990ms), signal, each(Target.sweeper, :group))]
  expect run(Script { steps: [:sleep(10s)], ignores_signals: true }, sendings)
    is (none, some(:exited(0)))
}

test "the witness says whether an interruption went to the group, whenever the suite ends" {
  sim.set_max_delay(0ms)
  (offset, went_to_group) =
    each((-60ms, false), (-40ms, true), (0s, true), (40ms, true), (60ms, false))
  sendings: List<Sending> = [(1s, :term, :sweeper), (1s + offset, :term, :witness)]
  script = Script { steps: [:sleep(each(1s, 1010ms, 2s))], ignores_signals: true }
  expect run_in_full(script, sendings, 0s).0?.went_to_group == went_to_group

  // It doesn't spin while it waits for the witness.
  expect Exec.has_ended.calls.size < 10
}

type Relayed = Int where 0 <= it < 7
type Pause = Int where 0 <= it <= 200

test "up to the first interruption, the suite is sent just the signals that it missed" (
  draws: List<(Pause, Relayed, Target)>,
  ignored: List<Relayed>,
  is_sweeper_slow: Bool,
) {
  // A signal has no time stamp, so to a sweeper that's busy with others, two copies can look
  // closer.
  if not is_sweeper_slow { sim.set_max_delay(0ms) }
  repeat_gap = if is_sweeper_slow { 100ms } else { 55ms }
  Processes.ignored_at_start = ignored.map(index => relayed_signals[index])
  var sendings = List<Sending>(), time = 1s, last_times = Map<SignalKind, Duration>()
  var missed = List<SignalKind>(), interruption: SignalKind? = none, lifetime = 2s
  for (pause, index, target) in draws {
    // Closer repeats count as one signal, which another test covers.
    signal = relayed_signals[index]
    time = max(time + Duration.from_ms(pause + 1), (last_times.get(signal) else 0s) + repeat_gap)
    last_times[signal] = time
    sendings.push((time, signal, target))
    if interruption is not none or target == :witness { continue }
    lifetime = time + 1s
    if target == :sweeper { missed.push(signal) }
    if signal is not (:usr1 | :usr2 | :alrm) and not ignored.has(index) { interruption = signal }
  }

  script = Script { steps: [:sleep(lifetime)], ignores_signals: true }
  expect run(script, sendings).0 == interruption
  expect Exec.signals == missed
}
