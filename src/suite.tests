import exec { FakeExec, FakeStreams, Script, Scripts }
import sim
import sockets { FakeSignals, Signals }
import system { FakeEnv }
import tasks
import ./fake_machine { FakeMachine, Profile, our_marker, sweeper_group }
import ./processes { Status }

with Exec, Scripts = FakeExec.new(),
  Net = FakeStreams.new(),
  Signals = FakeSignals.new(),
  Env = FakeEnv.new(),
  Processes = FakeMachine {},
  Notices = NoticeLog {}

// The sweeper was handed one copy of a signal at `time`. Of the witness's, it can only tell that it
// came `since` the witness was last asked.
data Notice { signal: SignalKind, is_own: Bool, since: MonotonicTime, time: MonotonicTime }

port Notices {
  add(signal: SignalKind, is_own: Bool, since: MonotonicTime)
}

shared type NoticeLog { all: List<Notice> = [] }

NoticeLog is Notices {
  fn add(edit self, signal: SignalKind, is_own: Bool, since: MonotonicTime) {
    @all.push(Notice { signal, is_own, since, time: Clock.monotonic() })
  }
}

type NoticedSignals {}

NoticedSignals is Signals {
  fn received(self, level: Int, ms: Int) -> Signals.received {
    answer = Signals.received(level, ms)
    if answer is :ok(signal) { Notices.add(signal, true, Clock.monotonic()) }
    answer
  }

  forward catch, open_queue, release, exit_with_signal
}

type NoticedWitness { last_asked: MonotonicTime }

NoticedWitness is Witness {
  fn collect(edit self) -> Witness.collect {
    since = replace(edit @last_asked, Clock.monotonic())
    answer = Witness.collect()
    if answer is :ok(had) {
      for signal in had { Notices.add(signal, false, since) }
    }

    answer
  }

  forward wait
}

// It gets each of `coming` at its time, and takes `lag` to report it.
type FakeWitness {
  coming: List<(MonotonicTime, SignalKind)>,
  lag: Duration,
  // As with the real one, each report ends one wait, even if it isn't collected.
  reported: List<(MonotonicTime, SignalKind)> = [],
}

FakeWitness is Witness {
  fn wait(edit self) -> Witness.wait {
    next = copy @coming.filter(signal => not @reported.has(signal)).min_by(signal => signal.0)
    delay = if next is some((time, _)) { time + @lag - Clock.monotonic() } else { forever }
    if tasks.sleep(delay) == :woke and next is some(signal) { @reported.push(signal) }
    :ready
  }

  fn collect(edit self) -> Witness.collect {
    now = Clock.monotonic()
    had = @coming.filter(signal => signal.0 <= now).map(signal => signal.1)
    @coming.retain(signal => signal.0 > now)
    _ = tasks.sleep(@lag)
    :ok(had)
  }
}

const all_signals: u64 = 0x7fff_ffff

type Target = sweeper | group | witness

// When a signal is sent, and to whom. The suite's own copy of one to the group is left out.
type Sending = (Duration, SignalKind, Target)

// Returns the signal that interrupted the suite, if one did, and how the suite ended.
fn run(script: Script, sendings: [Sending] = [], lag: Duration = 0s) -> (SignalKind?, Ending?) {
  (interruption, ending) = run_in_full(script, sendings, lag)
  (interruption?.signal, ending)
}

fn run_in_full(script: Script, sendings: [Sending], lag: Duration) -> (Interruption?, Ending?) {
  var fake_witness = FakeWitness { coming: [], lag }
  for (delay, signal, target) in sendings {
    if target != :witness { Signals.after(delay, signal) }
    if target != :sweeper {
      fake_witness.coming.push((Clock.monotonic() + delay, signal))
    }
  }

  Exec.register("tests", script)
  sockets.receive_signals(watched_signals, signals => {
    var suite = Suite.start("tests", [], our_marker(), signals)
    profile = Profile { group: sweeper_group, handled_signals: all_signals }
    _ = Processes.spawn(profile, Exec.pid(suite.child))
    interruption = with Witness = edit fake_witness, Signals = NoticedSignals {} {
      with Witness = NoticedWitness { last_asked: Clock.monotonic() } {
        cause = suite.wait(signals)
        cause.map(decision => suite.give_grace(signals, decision, 3s))
      }
    }

    (interruption, suite.finish())
  })
}

test "a suite may run for as long as it likes" {
  expect run(Script { code: 7, steps: [:sleep(10h)] }) is (none, some(:exited(7)))
  expect Exec.signal never called
}

test "an interruption is passed on to the suite" {
  signal = each(SignalKind.int, :term, :hup, :quit)
  Signals.after(1s, signal)
  (interruption, ending) = run(Script { steps: [:sleep(1h)] })
  expect interruption == signal and ending == :killed(signal.number)
}

test "a signal is passed on 50 ms after it came" {
  sim.set_max_delay(0ms)
  start = Clock.monotonic()
  expect run(Script { steps: [:sleep(1h)] }, [(1s, :term, :sweeper)]).1 == :killed(15)
  expect Clock.monotonic() - start == 1050ms
}

test "other signals are passed on, but interrupt nothing" {
  signal = each(SignalKind.usr1, :usr2, :alrm)
  Signals.after(1s, signal)
  expect run(Script { steps: [:sleep(1h)], ignores_signals: true }) is (none, some(:exited(0)))
  expect Exec.signal(kind: signal) called
}

test "an interrupted suite is killed only if it outlasts its grace period" {
  Signals.after(1s, :term)
  (duration, expected) = each((3900ms, Ending.exited(0)), (4100ms, Ending.killed(9)))
  expect run(Script { steps: [:sleep(duration)], ignores_signals: true }).1 == expected
}

test "a Ctrl-C that the terminal has delivered isn't repeated" {
  expect run(Script { steps: [:sleep(2s)] }, [(1s, :int, :group)]) is (some(:int), some(:exited(0)))
  expect Exec.signal never called
}

test "a signal to the group is passed on to a suite that has left it, or can't be seen" {
  Processes.status.answer_next(each(:running(Status { start_time: 0, group: 7 }), :hidden))
  expect run(Script { steps: [:sleep(1h)] }, [(1s, :term, :group)])
    is (some(:term), some(:killed(15)))
}

test "a signal to the group before the suite has started is passed on" {
  signal = each(relayed_signals)
  interruption: SignalKind? = if signal is :usr1 | :usr2 | :alrm { none } else { signal }
  expect run(Script { steps: [:sleep(1h)] }, [(0s, signal, :group)])
    == (interruption, :killed(signal.number))
}

test "a signal to the group during the start is passed on, unless the suite can have handled it" {
  term: u64 = 1 << 14
  (handled_signals, passed_on) = each((all_signals ^ term, 1), (term, 0))
  status = Status { start_time: 0, group: sweeper_group, handled_signals }
  Processes.status.answer_next(:running(status))

  // The queue is empty just before the start, and not just after.
  Signals.received.answer_next(:quiet)
  expect run(Script { steps: [:sleep(1s)] }, [(0s, :term, :group)]).0 == :term
  expect Exec.signals.size == passed_on
}

test "copies within 50 ms of each other count as one signal to the group" {
  (offset, passed_on) = each((-60ms, 1), (-40ms, 0), (40ms, 0), (60ms, 1))
  sendings: List<Sending> = [(1s, :term, :sweeper), (1s + offset, :term, :witness)]
  expect run(Script { steps: [:sleep(2s)] }, sendings).0 == :term
  expect Exec.signals.size == passed_on
}

test "copies that are 55 ms apart are told apart in the midst of other signals" {
  sim.set_max_delay(0ms)
  sendings: List<Sending> = [
    (1001ms, :usr2, :group),
    (1004ms, :usr1, :group),
    (1005ms, :int, :witness),
    (1060ms, :int, :sweeper),
  ]

  expect run(Script { steps: [:sleep(2s)] }, sendings) == (:int, :killed(2))
}

test "a signal that comes while the witness is being asked isn't dated back to the question" {
  sendings: List<Sending> = [
    (1s, :usr1, :group),
    (1040ms, :usr2, :group),
    (1070ms, :usr1, :sweeper),
  ]
  _ = run(Script { steps: [:sleep(2s)], ignores_signals: true }, sendings, lag: 35ms)
  expect Exec.signals == [:usr1]
}

test "a copy that came in time, but was noticed late, doesn't reach the suite twice" {
  sendings: List<Sending> = [(1s, :term, :sweeper), (1010ms, :term, :witness)]
  expect run(Script { steps: [:sleep(2s)] }, sendings, lag: 80ms).0 == :term
  expect Exec.signal never called
}

test "a witness that's slow to answer is waited for" {
  expect run(Script { steps: [:sleep(3s)] }, [(1s, :int, :group)], lag: 500ms)
    is (some(:int), some(:exited(0)))
  expect Exec.signal never called
}

test "an interruption counts even if the suite ends while it's held" {
  expect run(Script { steps: [:sleep(1010ms)] }, [(1s, :int, :sweeper)])
    is (some(:int), some(:exited(0)))
}

test "an ignored signal doesn't count, even if it comes as the suite starts or ends" {
  signal = each(SignalKind.int, :quit, :term)
  Processes.ignored_at_start = [signal]
  sendings: List<Sending> = [(each(0s, 9990ms), signal, each(Target.sweeper, :group))]
  expect run(Script { steps: [:sleep(10s)], ignores_signals: true }, sendings)
    is (none, some(:exited(0)))
}

test "the witness says whether an interruption went to the group, whenever the suite ends" {
  sim.set_max_delay(0ms)
  (offset, went_to_group) =
    each((-60ms, false), (-40ms, true), (0s, true), (40ms, true), (60ms, false))
  sendings: List<Sending> = [(1s, :term, :sweeper), (1s + offset, :term, :witness)]
  script = Script { steps: [:sleep(each(1s, 1010ms, 2s))], ignores_signals: true }
  expect run_in_full(script, sendings, 0s).0?.went_to_group == went_to_group

  // It doesn't spin while it waits for the witness.
  expect Exec.has_ended.calls.size < 10
}

type Event = orphan_exits | signal(Relayed, Target)
type ShortMs = Int where 0 <= it <= 30
type Events = List<(ShortMs, Event)> where it.size <= 8

test "an orphan is reaped soon after it exits, whatever else is going on" (
  events: Events,
  lag_ms: ShortMs,
  is_slow_to_reap: Bool,
  begins_with_suite: Bool,
) {
  Processes.is_slow_to_reap = is_slow_to_reap
  var sendings = List<Sending>(), time = if begins_with_suite { 0s } else { 1s }
  for (pause_ms, event) in events {
    time += Duration.from_ms(pause_ms)
    match event {
      :signal(index, target) => sendings.push((time, relayed_signals[index], target))
      :orphan_exits => {
        Processes.orphan_exits.push(Clock.monotonic() + time)
        sendings.push((time, :chld, :sweeper))
      }
    }
  }

  _ = run(Script { steps: [:sleep(1h)], ignores_signals: true }, sendings, Duration.from_ms(lag_ms))
  expect Processes.orphan_exits == [] and Processes.zombie_times.all(waited => waited < 1s)
}

// A signal to the sweeper alone, and how many of its kind the sweeper had been sent before it.
data Missed { signal: SignalKind, earlier_copies: Int }

// A signal has no time stamp, so to a sweeper that's held up, two copies can look closer.
fn Missed.was_noticed_with_witnesses_copy(self) -> Bool {
  notices = Notices.all.filter(notice => notice.signal == @signal)
  own = copy notices.filter(notice => notice.is_own).get(@earlier_copies) else return false
  notices.any(
    other => not other.is_own and other.time >= own.time - 50ms and other.since < own.time + 50ms
  )
}

// Whether `sent` is `missed`, in order, less only some that looked like signals to the group.
fn accounts_for(sent: [SignalKind], missed: [Missed]) -> Bool {
  first = missed.first() else return sent.is_empty()
  (sent.first() == first.signal and accounts_for(sent[1..], missed[1..]))
    or (first.was_noticed_with_witnesses_copy() and accounts_for(sent, missed[1..]))
}

type Relayed = Int where 0 <= it < 7
type Pause = Int where 0 <= it <= 200

test "up to the first interruption, the suite is sent just the signals that it missed" (
  draws: List<(Pause, Relayed, Target)>,
  ignored: List<Relayed>,
  is_sweeper_slow: Bool,
) {
  check_sequence(draws, ignored, is_sweeper_slow)
}

test "sequences in which a slow sweeper dated a signal too early, or decided it too late" {
  (draws, ignored): (List<(Pause, Relayed, Target)>, List<Relayed>) = each(
    ([(0, 0, :witness), (1, 1, :witness), (0, 0, :sweeper), (0, 1, :sweeper)], [0]),
    ([(0, 1, :witness), (0, 0, :sweeper), (0, 1, :witness), (1, 0, :witness)], []),
    ([(0, 0, :group), (0, 1, :sweeper), (0, 0, :group), (3, 1, :group)], [0]),
  )

  check_sequence(draws, ignored, true)
}

// The sweeper is held up as the 50 ms end, so it notices the two SIGTERMs 52 ms apart.
test "a sequence in which the answer that closes the 50 ms is late" {
  check_sequence([(0, 0, :sweeper), (0, 0, :sweeper), (2, 1, :sweeper), (0, 1, :group)], [0], true)
}

fn check_sequence(draws: [(Pause, Relayed, Target)], ignored: [Relayed], is_sweeper_slow: Bool) {
  if not is_sweeper_slow { sim.set_max_delay(0ms) }
  Processes.ignored_at_start = ignored.map(index => relayed_signals[index])
  var sendings = List<Sending>(), time = 1s, last_times = Map<SignalKind, Duration>()
  var missed = List<Missed>(), interruption: SignalKind? = none, lifetime = 2s
  for (pause, index, target) in draws {
    // Closer repeats count as one signal, which another test covers.
    signal = relayed_signals[index]
    time = max(time + Duration.from_ms(pause + 1), (last_times.get(signal) else 0s) + 55ms)
    last_times[signal] = time
    sendings.push((time, signal, target))
    if interruption is not none or target == :witness { continue }
    lifetime = time + 1s
    if target == :sweeper {
      copies = sendings.count(sending => sending.1 == signal and sending.2 != :witness)
      missed.push(Missed { signal, earlier_copies: copies - 1 })
    }

    if signal is not (:usr1 | :usr2 | :alrm) and not ignored.has(index) { interruption = signal }
  }

  script = Script { steps: [:sleep(lifetime)], ignores_signals: true }
  expect run(script, sendings).0 == interruption
  if is_sweeper_slow {
    expect accounts_for(Exec.signals, missed)
  } else {
    expect Exec.signals == missed.map(one => one.signal)
  }
}
