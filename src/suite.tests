import exec { FakeExec, FakeStreams, Script, Scripts }
import sockets { FakeSignals, Signals }
import system { FakeEnv }
import ./fake_machine { FakeMachine, our_marker }
import ./processes { Status }

with Exec, Scripts = FakeExec.new(),
  Net = FakeStreams.new(),
  Signals = FakeSignals.new(),
  Env = FakeEnv.new(),
  Processes = FakeMachine {}

// Returns the interruption, if there was one, and how the suite ended.
fn run(script: Script) -> (SignalKind?, Ending?) {
  Exec.register("tests", script)
  sockets.receive_signals(watched_signals, signals => {
    suite = Suite.start("tests", [], our_marker())
    interruption = suite.wait(signals, 3s)
    (interruption, suite.finish())
  })
}

test "a suite may run for as long as it likes" {
  expect run(Script { code: 7, steps: [:sleep(10h)] }) is (none, some(:exited(7)))
  expect Exec.signal never called
}

test "an interruption is passed on to the suite" {
  signal = each(SignalKind.int, :term, :hup, :quit)
  Signals.after(1s, signal)
  (interruption, ending) = run(Script { steps: [:sleep(1h)] })
  expect interruption == signal and ending == :killed(signal.number)
}

test "other signals are passed on, but interrupt nothing" {
  signal = each(SignalKind.usr1, :usr2, :alrm)
  Signals.after(1s, signal)
  expect run(Script { steps: [:sleep(1h)], ignores_signals: true }) is (none, some(:exited(0)))
  expect Exec.signal(kind: signal) called
}

test "an interrupted suite is killed only if it outlasts its grace period" {
  Signals.after(1s, :term)
  (duration, expected) = each((3900ms, Ending.exited(0)), (4100ms, Ending.killed(9)))
  expect run(Script { steps: [:sleep(duration)], ignores_signals: true }).1 == expected
}

test "a Ctrl-C that the terminal has delivered isn't repeated" {
  Signals.after(1s, :int)
  Processes.status.answer_next(:running(Status { start_time: 0, is_in_foreground: true }))
  expect run(Script { steps: [:sleep(2s)] }) is (some(:int), some(:exited(0)))
  expect Exec.signal never called
}
