import exec { FakeExec, FakeStreams, Script, Scripts }
import sim
import sockets { FakeSignals }
import system { FakeEnv, FakeLog }
import unix { FakeStderr, Stderr }
import ./fake_machine { FakeMachine, Temper, our_marker }

with Exec, Scripts = FakeExec.new(),
  Net = FakeStreams.new(),
  Signals = FakeSignals.new(),
  Env = FakeEnv.new(),
  Log = FakeLog.new(),
  Stderr = FakeStderr.new(),
  Processes = FakeMachine {}

// Runs `sweep FLAGS tests`, with a suite that plays `script` and starts a helper of each temper.
// There's no witness unless the test has registered one.
fn run_suite(script: Script, helpers: [Temper] = [], flags: [Text] = []) -> u8 {
  Env.arguments = flags + ["tests"]
  Env.trusts_arguments = true
  Exec.only_scripts = true
  Exec.register("tests", script)
  options = cli.read<Options>("sweep") catch _ { panic("the arguments are valid") }
  (code, _) = tasks.all(
    () => sockets.receive_signals(watched_signals, signals => {
      run_and_sweep(options, our_marker(), signals)
    }),
    () => start_helpers(helpers),
  )

  code
}

fn start_helpers(helpers: [Temper]) {
  _ = tasks.sleep(500ms)
  for temper in helpers { _ = Processes.spawn(fake_machine.Script { temper }) }
}

fn printed() -> List<Text> { Stderr.bytes.utf8_lossy().lines().map(line => copy line) }

const note =
  "sweep: note: a process that wiped or overwrote its environment, or hides it, can slip past"

test "the exit code is the suite's, whatever the sweep finds" {
  code = each(0, 4)
  expect Int(run_suite(Script { code, steps: [:sleep(1s)] }, [each(Temper.all)])) == code
  expect printed()[0].contains(" found, ") and printed().last() == note
  expect Signals.exit_signal is none
}

test "by default, a straggler has three seconds to exit" {
  sim.set_max_delay(0ms)
  _ = run_suite(Script { steps: [:sleep(1s)] }, [:ignores_it])
  expect Processes.all[0].signals is [(:term, asked_at), (:cont, _), (:kill, killed_at)]
    and killed_at - asked_at == 3s
}

test "--grace sets the time that an interrupted suite has, and then a straggler" {
  sim.set_max_delay(0ms)
  (flag, grace) = each(("--grace=0s", 0s), ("--grace=200ms", 200ms), ("--grace=1m", 1m))
  interrupted_at = Clock.monotonic() + 1050ms
  Signals.after(1s, :term)
  expect run_suite(Script { steps: [:sleep(1h)], ignores_signals: true }, [:ignores_it], [flag])
    == 137
  expect Processes.all[0].signals is [(:term, asked_at), (:cont, _), (:kill, killed_at)]
    and asked_at - interrupted_at == grace
    and killed_at - asked_at == grace
}

test "an interrupted run is swept, and its survivors are admitted" {
  Signals.after(1s, :int)
  expect run_suite(Script { steps: [:sleep(1h)] }, [:exits, :cannot_be_killed]) == 130
  expect Signals.exit_signal == :int
  expect printed() == [
    "sweep: interrupted by SIGINT",
    "sweep: 2 stragglers found, 1 SURVIVED",
    "sweep:   pid 100 exited when asked: helper SWEEP_RUN_aa=1",
    "sweep:   pid 101 SURVIVED, even after SIGKILL: helper SWEEP_RUN_aa=1",
    "sweep: WARNING: the sweep gave up, and more may be running",
    note,
  ]
}

test "a suite that can't be killed fails the run, which still ends" {
  start = Clock.monotonic()
  Signals.after(1s, :term)
  for _ in [SignalKind.term, :kill] { Exec.signal.answer_next(each(:done, :failed(:denied))) }
  expect run_suite(Script { steps: [:sleep(1h)] }, [:exits]) == 125
  expect Log.lines == ["sweep: the suite itself SURVIVED"] and printed().last() == note
  expect not Processes.all[0].is_running() and Clock.monotonic() - start < 10s
}

test "an interruption is passed on once, and soon, even if the witness never answers" {
  Exec.register("/proc/self/exe", Script { steps: [:sleep(1000h)], ignores_signals: true })
  start = Clock.monotonic()
  Signals.after(10s, :term)
  expect run_suite(Script { steps: [:sleep(1h)] }) == 143
  expect Exec.signals.count(signal => signal == :term) == 1 and Clock.monotonic() - start < 15s
}

test "the suite isn't started if the processes can't be listed" {
  Processes.can_list = false
  expect run_suite(Script {}) == 125
  expect Exec.calls.all(words => words[0] != "tests")
}

test "a suite that can't start never looks as if it had passed" {
  (answer, code): (Exec.spawn, u8) = each(
    (:failed(:missing), 127),
    (:failed(:denied), 126),
    (:not_runnable, 126),
    (:failed(:busy), 125),
  )

  Exec.spawn.answer_next(:not_runnable)  // This is the witness.
  Exec.spawn.answer_next(answer)
  expect run_suite(Script {}) == code
}
