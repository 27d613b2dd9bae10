import exec { FakeExec, FakeStreams, Script, ScriptStep, Scripts }
import sim
import sockets { FakeSignals }
import system { FakeEnv, FakeLog }
import unix { FakeStderr, Stderr }
import ./fake_machine {
  Command, Environment, FakeMachine, Profile, Temper, our_marker, sweeper_group, sweeper_pid,
}
import ./processes { Pid }

with Exec, Scripts = FakeExec.new(),
  Net = FakeStreams.new(),
  Signals = FakeSignals.new(),
  Env = FakeEnv.new(),
  Log = FakeLog.new(),
  Stderr = FakeStderr.new(),
  Processes = FakeMachine {}

// Runs `sweep FLAGS tests`, with a suite that plays `script` and starts a helper of each temper.
// There's no witness unless the test has registered one.
fn run_suite(script: Script, helpers: [Temper] = [], flags: [Text] = []) -> u8 {
  Env.arguments = flags + ["tests"]
  Env.trusts_arguments = true
  Exec.only_scripts = true
  Exec.register("tests", script)
  options = cli.read<Options>("sweep") catch _ { panic("the arguments are valid") }
  (code, _) = tasks.all(
    () => sockets.receive_signals(watched_signals, signals => {
      run_and_sweep(options, our_marker(), signals)
    }),
    () => start_helpers(helpers),
  )

  code
}

// How far into a test the suite starts its helpers.
const helper_delay = 500ms

fn start_helpers(helpers: [Temper]) {
  _ = tasks.sleep(helper_delay)
  for temper in helpers { _ = Processes.spawn(Profile { temper }) }
}

fn printed() -> List<Text> { Stderr.bytes.utf8_lossy().lines().map(line => copy line) }

const note =
  "sweep: note: a process that wiped or overwrote its environment, or hides it, can slip past"

test "the exit code is the suite's, whatever the sweep finds" {
  code = each(0, 4)
  expect Int(run_suite(Script { code, steps: [:sleep(1s)] }, [each(Temper.all)])) == code
  expect printed()[0].contains(" found, ") and printed().last() == note
  expect Signals.exit_signal is none
}

test "--fail-on replaces only a status of 0" {
  (level, temper, has_failed) = each(
    ("survivors", Temper.ignores_it, false),
    ("survivors", Temper.cannot_be_killed, true),
    ("stragglers", Temper.exits, true),
  )

  code = each(0, 4)
  status = run_suite(Script { code, steps: [:sleep(1s)] }, [temper], ["--fail-on={level}"])
  expect Int(status) == if has_failed and code == 0 { 123 } else { code }
  expect printed().has("sweep: FAILED: the suite left processes behind") == has_failed
}

test "a failed run still dies of the Ctrl-C that killed its suite" {
  Signals.after(1s, :int)
  expect run_suite(Script { steps: [:sleep(1h)] }, [:exits], ["--fail-on=stragglers"]) == 130
  expect Signals.exit_signal == :int
  expect printed().last_items(2) == ["sweep: FAILED: the suite left processes behind", note]
}

test "by default, a straggler has three seconds to exit" {
  sim.set_max_delay(0ms)
  _ = run_suite(Script { steps: [:sleep(1s)] }, [:ignores_it])
  expect Processes.all[0].signals is [(:term, asked_at), (:cont, _), (:kill, killed_at)]
    and killed_at - asked_at == 3s
}

test "--grace sets the time that an interrupted suite has, and then a straggler" {
  sim.set_max_delay(0ms)
  (flag, grace) = each(("--grace=0s", 0s), ("--grace=200ms", 200ms), ("--grace=1m", 1m))
  interrupted_at = Clock.monotonic() + 1050ms
  Signals.after(1s, :term)
  expect run_suite(Script { steps: [:sleep(1h)], ignores_signals: true }, [:ignores_it], [flag])
    == 137
  expect Processes.all[0].signals is [(:term, asked_at), (:cont, _), (:kill, killed_at)]
    and asked_at - interrupted_at == grace
    and killed_at - asked_at == grace
}

test "an interrupted run is swept, and its survivors are admitted" {
  Signals.after(1s, :int)
  expect run_suite(Script { steps: [:sleep(1h)] }, [:exits, :cannot_be_killed]) == 130
  expect Signals.exit_signal == :int
  expect printed() == [
    "sweep: interrupted by SIGINT",
    "sweep: 2 stragglers found, 1 SURVIVED",
    "sweep:   pid 100 exited when asked: helper SWEEP_RUN_aa=1",
    "sweep:   pid 101 SURVIVED, even after SIGKILL: helper SWEEP_RUN_aa=1",
    "sweep: WARNING: the sweep gave up, and more may be running",
    note,
  ]
}

test "a suite that can't be killed fails the run, which still ends" {
  start = Clock.monotonic()
  Signals.after(1s, :term)
  for _ in [SignalKind.term, :kill] { Exec.signal.answer_next(each(:done, :failed(:denied))) }
  expect run_suite(Script { steps: [:sleep(1h)] }, [:exits]) == 125
  expect printed().last_items(2) == [note, "sweep: the suite itself SURVIVED"]
  expect not Processes.all[0].is_running() and Clock.monotonic() - start < 10s
}

test "an interruption is passed on once, and soon, even if the witness never answers" {
  Exec.register("/proc/self/exe", Script { steps: [:sleep(1000h)], ignores_signals: true })
  start = Clock.monotonic()
  Signals.after(10s, :term)
  expect run_suite(Script { steps: [:sleep(1h)] }) == 143
  expect Exec.signals.count(signal => signal == :term) == 1 and Clock.monotonic() - start < 15s
}

test "the suite isn't started if the processes can't be listed" {
  Processes.can_list = false
  expect run_suite(Script {}) == 125
  expect Exec.calls.all(words => words[0] != "tests")
}

test "a suite that can't start never looks as if it had passed" {
  (answer, code): (Exec.spawn, u8) = each(
    (:failed(:missing), 127),
    (:failed(:denied), 126),
    (:not_runnable, 126),
    (:failed(:busy), 125),
  )

  Exec.spawn.answer_next(:not_runnable)  // This is the witness.
  Exec.spawn.answer_next(answer)
  expect run_suite(Script {}) == code
}

// Registers a witness that gets these signals after `delay`, and answers roll calls around then.
fn register_witness(delay: Duration, signals: [SignalKind]) {
  answer: ScriptStep = :stdout("{Char(u8(SignalKind.rt0.number))}")
  var steps: List<ScriptStep> = [answer, :sleep(delay)]
  for signal in signals { steps.push(:stdout("{Char(u8(signal.number))}")) }
  for _ in 0..100 { steps.extend([:sleep(1ms), answer]) }
  Exec.register("/proc/self/exe", Script { steps: steps + [:sleep(1h)], ignores_signals: true })
}

// Has a process start and end at these times, unless it's stopped first.
fn schedule(profile: Profile, from: MonotonicTime, to: MonotonicTime) -> Int {
  index = Processes.spawn(profile).start_time
  Processes.all[index].starts_at = from
  Processes.all[index].ends_at = to
  index
}

// Has the suite start a process that runs until it's stopped.
fn schedule_helper(profile: Profile) -> Int {
  born_at = Clock.monotonic() + helper_delay
  schedule(profile, born_at, born_at + 1h)
}

type Ms = Int where 0 <= it <= 700
type Few<T> = List<T> where it.size <= 3

// One process of a chain, which starts as the one before it exits.
data Step { ms: Ms, is_in_exec: Bool }

data Chain { lasts: Duration, ends: List<(Pid, MonotonicTime)> }

// The first step is one of the suite's helpers, and the steps' times count from `start`. No exec
// goes on for more than `exec_limit` after that.
fn schedule_chain(
  steps: [Step],
  profile: Profile,
  start: MonotonicTime,
  exec_limit: Duration = forever,
) -> Chain {
  var chain = Chain { lasts: 0s, ends: [] }
  for step in steps {
    from = if chain.lasts == 0s { Clock.monotonic() + helper_delay } else { start + chain.lasts }
    chain.lasts += Duration.from_ms(step.ms)
    index = schedule(profile, from, start + chain.lasts)
    if step.is_in_exec {
      Processes.all[index].blank_until = start + min(chain.lasts, exec_limit)
    }

    chain.ends.push((Processes.all[index].identity.pid, start + chain.lasts))
  }

  chain
}

fn Chain.expect_unlisted_if_ended_by(self, due: MonotonicTime) {
  for (pid, end) in @ends {
    if end <= due {
      expect not printed().any(line => line.contains("pid {pid} "))
    }
  }
}

// A process that runs until it's stopped.
data Bystander { environment: Environment, is_in_group: Bool, is_kept: Bool }

test "the sweep begins when all that an interruption covers has ended, or after one grace period" (
  goes_to_group: Bool,
  suite_ms: Ms?,
  teardown: Few<Step>,
  is_teardown_kept: Bool,
  bystanders: Few<Bystander>,
) {
  sim.set_max_delay(0ms)
  signal = sim.one_of([SignalKind.int, :term, :hup, :quit])
  interrupted_at = Clock.monotonic() + 1s
  Signals.after(1s, signal)
  register_witness(1s, if goes_to_group { [signal] } else { [] })

  // This one has detached, and shows when the sweep begins.
  _ = schedule_helper(Profile {})

  teardown_command: Command = if is_teardown_kept { :daemon } else { :helper }
  member = Profile { command: teardown_command, parent: sweeper_pid, group: sweeper_group }
  chain = schedule_chain(teardown, member, interrupted_at)

  var group_lasts = chain.lasts
  for bystander in bystanders {
    group = if bystander.is_in_group { sweeper_group } else { 7 }
    command: Command = if bystander.is_kept { :daemon } else { :helper }
    profile = Profile { environment: bystander.environment, command, group }
    index = schedule_helper(profile)
    if bystander.is_in_group and Processes.all[index].is_marked() { group_lasts = 1h }
  }

  suite_lasts = if suite_ms is some(ms) { Duration.from_ms(ms) } else { 1h }
  script = Script { code: 4, steps: [:sleep(1s + suite_lasts)], ignores_signals: true }
  var flags: List<Text> = ["--grace=1s"]
  if is_teardown_kept or bystanders.any(bystander => bystander.is_kept) {
    flags.push("--keep=cached")
  }

  expect run_suite(script, flags: flags) == if suite_ms is none { 137 } else { 4 }
  expect printed()[0] == "sweep: interrupted by SIG{signal.name.upper_ascii()}"

  covered = if goes_to_group { max(suite_lasts, group_lasts) } else { suite_lasts }
  due = interrupted_at + min(covered, 1s)
  expect Processes.all.all(process => process.signals.all(sent => sent.1 >= due))
  expect Processes.all[0].signals is [(:term, asked_at), ..] and asked_at <= due + 100ms
  for process in Processes.all.filter(process => process.is_marked()) {
    if process.profile.command == :daemon {
      expect process.signals.is_empty()
      expect not process.is_running()
        or printed().has("sweep:   pid {process.identity.pid} kept: cached --port 9000")
    } else {
      expect not process.is_running()
    }
  }

  chain.expect_unlisted_if_ended_by(due)
}

test "with --settle, the sweep begins when no marked process is left, or the time is over" (
  workers: Few<Step>,
  bystanders: Few<Environment>,
) {
  sim.set_max_delay(0ms)
  ended_at = Clock.monotonic() + 1s

  chain = schedule_chain(workers, Profile { parent: sweeper_pid }, ended_at, exec_limit: 1s)

  var lasts = chain.lasts
  for environment in bystanders {
    index = schedule_helper(Profile { environment })
    if Processes.all[index].is_marked() { lasts = 1h }
  }

  // A new kernel thread looks as if it were in an exec for good, but it's no descendant.
  kernel_thread = schedule_helper(Profile { environment: :wiped, parent: 2 })
  Processes.all[kernel_thread].blank_until = ended_at + 1h

  expect run_suite(Script { code: 4, steps: [:sleep(1s)] }, flags: ["--settle=1s"]) == 4
  due = ended_at + min(lasts, 1s)
  expect due <= Clock.monotonic() <= due + 150ms
  expect Processes.all.all(process => process.signals.all(sent => sent.1 >= ended_at + 1s))
  expect Processes.all.all(process => not (process.is_marked() and process.is_running()))
  chain.expect_unlisted_if_ended_by(due)
}

test "the settling ends once a process turns into a kept one, which then fails nothing" {
  sim.set_max_delay(0ms)
  exec_delay = each(600ms, 2s)
  due = Clock.monotonic() + max(exec_delay, 1s)
  _ = schedule_helper(Profile { parent: sweeper_pid })
  flags: List<Text> = ["--settle=1m", "--fail-on=stragglers", "--keep", "--port 9000"]
  (status, _) = tasks.all(
    () => run_suite(Script { steps: [:sleep(1s)] }, flags: flags),
    () => {
      _ = tasks.sleep(exec_delay)
      Processes.all[0].profile.command = :daemon
    },
  )

  expect status == 0 and due <= Clock.monotonic() <= due + 150ms
  expect Processes.signal never called
  expect printed() == [
    "sweep: no marked stragglers found",
    "sweep: 1 process kept",
    "sweep:   pid 100 kept: cached --port 9000",
    note,
  ]
}

type BriefMs = Int where 0 <= it <= 30

// A daemon that starts one child after another. These are the parts of each one's life.
data BusyDaemon { exec_ms: BriefMs, run_ms: BriefMs, exit_ms: BriefMs }

fn BusyDaemon.schedule_children(self, child: Profile, start: MonotonicTime, lasts: Duration) {
  life = Duration.from_ms(max(@exec_ms + @run_ms + @exit_ms, 20))
  for round in 0..lasts.ms() / life.ms() {
    from = start + life * round
    index = schedule(child, from, from + life)
    Processes.all[index].blank_until = from + Duration.from_ms(@exec_ms)
    Processes.all[index].exits_from = from + life - Duration.from_ms(@exit_ms)
  }
}

test "busy kept daemons hold nothing up, and just their other children are swept" (
  daemons: Few<BusyDaemon>,
  other_children: Few<Ms>,
  settles: Bool,
) {
  sim.set_max_delay(0ms)
  ended_at = Clock.monotonic() + 1s
  kept = Profile { command: :daemon, parent: sweeper_pid }
  parent = Processes.all[schedule_helper(kept)].identity.pid

  // Each of these matches no text, and is in an exec for that long after the suite has ended.
  others = other_children.map(exec_ms => {
    index = schedule_helper(Profile { parent })
    Processes.all[index].blank_until = ended_at + Duration.from_ms(exec_ms)
    index
  })

  for daemon in daemons {
    daemon.schedule_children(Profile { ..kept, parent }, ended_at, 2500ms)
  }

  var flags: List<Text> = ["--keep=cached", "--fail-on=stragglers"]
  if settles and others.is_empty() { flags.push("--settle=1m") }
  expect run_suite(Script { steps: [:sleep(1s)] }, flags: flags)
    == if others.is_empty() { 0 } else { 123 }

  // The daemons are still busy.
  expect Clock.monotonic() < ended_at + 2200ms
  expect printed().has("sweep:   pid {parent} kept: cached --port 9000")
  expect not printed().any(line => line.contains("WARNING") or line.contains("LEFT RUNNING"))
  expect others.all(index => not Processes.all[index].is_running())
  for index, process in copy Processes.all {
    expect process.signals.is_empty() != others.has(index)
  }
}

test "a kept daemon's unmatched children are swept, wherever in their lives the looks fall" (
  daemon: BusyDaemon,
  head_start_ms: BriefMs,
) {
  sim.set_max_delay(0ms)
  kept = Profile { command: :daemon, parent: sweeper_pid }
  parent = Processes.all[schedule_helper(kept)].identity.pid

  // A child that never shows its program can't be told from one that matches.
  visible = BusyDaemon { ..daemon, run_ms: max(daemon.run_ms, 2) }
  start = Clock.monotonic() + 1s - Duration.from_ms(head_start_ms)
  visible.schedule_children(Profile { parent }, start, 1s)
  flags: List<Text> = ["--keep=cached", "--fail-on=stragglers"]
  expect run_suite(Script { steps: [:sleep(1s)] }, flags: flags) == 123
}

test "an interruption ends the settling, and only one to the group starts a wait for that" {
  sim.set_max_delay(0ms)
  signal = each(SignalKind.int, :term, :hup, :quit)
  goes_to_group = each(false, true)
  due = Clock.monotonic() + if goes_to_group { 5s } else { 2s }
  Signals.after(2s, signal)
  register_witness(2s, if goes_to_group { [signal] } else { [] })
  is_member_kept = each(false, true)
  group = if is_member_kept { 7 } else { sweeper_group }
  _ = schedule_helper(Profile { group })
  var flags: List<Text> = ["--settle=1m"]
  if is_member_kept {
    flags.push("--keep=cached")
    profile = Profile { command: :daemon, group: sweeper_group }
    _ = schedule_helper(profile)
  }

  expect run_suite(Script { steps: [:sleep(1s)] }, flags: flags) == 0
  expect printed()[0] == "sweep: interrupted by SIG{signal.name.upper_ascii()}"
  expect Signals.exit_signal is none
  expect Processes.all[0].signals is [(:term, asked_at), ..] and due <= asked_at <= due + 100ms
}

test "other signals don't end the settling" {
  Processes.ignored_at_start = [:int]
  Signals.after(2s, each(SignalKind.int, :usr1, :usr2, :alrm))
  due = Clock.monotonic() + 4s
  expect run_suite(Script { steps: [:sleep(1s)] }, [:exits], ["--settle=3s"]) == 0
  expect printed()[0] == "sweep: 1 straggler found, none survived" and Exec.signals.is_empty()
  expect Processes.all[0].signals is [(:term, asked_at), ..] and asked_at >= due
}

test "an interrupted suite's processes get no time to settle" {
  start = Clock.monotonic()
  Signals.after(1s, :term)
  expect run_suite(Script { steps: [:sleep(1h)] }, [:exits], ["--settle=1m"]) == 143
  expect Clock.monotonic() - start < 2s
}
