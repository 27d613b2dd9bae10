import exec { FakeExec, FakeStreams, Script, ScriptStep, Scripts }
import sim
import system { FakeEnv }

with Exec, Scripts = FakeExec.new(), Net = FakeStreams.new(), Env = FakeEnv.new()

fn reports(signal: SignalKind) -> ScriptStep { :stdout("{Char(u8(signal.number))}") }
fn answers() -> ScriptStep { reports(roll_call) }

// Starts a witness that plays these steps, whatever it's asked, and then exits.
fn start_playing(steps: [ScriptStep]) -> WitnessProcess {
  sim.set_max_delay(0ms)
  Exec.register("/proc/self/exe", Script { steps: copy steps, ignores_signals: true })
  WitnessProcess.start()
}

fn time_of(work: fn()) -> Duration {
  start = Clock.monotonic()
  work()
  Clock.monotonic() - start
}

// A wait that came back at once would keep the relay spinning for the rest of the run.
fn expect_silence(edit witness: WitnessProcess) {
  with Witness = edit witness {
    expect time_of(() => { expect Witness.collect() is :ok([]) }) == 0s
    expect time_of(() => tasks.limit_waits(1h, () => { _ = Witness.wait() })) == 1h
  }
}

test "the start returns once the witness is listening" {
  expect time_of(() => { _ = start_playing([:sleep(300ms), answers(), :sleep(1h)]) }) == 300ms
}

test "a roll call collects each signal before its answer, once" {
  var witness = start_playing([
    answers(),
    :sleep(1s),
    reports(:int),
    :sleep(100ms),
    reports(:usr1),
    answers(),
    :sleep(1s),
    answers(),
    :sleep(1h),
  ])

  with Witness = edit witness {
    expect Witness.collect() is :ok([:int, :usr1])
    expect Exec.signals == [:cont, roll_call]
    expect Witness.collect() is :ok([])
  }
}

test "a late answer isn't taken for the next roll call's" {
  var witness = start_playing([
    answers(),
    :sleep(3s),
    answers(),
    :sleep(1s),
    reports(:term),
    answers(),
    :sleep(1h),
  ])

  with Witness = edit witness {
    expect Witness.collect() is :ok([])
    expect Witness.wait() == :ready
    expect Witness.collect() is :ok([:term])
  }
}

test "a witness that never answers is given two seconds each time" {
  start = Clock.monotonic()
  var witness = start_playing([:sleep(1000h)])
  expect Clock.monotonic() - start == 2s
  with Witness = edit witness {
    expect time_of(() => { expect Witness.collect() is :ok([]) }) == 2s
  }
}

test "a witness that can't start has had no signals" {
  sim.set_max_delay(0ms)
  Exec.spawn.answer_next(each(:not_runnable, :failed(:missing), :failed(:denied), :timed_out))
  var witness = WitnessProcess.start()
  expect_silence(edit witness)
  witness.stop()
}

test "a witness that has died has had no more signals" {
  var witness = start_playing([answers(), :sleep(1s), reports(:hup)])
  with Witness = edit witness { expect Witness.collect() is :ok([:hup]) }
  expect_silence(edit witness)
}

test "a witness that's stopped is killed, and waited for" {
  var witness = start_playing([answers(), :sleep(1h)])
  witness.stop()
  expect Exec.wait returned :killed(9)
  expect_silence(edit witness)
}
