import cli
import exec { Exec }
import io
import json
import sockets { SignalQueue, Signals }
import system
import tasks
import unix { ProcessControl, SignalKind }
import ./group { wait_for_group }
import ./labels { LabelName }
import ./linux { Linux }
import ./marker { Marker }
import ./pacing
import ./processes { Identity, Processes }
import ./relay { Relay }
import ./report { Record }
import ./report_file
import ./run { Run }
import ./settling { wait_to_settle }
import ./suite { Ending, Interruption, Suite, watched_signals }
import ./survey { Survey }
import ./sweep { Outcome, Sweep }
import ./targets
import ./verdict { FailOn, own_failure }
import ./witness { Witness, WitnessProcess }

// No signal goes to a process that was found in /proc without the checks in signal_if_marked.
claim never uses Processes.signal except [targets.signal_if_marked]

// Nor does any go by a bare number, which may be a stranger's by now.
claim never uses ProcessControl except [Processes.signal]

// The others go to this program's two children.
claim never uses Exec.signal except [Suite.signal, Witness.collect, WitnessProcess.stop]

// Runs a test suite, then stops the background processes that it left behind.
data Options {
  grace: Duration = 3s,     // how long a process gets to exit before it's killed
  settle: Duration = 0s,    // how long to wait for processes to exit by themselves
  fail_on: FailOn?,         // exit with 123 if a suite that passed left these behind
  keep: List<cli.AnyText>,  // leave a process running if its command line contains this
  labels: List<LabelName>,  // show each straggler's value of this variable
  report: cli.File?,        // also write the report there, as JSON
  program: cli.Setting,
  arguments: cli.Rest,
}

Options is cli.Cli {
  grace as "-g --grace TIME",
  settle as "--settle TIME",
  fail_on as "--fail-on WHAT",
  keep as "--keep TEXT",
  labels as "--label NAME",
  report as "--report FILE",
  program as "COMMAND",
  arguments as "ARGUMENT"
}

// How things stood after the last sweep. `ending` is none if the suite survived, and
// `suite_process` is its own process, if that was still running when the sweep began.
data Aftermath { outcome: Outcome, ending: Ending?, suite_process: Identity? }

// A run's course: start the suite, wait, sweep and report. The claims are about how those fit
// together.
fn run_and_sweep(options: Options, run_marker: Marker, signals: SignalQueue) -> u8 {
  // The suite is given the very marker that the sweep goes by.
  claim before Suite.start(_, _, given, _) { given == run_marker }
  claim before targets.signal_if_marked(_, _, sought) { sought == run_marker }

  // Apart from the suite's own, no process is signaled unless it was found not to be kept.
  claim before targets.signal_if_marked(process, _, _) { may_be_signaled(process) }

  // A suite that has started is swept up after and reported on, however it ends.
  claim after Suite.start returned _ { report.lines called and Suite.finish called }
  claim before Sweep.stop_stragglers(_) {
    wait_before_sweep returned _ and WitnessProcess.stop called
  }

  claim before report.lines(outcome, _) { last Sweep.stop_stragglers returned outcome }

  // After an interruption to the group, nothing is signaled until the group has been waited for.
  claim before targets.signal_if_marked(_, _, _) {
    last wait_before_sweep returned interruption
      and (interruption is none
        or (interruption is some(cause)
          and (not cause.went_to_group or wait_for_group(deadline: cause.grace_ends) returned _)))
  }

  // In no other run is it waited for.
  claim before wait_for_group(_, _) {
    last wait_before_sweep returned some(cause) and cause.went_to_group
  }

  // The suite can start processes for as long as it lives, so a sweep comes after its end.
  claim after Suite.finish returned _ { Sweep.stop_stragglers called }

  // The report calls a straggler stopped only if it was seen to be gone.
  claim before report.lines(outcome, _) {
    every straggler in outcome.stragglers {
      not straggler.has_ended or targets.has_ended(straggler.process) returned true
    }
  }

  // Nor does it pass over a marked process that was there at the end.
  claim before Run.begin(_, _, _) { Suite.start never called }
  claim before report.lines(outcome, _) { outcome.is_complete() }

  // The code is the suite's, unless that's 0 and the run has failed or its file couldn't be
  // written. If the suite never started, or never ended, it's one of our own.
  claim every Suite.finish(_) returned ending {
    code = if ending is some(known) { known.exit_code() } else { 125 }
    result
      == if code != 0 {
        code
      } else if verdict.has_failed returned true {
        123
      } else if save_report returned some(_) {
        125
      } else {
        0
      }
  }

  // The file is written for just the suites that started. It's made from what's printed, and has
  // the status that's returned.
  claim (save_report called) == (options.report is not none and Suite.start returned _)
  claim before save_report(_, saved) { last report.record returned made and identical(made, saved) }
  claim before report.lines(outcome, has_failed) {
    verdict.has_failed returned has_failed
      and every report.record(recorded, failed, _, _) returned _ {
        recorded == outcome and failed == has_failed
      }
  }

  claim every save_report(_, saved) returned error { error is not none or saved.status == result }

  // Only --fail-on fails a run, and with it, one that admits a survivor never passes.
  claim every verdict.has_failed(_, _, _) returned has_failed {
    not has_failed or options.fail_on is not none
  }

  claim every report.lines(outcome, _) returned _ {
    options.fail_on is none or not outcome.admits_survivor() or result != 0
  }

  claim Suite.finish called or 125 <= result <= 127

  var witness_process = WitnessProcess.start()
  run = Run.begin(run_marker, options.labels, options.keep.map(option => option.text()))
    else return io.report(own_failure, "sweep: /proc can't be listed")
  program = options.program.text()
  var suite = Suite.start(program, options.arguments.texts(), run_marker, signals) catch e {
    return io.report(e.exit_code, "sweep: {program}: {system.unquoted_line(e.message)}")
  }

  interruption = with Witness = edit witness_process {
    wait_before_sweep(edit suite, run, options, signals)
  }

  witness_process.stop()

  // The suite's own process may be just a shell, which has left the teardown to others.
  if interruption is some(cause) and cause.went_to_group { wait_for_group(run, cause.grace_ends) }

  aftermath = sweep_up(suite, run, options.grace)
  report_on(aftermath, interruption?.signal, options)
}

spec fn may_be_signaled(process: Identity) -> Bool {
  Run.keeping(_, process) returned :not_kept
    or (last Suite.process returned some(own) and own == process)
}

// Waits for the suite to end, and then for its processes to settle. An interruption ends either
// wait, and the suite then has its grace period.
fn wait_before_sweep(
  edit suite: Suite,
  run: Run,
  options: Options,
  signals: SignalQueue,
) -> Interruption? {
  claim never uses Processes.signal

  // Only an interruption cuts the wait short, and a signal that was ignored at the start isn't one.
  claim if result is some(interruption) {
    Processes.was_ignored_at_start(interruption.signal) returned false
  } else {
    Suite.has_ended returned true
  }

  // Whether it went to the group is as the relay decided.
  claim if result is some(interruption) {
    last Relay.decide returned some(decision)
      and decision.signal == interruption.signal
      and decision.went_to_group == interruption.went_to_group
  }

  // Otherwise it ends only when the time to settle is over, or after a survey that was clear.
  claim before wait_to_settle(_, time, _, _) { time == options.settle }
  claim result is not none
    or pacing.has_passed returned true
    or (last Survey.of returned some(found) and found.is_clear())

  cause = suite.wait(signals) else wait_to_settle(run, options.settle, edit suite, signals)
  suite.give_grace(signals, try cause, options.grace)
}

// Stops the stragglers, and the suite too if it has outlasted its grace period.
fn sweep_up(take suite: Suite, take run: Run, grace: Duration) -> Aftermath {
  claim before targets.signal_if_marked(process, _, _) { may_be_signaled(process) }

  var sweep = Sweep.new(run, grace), suite_process: Identity? = none

  // Such a suite is first asked to exit along with its stragglers, in a sweep of its own.
  if not suite.has_ended() {
    // It's no helper, though its command line may well name one.
    suite_process = suite.process()
    if suite_process is some(process) { sweep.never_keep(process) }
    _ = sweep.stop_stragglers()
  }

  ending = suite.finish()
  Aftermath { outcome: sweep.stop_stragglers(), ending, suite_process }
}

// Saves and prints the report, and returns the exit status. If SIGINT killed the suite, this dies
// of it instead.
fn report_on(aftermath: Aftermath, interruption: SignalKind?, options: Options) -> u8 {
  Aftermath { outcome, ending, suite_process } = aftermath
  has_failed = verdict.has_failed(options.fail_on, outcome, suite_process)
  write_error = if options.report is some(file) {
    save_report(file.path(), report.record(outcome, has_failed, ending, interruption))
  } else {
    none
  }

  // Nothing is printed any sooner, so that a closed or full pipe can't hold up the sweep or the
  // file.
  if interruption is some(signal) { say("interrupted by {report.signal_name(signal)}") }
  for line in report.lines(outcome, has_failed) { say(line) }
  if write_error is some(e) {
    say("the report couldn't be written: {report_file.explain(e)}")
  }

  if ending is some(known) { pass_along_sigint(known) } else { say("the suite itself SURVIVED") }
  verdict.status(ending, has_failed, has_write_error: write_error is not none)
}

fn save_report(path: Path, record: Record) -> io.Error? {
  claim (result is none) == (report_file.write returned _)

  report_file.write(path, "{json.encode(record)}\n") catch e { return e }
  none
}

// Everything about the report is printed by this, which doesn't quote or cut a line, so that it
// matches the file. A run that can't begin says why by `io.report`, which does both, since the
// command's name can be anything.
fn say(line: Str) { io.print_error("sweep: {line}") }

// A shell only stops its script at Ctrl-C if the command dies of the signal.
fn pass_along_sigint(ending: Ending) {
  claim before Signals.exit_with_signal(signal) { ending == :killed(signal.number) }

  if ending == :killed(SignalKind.int.number) { Signals.exit_with_signal(:int) }
}

fn main() -> u8 {
  if witness.is_this_program() {
    witness.report_signals()
    return 0
  }

  options = cli.read<Options>("sweep") catch e {
    _ = cli.report(e)
    return own_failure
  }

  // As a `where` on Options, this would stop `stet needs` from tracing the file to --report.
  if options.keep.any(option => option.text().is_empty()) {
    _ = cli.report(cli.invalid("sweep", "--keep: can't be empty"))
    return own_failure
  }

  if options.report is some(file) {
    report_file.prepare(file.path()) catch e {
      say("the report can't be created: {report_file.explain(e)}")
      return own_failure
    }
  }

  linux = Linux.open() else return io.report(
    own_failure,
    "sweep: /proc is missing, or belongs to another PID namespace",
  )

  // Signals stay caught to the end, so that a repeated one can't cut the sweep short. Returning
  // would release them first, and one that came just then would replace the suite's exit status.
  with Processes = take linux {
    sockets.receive_signals(watched_signals, signals => {
      tasks.quit(run_and_sweep(options, Marker.new(Random.bytes(16)), signals))
    })
  }
}
