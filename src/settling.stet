// The --settle wait, which gives a run's processes time to exit by themselves.
import sockets { SignalQueue }
import ./pacing { QuietLooks, has_passed }
import ./processes { Identity, Processes }
import ./relay { Decision }
import ./run { Run }
import ./suite { Suite }
import ./survey { Survey }
import ./targets

// Waits up to `time` for no process to be left that would be swept. Call it once the suite has
// ended. If an interruption ends the wait, it returns that.
pub fn wait_to_settle(
  run: Run,
  time: Duration,
  edit suite: Suite,
  signals: SignalQueue,
) -> Decision? {
  claim result is not none
    or has_passed returned true
    or (last Survey.of returned some(found) and found.is_clear())

  deadline = Clock.monotonic() + time
  var quiet_looks = QuietLooks.new(), awaited = List<Identity>()
  while not quiet_looks.are_enough() and not has_passed(deadline) {
    invariant quiet_looks.in_a_row == 0
      or (last Survey.of returned some(found) and found.is_clear())

    quiet_looks.count(is_quiet(run, edit awaited, deadline))
    pacing.pause()

    // As the suite has ended, this just deals with the signals that have come.
    if suite.relay_until_interrupted(signals) is some(cause) { return cause }
  }

  none
}

// Takes one look. `awaited` is what the last survey found, and while one of those is left, there's
// no need for another.
fn is_quiet(run: Run, edit awaited: List<Identity>, deadline: MonotonicTime) -> Bool {
  claim not result or (last Survey.of returned some(found) and found.is_clear())

  while awaited.last() is some(process) {
    if targets.marking(process, run.marker) is :marked(_) and run.keeping(process) is :not_kept {
      return false
    }

    _ = awaited.pop()
  }

  survey = Survey.of(run, max_wait: deadline - Clock.monotonic()) else return false
  awaited = survey.marked.map(seen => seen.process)

  // A process that keeps forking and exiting can dodge every survey, but not its parent.
  survey.is_clear() and not Processes.reap_orphans()
}
