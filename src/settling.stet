// Gives a run's processes time to exit by themselves, after the suite has ended.
import ./pacing { QuietLooks, has_passed }
import ./processes { Identity, Processes }
import ./run { Run }
import ./survey { Survey }
import ./targets

pub type Settling {
  deadline: MonotonicTime,
  // What the last survey found. While one of these is left, there's no need for another.
  awaited: List<Identity> = [],
  pub readonly quiet_looks: QuietLooks = QuietLooks.new(),
}

pub fn Settling.new(time: Duration) -> Settling { Settling { deadline: Clock.monotonic() + time } }

pub fn Settling.is_over(self) -> Bool { @quiet_looks.are_enough() or has_passed(@deadline) }

// Takes one look, and then pauses.
pub fn Settling.poll(edit self, run: Run) {
  claim @quiet_looks.in_a_row == 0 or (last Survey.of returned some(found) and found.is_clear())

  is_quiet = @looks_quiet(run)
  @quiet_looks.count(is_quiet)
  pacing.pause()
}

fn Settling.looks_quiet(edit self, run: Run) -> Bool {
  claim not result or (last Survey.of returned some(found) and found.is_clear())

  while @awaited.last() is some(process) {
    if targets.marking(process, run.marker) is :marked(_) and run.keeping(process) is :not_kept {
      return false
    }

    _ = @awaited.pop()
  }

  survey = Survey.of(run, max_wait: @deadline - Clock.monotonic()) else return false
  @awaited = survey.marked.map(seen => seen.process)

  // A process that keeps forking and exiting can dodge every survey, but not its parent.
  survey.is_clear() and not Processes.reap_orphans()
}
