// Stops a run's stragglers: asks them to exit, kills the stubborn ones, and looks again.
import unix { SignalKind }
import ./labels { Label }
import ./names
import ./newborns
import ./pacing { QuietLooks }
import ./processes { Identity, Processes }
import ./run { Run }
import ./survey { Sighting, Survey }
import ./targets { Delivery, has_ended }

// After this many grace periods, stragglers are being replaced as fast as they leave, so later ones
// are killed on sight.
const max_grace_periods = 2

// How long to go on killing and looking, apart from the grace periods.
const patience = 5s

// The strongest signal that has reached a straggler.
pub type Pressure = untouched | asked | killed

pub data Straggler {
  process: Identity,
  command_line: Text,
  labels: List<Label> = [],
  pressure: Pressure = :untouched,
  last_delivery: Delivery? = none,
  // This stays false until the process is known to be gone.
  has_ended: Bool = false,
}

pub data Outcome {
  stragglers: List<Straggler>,
  // False if the sweep gave up before things went quiet.
  went_quiet: Bool,
  // This is none if the processes couldn't be listed.
  last_survey: Survey?,
}

// Each marked process of the last survey that isn't kept is listed. And unless the outcome admits
// that the sweep gave up, that survey found none, left nothing undecided, and every straggler has
// ended.
pub spec fn Outcome.is_complete(self) -> Bool {
  survey = @last_survey else return not @went_quiet
  survey.marked.all(seen => @stragglers.any(straggler => straggler.process == seen.process))
    and (not @went_quiet
      or (survey.marked.is_empty()
        and survey.left_running.all(left => not left.may_be_straggler())
        and @stragglers.all(straggler => straggler.has_ended)))
}

// A straggler SURVIVED, a descendant is LEFT RUNNING, or the report warns that there may be more.
pub spec fn Outcome.admits_survivor(self) -> Bool {
  survey = @last_survey else return true
  not @went_quiet
    or survey.left_running.size > 0
    or any straggler in @stragglers { not straggler.has_ended }
}

pub fn Outcome.has_warning(self) -> Bool { not @went_quiet or @last_survey is none }

pub type Sweep {
  run: Run,
  grace: Duration,
  stragglers: Map<Identity, Straggler> = Map(),
  // This has each straggler, which stays one whatever its command line becomes.
  never_kept: Set<Identity> = Set(),
  grace_periods: Int = 0,
  quiet_looks: QuietLooks = QuietLooks.new(),
  // Whether an orphan exited between the last two looks.
  has_turnover: Bool = false,
}
  claim every process, straggler in @stragglers { straggler.process == process }
  claim every process, _ in @stragglers { @never_kept.has(process) }

// The type's claims, for loops to keep.
spec fn Sweep.is_consistent(self) -> Bool {
  (every process, straggler in @stragglers { straggler.process == process })
    and every process, _ in @stragglers { @never_kept.has(process) }
}

pub spec fn Sweep.lists_as_ended(self, process: Identity) -> Bool {
  @stragglers.get(process) is some(straggler) and straggler.has_ended
}

pub spec fn Sweep.may_signal(self, process: Identity) -> Bool {
  @never_kept.has(process) or Run.keeping(_, process) returned :not_kept
}

// What each step of a sweep keeps to. It's still the same run, no straggler has been forgotten, and
// one is only newly listed as ended if it was checked, and found to be gone.
pub spec fn Sweep.follows_from(self, earlier: Sweep) -> Bool {
  identical(@run, earlier.run)
    and every process, _ in earlier.stragglers { @stragglers.has(process) }
    and every process, straggler in @stragglers {
      not straggler.has_ended or earlier.lists_as_ended(process) or has_ended(process) returned true
    }
}

// The look that took this survey left nothing to stop or wait for, and no orphan had exited.
pub spec fn Sweep.was_quiet(self, survey: Survey?) -> Bool {
  survey is some(found)
    and found.is_clear()
    and not @has_turnover
    and every _, straggler in @stragglers { straggler.has_ended }
}

pub fn Sweep.new(take run: Run, grace: Duration) -> Sweep { Sweep { run, grace } }

// Has this process go by its marker alone, as a straggler does.
pub fn Sweep.never_keep(edit self, process: Identity) { @never_kept.add(process) }

// Goes on until things are quiet or its patience runs out, and says where they stood at the last
// look. If it's called again, the stragglers and the grace periods so far still count.
pub fn Sweep.stop_stragglers(edit self) -> Outcome {
  claim before targets.signal_if_marked(_, _, marker) { marker == (old self).run.marker }
  claim @follows_from(old self)
  claim result.stragglers == @stragglers.values()
  claim result.is_complete()
  claim last Survey.of returned taken and result.last_survey?.marked == taken?.marked
  claim last Survey.of returned taken and result.last_survey?.kept == taken?.kept

  // It never gives up for lack of time alone. Its last look found something, or failed.
  claim result.went_quiet or (last Survey.of returned taken and not @was_quiet(taken))

  // Nothing is signaled that could be a kept helper.
  claim before targets.signal_if_marked(process, _, _) { (old self).may_signal(process) }
  claim every process in @never_kept { (old self).may_signal(process) }

  @quiet_looks = QuietLooks.new()
  var deadline = Clock.monotonic() + patience
  loop {
    invariant @follows_from(old self)
    invariant @is_consistent()
    invariant every process in @never_kept { (old self).may_signal(process) }

    // However long a look takes, what it finds is acted on if it began in time.
    is_out_of_time = Clock.monotonic() >= deadline
    survey = @look()

    // On a busy machine the quiet looks alone can use up the time, so those may go on.
    if @quiet_looks.are_enough() or (is_out_of_time and @quiet_looks.in_a_row == 0) {
      return @outcome(survey)
    }

    var asked = if survey is some(found) { @ask_or_kill(found.marked) } else { [] }
    if asked.is_empty() and @has_turnover and newborns.catch_one(@run) is some(newborn) {
      prove @follows_from(old self)
      @record(newborn)
      prove @follows_from(old self)
      asked = @ask_or_kill([newborn])
    }

    prove @follows_from(old self)
    if not asked.is_empty() {
      @give_grace(asked)
      deadline = Clock.monotonic() + patience
    }

    pacing.pause()
  }
}

fn Sweep.outcome(self, take survey: Survey?) -> Outcome {
  claim result.stragglers == @stragglers.values() and result.went_quiet == @quiet_looks.are_enough()
  claim result.last_survey?.marked == survey?.marked
  claim result.last_survey?.kept == survey?.kept
  claim if survey is some(given) and given.is_clear() {
    result.last_survey is some(reported) and reported.is_clear()
  }

  var last_survey = survey
  stragglers = @stragglers.values()

  // A straggler that has dropped its marker is already listed, as a survivor.
  survivors = stragglers.filter(straggler => not straggler.has_ended)
  listed = Set.of(survivors.map(survivor => survivor.process.pid))
  if edit last_survey is some(found) {
    found.left_running.retain(left => not listed.has(left.process().pid))
  }

  Outcome { stragglers, went_quiet: @quiet_looks.are_enough(), last_survey }
}

// Takes a survey, and brings the list of stragglers up to date.
fn Sweep.look(edit self) -> Survey? {
  claim @follows_from(old self)
  claim last Survey.of returned taken and result == taken
  claim if result is some(found) {
    every seen in found.marked { @stragglers.has(seen.process) }
  }

  // A kept helper doesn't become a straggler, nor a straggler a kept helper.
  claim every process in @never_kept { (old self).may_signal(process) }
  claim if result is some(found) {
    every helper in found.kept { not (old @stragglers).has(helper.process) }
  }

  claim if @quiet_looks.in_a_row > 0 {
    result is some(found)
      and found.is_clear()
      and every _, straggler in @stragglers { straggler.has_ended }
  }

  claim @quiet_looks.in_a_row > 0 or not @was_quiet(result)

  survey = Survey.of(@run, @never_kept)
  if survey is some(found) {
    for at, seen in found.marked {
      invariant @follows_from(old self)
      invariant every process in @never_kept { (old self).may_signal(process) }
      invariant @is_consistent()
      invariant every done in found.marked[..at] { @stragglers.has(done.process) }

      @record(seen)
    }
  }

  @note_endings()

  // A process that keeps forking and exiting can dodge every survey, but not its parent.
  @has_turnover = Processes.reap_orphans()
  @quiet_looks.count(@is_quiet(survey) and not @has_turnover)
  survey
}

// This goes by identity and not by the marker, since a dying process loses its environment before
// it lets go of its locks.
fn Sweep.note_endings(edit self) {
  claim @follows_from(old self)

  for _, edit straggler in @stragglers {
    if not straggler.has_ended { straggler.has_ended = has_ended(straggler.process) }
  }
}

fn Sweep.record(edit self, seen: Sighting) {
  claim @follows_from(old self)
  claim @stragglers.has(seen.process)
  claim every other in @never_kept { other == seen.process or (old @never_kept).has(other) }
  claim @stragglers.get(seen.process)?.labels
    == ((old @stragglers).get(seen.process)?.labels else seen.labels)

  process = seen.process
  if @stragglers.has(process) { return }
  @never_kept.add(process)
  @stragglers[process] = Straggler {
    process,
    command_line: names.of(process.pid),
    labels: seen.labels,
  }
}

fn Sweep.is_quiet(self, survey: Survey?) -> Bool {
  survey is some(found)
    and found.is_clear()
    and @stragglers.all((_, straggler) => straggler.has_ended)
}

// Asks the processes that still have a grace period coming, and returns them. Kills the others.
fn Sweep.ask_or_kill(edit self, marked: [Sighting]) -> List<Identity> {
  claim before targets.signal_if_marked(_, _, marker) { marker == (old self).run.marker }
  claim before targets.signal_if_marked(process, _, _) {
    marked.any(seen => seen.process == process)
  }

  claim every process in result { marked.any(seen => seen.process == process) }
  claim @follows_from(old self)

  var asked = List<Identity>()
  for seen in marked {
    invariant @is_consistent()

    process = seen.process
    if @grace_periods >= max_grace_periods or @straggler(process).pressure != :untouched {
      @kill(process)
    } else if @send(process, :term, :asked) {
      // A paused process can't act on the request until it's continued.
      _ = targets.signal_if_marked(process, :cont, @run.marker)
      asked.push(process)
    }
  }

  asked
}

// Waits for the processes to exit, and kills those that don't. Whatever they start meanwhile is
// left alone, since it may be their cleanup.
fn Sweep.give_grace(edit self, asked: [Identity]) {
  claim before targets.signal_if_marked(_, _, marker) { marker == (old self).run.marker }
  claim before targets.signal_if_marked(process, _, _) { asked.has(process) }
  claim @follows_from(old self)

  @grace_periods += 1
  deadline = Clock.monotonic() + @grace
  for process in asked {
    while Clock.monotonic() < deadline and not has_ended(process) {
      // One straggler's cleanup may be waiting for another's number to vanish.
      _ = Processes.reap_orphans()
      pacing.pause()
    }
  }

  for process in asked {
    invariant @is_consistent()

    @kill(process)
  }
}

fn Sweep.kill(edit self, process: Identity) {
  claim @follows_from(old self)

  _ = @send(process, :kill, :killed)
}

// Returns whether the signal was sent.
fn Sweep.send(edit self, process: Identity, kind: SignalKind, pressure: Pressure) -> Bool {
  claim @follows_from(old self)

  delivery = targets.signal_if_marked(process, kind, @run.marker)
  edit straggler = @straggler(process)
  straggler.last_delivery = delivery
  if delivery == :sent { straggler.pressure = pressure }
  delivery == :sent
}

fn Sweep.straggler(self, process: Identity) -> edit Straggler {
  @stragglers.get(process) else panic("each marked process is listed when it's found")
}
