// Finds a run's processes, and sorts them into those to sweep, to keep and to leave running.
//
// A *pass* goes through /proc once. A *survey* is a pass, a short wait for the processes that it
// left undecided, and up to two more of each if one got away. A survey only reads. The loops that
// take one at each *look*, and act on it, are described in pacing.stet.
import tasks
import ./keep { Keeping }
import ./labels { Label }
import ./names
import ./processes { Identity, Pid, Processes }
import ./run { Newcomer, Run, first_status }
import ./targets { Marking }

// How long to wait, after a pass, for the processes that it found in an exec or an exit.
const time_to_recheck = 500ms

// This is short, so that a program that soon exits is still seen.
const recheck_interval = 1ms

// A busy helper's children can get away from every pass, so a survey has to stop somewhere.
const max_passes = 3

pub data Survey {
  // The marked processes that aren't kept. Parents come before their children, so that a script is
  // stopped before it can see a command die and go on to its next one.
  marked: List<Sighting> = [],
  // Those that are kept, oldest first.
  kept: List<Kept> = [],
  // Those that are neither, in one list, since the report has them in the order they were found.
  left_running: List<LeftRunning> = [],
  // How many new processes the system wouldn't describe.
  hidden_count: Int = 0,
  // Whether a process that may have been a straggler ended before that could be told.
  has_missed_one: Bool = false,
}

pub data Sighting { process: Identity, labels: List<Label> }
pub data Kept { process: Identity, command_line: Text }

pub type LeftRunning =
  // A descendant of the suite that isn't a target, or a process that has just lost its marker.
  | spared(Spared)
  // A marked process whose command line couldn't be read, so it can't yet be swept or kept.
  | may_be_kept(Identity)

pub data Spared { process: Identity, marking: NotMarked, command_line: Text }
pub type NotMarked = Marking where it is not :marked(_)

pub fn LeftRunning.process(self) -> Identity {
  match self {
    :spared(spared) => spared.process
    :may_be_kept(process) => process
  }
}

fn LeftRunning.is_undecided(self) -> Bool {
  match self {
    :spared(spared) => spared.marking == :undecided
    :may_be_kept(_) => true
  }
}

// Whether there's nothing to stop, and no process that may yet turn out to be a straggler.
pub fn Survey.is_clear(self) -> Bool {
  @marked.is_empty() and @left_running.all(left => not left.is_undecided())
}

// Returns none if the processes can't be listed. Those in `never_kept` go by their marker alone.
// `max_wait` limits the wait for undecided processes.
pub fn Survey.of(
  run: Run,
  never_kept: Set<Identity> = Set(),
  max_wait: Duration = forever,
) -> Survey? {
  // All that the last pass found is followed up.
  claim last pass returned taken and (result is none) == (taken is none)
  claim if result is some(survey) { last pass returned some(found) and survey.follows_up(found) }

  // Whichever pass or wait finds a process to sweep, it's to be swept. With no survey, none has.
  claim sweeps_all_found(run, result else Survey {})
  claim if result is some(survey) { survey.adds_by_command_lines(Survey {}, never_kept) }

  // Only the run's own labels are looked for.
  claim before targets.marking(_, _, sought) { sought == run.label_names }

  deadline = Clock.monotonic() + max_wait
  var passed_over = Set<Pid>(), passes = 0
  loop {
    var survey = try pass(run, never_kept, edit passed_over)
    passes += 1
    wait_for_undecided(
      run,
      edit survey,
      never_kept,
      min(Clock.monotonic() + time_to_recheck, deadline),
    )

    // A process that was missed may have a successor, which a quick pass can catch in time.
    if not survey.has_missed_one or not survey.is_clear() or passes >= max_passes { return survey }
  }
}

// Goes through the processes once. It skips those in `passed_over`, and adds the ones that have
// ended or are from before the run.
fn pass(run: Run, never_kept: Set<Identity>, edit passed_over: Set<Pid>) -> Survey? {
  // Each process that's listed is looked at, and each new one has its environment checked.
  claim (result is not none) == (Processes.list returned :ok(_))
  claim after Processes.list() returned :ok(pids) {
    every pid in pids { (old passed_over).has(pid) or first_status(pid) called }
  }

  claim after first_status(pid) returned :running(status) {
    process = Identity { pid, start_time: status.start_time }
    run.earlier.has(process) or targets.marking(process, run.marker, _) called
  }

  // None that has the marker is left out.
  claim every targets.marking(process, _, _) returned marking {
    marking is not :marked(_) or (result is some(survey) and survey.accounts_for(process))
  }

  claim sweeps_all_found(run, result else Survey {})
  claim if result is some(survey) { survey.adds_by_command_lines(Survey {}, never_kept) }

  // No other process is skipped by a later pass.
  claim every pid in passed_over {
    (old passed_over).has(pid)
      or first_status(pid) returned :ended
      or any first_status(given) returned answer {
        given == pid
          and answer is :running(status)
          and run.earlier.has(Identity { pid, start_time: status.start_time })
      }
  }

  :ok(pids) = Processes.list() else return none
  var newcomers = List<Newcomer>(), hidden_count = 0, has_missed_one = false
  for at, pid in pids {
    invariant has_each_marked(newcomers)
    invariant every done in pids[..at] { (old passed_over).has(done) or first_status(done) called }
    invariant every done in passed_over { (old passed_over).has(done) or first_status(done) called }

    if passed_over.has(pid) { continue }
    match take run.inspect(pid) {
      :newcomer(newcomer) => newcomers.push(newcomer)
      :earlier => passed_over.add(pid)
      :ended => {
        // A kept helper may have reaped it, and then it leaves no other trace.
        has_missed_one = not run.keep_texts.is_empty()
        passed_over.add(pid)
      }
      :hidden => if not run.earlier_hidden.has(pid) { hidden_count += 1 }
      :in_another_group => {}
    }
  }

  newcomers.sort_by(newcomer => (newcomer.process.start_time, newcomer.process.pid))
  var survey = Survey { left_running: spared_descendants(newcomers), hidden_count, has_missed_one }
  for at, newcomer in newcomers {
    invariant every done in newcomers[..at] {
      done.marking is not :marked(_) or survey.accounts_for(done.process)
    }

    invariant every done in newcomers[..at] {
      done.marking is not :marked(_) or not run.keep_texts.is_empty() or survey.sweeps(done.process)
    }

    :marked(labels) = newcomer.marking else continue
    add_marked(run, edit survey, Sighting { process: newcomer.process, labels }, never_kept)
  }

  survey
}

fn add_marked(run: Run, edit survey: Survey, take seen: Sighting, never_kept: Set<Identity>) {
  process = seen.process
  keeping: Keeping = if never_kept.has(process) { :not_kept } else { run.keeping(process) }
  match keeping {
    :not_kept => survey.marked.push(seen)
    :kept(command) => survey.kept.push(Kept { process, command_line: command })
    :undecided => survey.left_running.push(:may_be_kept(process))
  }
}

// A busy helper may have a different child in an exec or an exit at every moment. So unless there's
// something to stop, this sees what becomes of the ones that were found.
fn wait_for_undecided(
  run: Run,
  edit survey: Survey,
  never_kept: Set<Identity>,
  deadline: MonotonicTime,
) {
  claim survey.follows_up(old survey)
  claim sweeps_all_found(run, survey)
  claim survey.adds_by_command_lines(old survey, never_kept)

  while survey.marked.is_empty() and not survey.is_clear() and Clock.monotonic() < deadline {
    invariant survey.follows_up(old survey)
    invariant sweeps_all_found(run, survey)

    _ = tasks.sleep(recheck_interval)
    recheck_undecided(run, edit survey, never_kept)
  }

  survey.kept.sort_by(helper => (helper.process.start_time, helper.process.pid))
}

fn recheck_undecided(run: Run, edit survey: Survey, never_kept: Set<Identity>) {
  claim survey.follows_up(old survey)
  claim sweeps_all_found(run, survey)
  claim survey.adds_by_command_lines(old survey, never_kept)

  to_recheck = replace(edit survey.left_running, [])
  for at, left in to_recheck {
    invariant survey.follows_up(Survey { ..old survey, left_running: to_recheck[..at] })
    invariant sweeps_all_found(run, survey)
    invariant survey.adds_by_command_lines(old survey, never_kept)

    process = left.process()
    if not left.is_undecided() {
      survey.left_running.push(left)
    } else if targets.has_ended(process) {
      survey.has_missed_one = true
    } else {
      marking = targets.marking(process, run.marker, run.label_names)
      if marking is :marked(labels) {
        add_marked(run, edit survey, Sighting { process, labels }, never_kept)
      } else {
        survey.left_running.push(spare(process, marking))
      }
    }
  }
}

// The report says of these that they "may be marked".
pub spec fn LeftRunning.may_be_straggler(self) -> Bool {
  self is :may_be_kept(_) or (self is :spared(spared) and spared.marking == :undecided)
}

spec fn Survey.sweeps(self, process: Identity) -> Bool {
  @marked.any(seen => seen.process == process)
}

spec fn Survey.keeps(self, process: Identity) -> Bool {
  @kept.any(helper => helper.process == process)
}

spec fn Survey.accounts_for(self, process: Identity) -> Bool {
  @sweeps(process)
    or @keeps(process)
    or @left_running.any(left => left.process() == process and left.may_be_straggler())
}

// Each process that's new since `earlier` is swept or kept as its own command line says, unless
// it's in `never_kept`.
spec fn Survey.adds_by_command_lines(self, earlier: Survey, never_kept: Set<Identity>) -> Bool {
  (every seen in @marked {
    earlier.sweeps(seen.process)
      or never_kept.has(seen.process)
      or Run.keeping(_, seen.process) returned :not_kept
  })
    and (every helper in @kept {
      earlier.keeps(helper.process)
        or (not never_kept.has(helper.process) and Run.keeping(_, helper.process) returned :kept(_))
    })
}

// Each process that's been found not to be kept is to be swept. Without --keep, that's each one
// that's been found marked.
spec fn sweeps_all_found(run: Run, survey: Survey) -> Bool {
  (every targets.marking(process, _, _) returned marking {
    marking is not :marked(_) or not run.keep_texts.is_empty() or survey.sweeps(process)
  })
    and (every Run.keeping(_, process) returned keeping {
      keeping is not :not_kept or survey.sweeps(process)
    })
}

// No process has dropped out, unless it was seen to have ended. And an undecided one isn't cleared
// until its environment has been read again.
spec fn Survey.follows_up(self, earlier: Survey) -> Bool {
  (every seen in earlier.marked { @sweeps(seen.process) })
    and (every helper in earlier.kept { @keeps(helper.process) })
    and every left in earlier.left_running {
      @accounts_for(left.process())
        or targets.has_ended(left.process()) returned true
        or (@left_running.any(other => other.process() == left.process())
          and (not left.may_be_straggler()
            or targets.marking(left.process(), _, _) returned :unmarked | :unreadable))
    }
}

spec fn has_each_marked(newcomers: [Newcomer]) -> Bool {
  every targets.marking(process, _, _) returned marking {
    marking is not :marked(_) or any newcomer in newcomers {
      newcomer.process == process and newcomer.marking is :marked(_)
    }
  }
}

// This program adopts the suite's orphans, so even one that has detached is still below it.
fn spared_descendants(newcomers: [Newcomer]) -> List<LeftRunning> {
  var children = newcomers.group_by(newcomer => newcomer.parent)
  var parents: List<Int> = [Processes.own_pid()], spared = List<LeftRunning>()
  while parents.pop() is some(parent) {
    for child in children.swap_remove(parent) else [] {
      parents.push(child.process.pid)
      if child.marking is :marked(_) { continue }
      spared.push(spare(child.process, child.marking))
    }
  }

  spared
}

fn spare(process: Identity, take marking: NotMarked) -> LeftRunning {
  // One that's undecided may be blank for a long while, and will be looked at again.
  command_line = if marking == :undecided {
    names.at_first_read(process.pid)
  } else {
    names.of(process.pid)
  }

  :spared(Spared { process, marking, command_line })
}
