// One run of a suite: its settings, and what it makes of each process that it comes across.
import ./keep { Keeping }
import ./labels { LabelName }
import ./marker { Marker }
import ./processes { Identity, Pid, Processes }
import ./targets { Marking }

pub type Run {
  pub readonly marker: Marker,
  pub readonly label_names: List<LabelName>,
  pub readonly keep_texts: List<Text>,
  // The processes that were there before the suite started, including the sweeper. None of them can
  // be the suite's, so their environments are never read.
  pub readonly earlier: Set<Identity>,
  // The numbers of those that the system wouldn't describe.
  pub readonly earlier_hidden: Set<Pid>,
}

// A process that has started since the run began. It needn't be the suite's.
pub data Newcomer { process: Identity, parent: Int, marking: Marking }

pub type Finding = newcomer(Newcomer) | earlier | in_another_group | ended | hidden

// Call this before the suite starts. Returns none if the processes can't be listed.
pub fn Run.begin(
  take marker: Marker,
  take label_names: List<LabelName> = [],
  take keep_texts: List<Text> = [],
) -> Run? {
  :ok(pids) = Processes.list() else return none
  var run = Run { marker, label_names, keep_texts, earlier: Set(), earlier_hidden: Set() }
  for pid in pids {
    match Processes.status(pid) {
      :running(status) => run.earlier.add(Identity { pid, start_time: status.start_time })
      :ended => {}
      else => run.earlier_hidden.add(pid)
    }
  }

  run
}

// Goes from a number in a listing to that process's marking, if it's new.
//
// The wait for a group lists no process. So with `only_in_group`, no labels are looked for.
pub fn Run.inspect(self, pid: Pid, only_in_group: Int? = none) -> Finding {
  status = match first_status(pid) {
    :running(found) => found
    :ended => return :ended
    else => return :hidden
  }

  process = Identity { pid, start_time: status.start_time }
  if @earlier.has(process) { return :earlier }
  if only_in_group is some(group) and status.group != group { return :in_another_group }
  label_names = if only_in_group is none { @label_names[..] } else { [] }
  marking = targets.marking(process, @marker, label_names)
  :newcomer(Newcomer { process, parent: status.parent, marking })
}

// This has a name so that claims can tell it from the second read, which confirms labels.
pub fn first_status(pid: Pid) -> Processes.status {
  claim last Processes.status(pid) returned answer and result == answer

  Processes.status(pid)
}

// Whether a marked process is kept, going by its command line as it is now.
pub fn Run.keeping(self, process: Identity) -> Keeping {
  claim last keep.decide(process.pid, @keep_texts) returned decided and result == decided

  keep.decide(process.pid, @keep_texts)
}
