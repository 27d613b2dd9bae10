// Looks through the machine's processes for the ones that belong to a run.
import ./marker { Marker }
import ./processes { Identity, Pid, Processes }
import ./targets

// `earlier` has the processes that were there before the suite started, including the sweeper. None
// of them can be the suite's, so their environments are never read.
pub type Run { pub readonly marker: Marker, earlier: Set<Identity>, earlier_hidden: Set<Pid> }

pub data Survey {
  // Parents come before their children, so that a script is stopped before it can see a command
  // die and go on to its next one.
  marked: List<Identity> = [],
  // How many new processes the system wouldn't describe.
  hidden_count: Int = 0,
}

// Call this before the suite starts. Returns none if the processes can't be listed.
pub fn Run.begin(take marker: Marker) -> Run? {
  :ok(pids) = Processes.list() else return none
  var run = Run { marker, earlier: Set(), earlier_hidden: Set() }
  for pid in pids {
    match Processes.status(pid) {
      :running(status) => run.earlier.add(Identity { pid, start_time: status.start_time })
      :ended => {}
      else => run.earlier_hidden.add(pid)
    }
  }

  run
}

// Returns none if the processes can't be listed.
pub fn Run.survey(self) -> Survey? {
  :ok(pids) = Processes.list() else return none
  var survey = Survey {}
  for pid in pids {
    match Processes.status(pid) {
      :running(status) => {
        process = Identity { pid, start_time: status.start_time }
        if @earlier.has(process) { continue }
        if targets.marking(process, @marker) == :marked { survey.marked.push(process) }
      }
      :ended => {}
      else => if not @earlier_hidden.has(pid) { survey.hidden_count += 1 }
    }
  }

  survey.marked.sort_by(process => (process.start_time, process.pid))
  survey
}
